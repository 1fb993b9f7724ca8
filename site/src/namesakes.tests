// Parts that share a name, wherever the page names one away from its place.
import test_tabs { BrowserTab, css, open_tab }
import ./cluster { Level, PartId }
import ./drives { drives_of }
import ./example_ids {
  node_01, node_01_drive_1, node_01_drive_2, node_01_drive_4, node_02, node_02_drive_1, node_04,
  node_05, node_05_drive_1, node_11, node_12, rack_1, rack_3, rack_4,
}
import ./examples { Example }
import ./helpers { button_of, enter, move_by, open_plan }
import ./moves
import ./placing
import ./plan { Plan }

with test_tabs

fn choices(tab: BrowserTab, part: PartId) -> List<Text> {
  tab.click(button_of(part))
  tab.texts(css("#parent option"))
}

test "racks that share a name are told apart by their sites, and then by a number" {
  tab = open_tab("/")
  tab.click(button_of(rack_3))
  enter(tab, "Name", "Rack 1")
  expect choices(tab, node_01) == ["Oslo / Rack 1", "Rack 2", "Bergen / Rack 1", "Rack 4"]
  tab.click(button_of(rack_4))
  enter(tab, "Name", "Rack 1")
  expect choices(tab, node_01)
    == ["Oslo / Rack 1", "Rack 2", "Bergen / Rack 1", "Bergen / Rack 1 (2)"]
  expect tab.texts(css(".suggestion")) == ["Move node-01 to Bergen / Rack 1 (2): +32 TB"]
  expect tab.texts(css(".is-rack > .plate .name")) == ["Rack 1", "Rack 2", "Rack 1", "Rack 1"]
}

test "a drive that's moved in beside its namesake gets a number" {
  tab = open_tab("/")
  tab.click(button_of(node_01_drive_1))
  move_by(tab, "In machine", "node-05")
  tab.click(css("#inspector .power"))
  tab.click(button_of(node_05_drive_1))
  tab.click(css("#inspector .power"))
  expect tab.is_visible("Off: node-05 / Drive 1, node-05 / Drive 1 (2)")
}

// The first example, in which the parts take turns at these names.
fn named_from(pool: [Str]) -> Plan {
  var renamed = Example.lopsided.plan()
  for at, part in copy renamed.equipment.parts {
    renamed.equipment.rename(part.id, pool[at % pool.size])
  }

  renamed
}

// Two of the texts are the same just when they're about the same part.
fn are_told_apart(texts: [Text], parts: [PartId]) -> Bool {
  expect texts.size == parts.size and not parts.is_empty()
  pairs = Set.of(List.filled_by(parts.size, at => (texts[at], parts[at])))
  pairs.size == Set.of(texts).size and pairs.size == Set.of(parts).size
}

// The second pool has names that look like those that the page makes up.
const pools: List<List<Str>> = [["x"], ["x", "x (2)", "x / x"]]

test "no two parts of a level read the same in a field, a move's report or its list" {
  set_time_limit(120s)
  start = named_from(pools[each(0, 1)])
  tab = open_plan(start)
  for (part, level) in [
    (rack_1, Level.site),
    (node_01, Level.rack),
    (node_01_drive_1, Level.machine),
  ] {
    expect are_told_apart(choices(tab, part), start.equipment.at_level(level).map(it => it.id))
  }

  // Each of these drives and machines goes to the last place that's offered.
  movers: List<List<PartId>> = [
    [node_01_drive_1, node_01_drive_2, node_01_drive_4, node_02_drive_1, node_05_drive_1],
    [node_01, node_02, node_04, node_05],
  ]
  for parts in movers {
    var headings = List<Text>()
    for part in parts {
      last = choices(tab, part).last() else panic("there are other places")
      tab.type(css("#parent"), last)
      headings.push(copy tab.texts(css("#inspector .findings .hint"))[0])
      expect headings[headings.size - 1].ends_with(" → {last}")
    }

    expect are_told_apart(headings, parts)
  }

  tab.click("Move")
  placed = placing.place(drives_of(start.equipment), start.policy)
  transfers = moves.consider(start, placed, node_05, rack_4)?.transfers else panic("refused")
  expect are_told_apart(
    tab.texts(css("#moved td:nth-child(2)")) + tab.texts(css("#moved td:nth-child(3)")),
    transfers.map(it => it.from) + transfers.filter_map(it => it.to),
  )
}

test "no two drives read the same in the drill, its list of lost items or a trace" {
  set_time_limit(120s)
  var start = named_from(pools[each(0, 1)])
  start.policy.item_count = 8
  all = drives_of(start.equipment)
  for drive in all { start.equipment.set_off(drive.id, true) }
  tab = open_plan(start)

  off = tab.texts(css("#verdict .hint"))[0].strip_prefix("Off: ") else panic("nothing is off")
  expect are_told_apart(split_list(off), all.map(drive => drive.id))

  homes = placing.place(all, start.policy).home_ids().flat_map(held => held)
  lost = tab.texts(css("#lost td:nth-child(2)")).flat_map(cell => split_list(cell))
  expect are_told_apart(lost, homes)

  var traced = List<Text>()
  for item in 1..=8 {
    tab.click("Item {item}, lost")
    traced.append(tab.texts(css(".trace p")))
  }

  expect are_told_apart(traced, homes)
}

fn split_list(text: Str) -> List<Text> { text.split_text(", ").list().map(name => Text(name)) }

test "a report names the part as its preview did, and follows a new name" {
  tab = open_tab("/")
  tab.click(button_of(node_02))
  enter(tab, "Name", "node-01")
  tab.click(button_of(node_05))
  enter(tab, "Name", "node-01")
  for (part, heading) in [
    (node_01, "Rack 1 / node-01 → Rack 2"),
    (node_05, "Rack 2 / node-01 → Rack 3"),
  ] {
    tab.click(button_of(part))
    tab.type("In rack", heading.cut_text(" → ").1 else "")
    expect tab.texts(css("#inspector .findings .hint")) == [heading]
    tab.click("Move")
    expect tab.texts(css("#last-move .hint")) == [heading]
  }

  tab.click(button_of(node_05))
  enter(tab, "Name", "spare")
  expect tab.texts(css("#last-move .hint")) == ["spare → Rack 3"]
}

test "a report outlasts the place that its part came from, but not the part" {
  tab = open_tab("/")
  for part in [node_11, node_12] {
    tab.click(button_of(part))
    move_by(tab, "In rack", "Rack 3")
  }

  tab.click(button_of(rack_4))
  tab.click("Remove")
  expect tab.texts(css("#last-move .hint")) == ["node-12 → Rack 3"]
  tab.click(button_of(node_12))
  tab.click("Remove")
  expect tab.count(css("#last-move")) == 0
}
