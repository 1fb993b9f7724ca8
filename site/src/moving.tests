// Moving parts, as the page shows it.
import test_tabs { BrowserTab, css }
import ./cluster { PartId }
import ./example_ids {
  bergen, node_01, node_01_drive_1, node_05, node_05_drive_1, node_11_drive_1, oslo, rack_1, rack_2,
  rack_4,
}
import ./examples { Example }
import ./helpers {
  button_of, carry, enter, move_by, moved_list, on_floor, open_wide, pick, rack_sizes, report,
  saved_plan, store_plan,
}
import ./moves
import ./plan { Plan }
import ./small { Case, drive_id, layout_of }

with test_tabs

// Rack 1 has a copy of every item, so all 10 copies on node-05 clash there.
test "a drag counts the copies before the drop, and the drop moves just those" {
  tab = open_wide()
  carry(tab, node_05, rack_1)
  expect tab.texts(css(".carried b")) == ["10 copies must move"]
  expect tab.texts(css(".carried .usable-change")) == ["Usable space: 68 TB → 56 TB"]
  expect tab.texts(css("#usable")) == ["68 TB"]

  tab.pointer_up()
  expect tab.texts(css("#last-move b")) == ["10 copies must move"]
  expect rack_sizes(tab) == ["240 TB", "32 TB", "64 TB", "24 TB"]
  sources = tab.texts(css("#moved td:nth-child(2)"))
  expect sources.size == 10 and sources.all(name => name.starts_with("node-05"))
  expect tab.is_visible("It carries 10, and that rack already has 10 of the same items.")

  // The machines up to node-05 are now all in Rack 1.
  targets = tab.texts(css("#moved td:nth-child(3)"))
  expect targets.size == 10 and targets.all(name => name >= "node-06")

  pick(tab, "node-05")
  expect tab.is_visible("holds 0 copies")
}

test "only the copies that clash leave a machine" {
  tab = open_wide()
  carry(tab, node_01, rack_4)
  tab.pointer_up()
  expect tab.is_visible("It carries 14, and that rack already has 4 of the same items.")
  expect tab.texts(css("#last-move b")) == ["4 copies must move"]
  pick(tab, "node-01")
  expect tab.is_visible("holds 10 copies")
}

test "a machine can be carried by one of its drives, and a rack by its name" {
  tab = open_wide()
  tab.drag(on_floor(node_01_drive_1), on_floor(rack_2))
  expect rack_sizes(tab) == ["160 TB", "112 TB", "64 TB", "24 TB"]
  carry(tab, rack_1, bergen)
  tab.pointer_up()
  expect tab.texts(css(".is-site > .plate small")) == ["112 TB", "248 TB"]
}

test "a single drive moves by the list of machines" {
  tab = open_wide()
  tab.click(button_of(node_01_drive_1))
  move_by(tab, "In machine", "node-05")
  expect rack_sizes(tab) == ["208 TB", "64 TB", "64 TB", "24 TB"]
  expect tab.texts(css("#last-move .hint")) == ["node-01 / Drive 1 → node-05"]
}

test "a drag that's canceled, or dropped where it began, changes nothing" {
  tab = open_wide()
  carry(tab, node_01, rack_4)
  expect tab.count(css(".carried, .target")) == 2
  tab.press("escape")
  tab.pointer_up()

  carry(tab, node_01, rack_1)
  tab.pointer_up()
  expect tab.count(css(".carried, .target, #last-move")) == 0
  expect rack_sizes(tab) == ["224 TB", "48 TB", "64 TB", "24 TB"]
}

test "a machine moves for free when machines are the zones" {
  tab = open_wide()
  tab.click(css("[data-level=machine]"))
  carry(tab, node_01, rack_4)
  tab.pointer_up()
  expect tab.texts(css("#last-move b")) == ["No copies need to move"]

  tab.click("Power to Oslo")
  expect tab.count(css("#last-move")) == 1
  tab.click("2 copies")
  expect tab.count(css("#last-move")) == 0
}

// Racks 2 and 4 are left with 40 TB between them, for one copy of 48 items.
test "a move by the list of racks reports the copies that it leaves no room for" {
  tab = open_wide()
  for machine in ["node-05", "node-06"] {
    pick(tab, machine)
    move_by(tab, "In rack", "Rack 1")
  }

  expect tab.is_visible("There's no room for 8 copies")
  expect tab.is_visible("8 copies can't be placed")
}

test "in the outline, a machine goes in a rack and not in a site" {
  tab = open_wide()
  tab.drag(css(".outline .name", text: "node-01"), css(".outline .name", text: "Bergen"))
  expect tab.is_visible("A machine has to go in a rack.")
  tab.drag(css(".outline .name", text: "node-01"), css(".outline .name", text: "Rack 4"))
  tab.drag(css(".outline .name", text: "node-02"), css(".outline .name", text: "node-06"))
  expect rack_sizes(tab) == ["96 TB", "112 TB", "64 TB", "88 TB"]
  expect tab.texts(css("#usable")) == ["120 TB"]
}

// Bergen's 88 TB are full, so a third site that's made from Rack 4 brings no new room.
test "a move in which nothing clashes costs no item a copy" {
  tab = open_wide()
  tab.click(css("[data-level=site]"))
  enter(tab, "Items", "88")
  tab.click("Add site")
  pick(tab, "Rack 4")
  move_by(tab, "In site", "Site 1")
  expect tab.texts(css("#last-move b")) == ["No copies need to move"]

  for _ in 0..2 {
    expect tab.texts(css("#healths li")) == ["88 short of copies"]
    expect tab.texts(css("#fit b")) == ["88 copies can't be placed"]
    expect tab.texts(css("#unplaced td:nth-child(2)")).all(missing => missing == "1")
    tab.reload()
  }

  tab.click("Power to Oslo")
  expect tab.texts(css("#verdict b")).first() == "Nothing is lost"
}

// The racks hold 13, 10, 6 and 4 items, and machine 1 is the whole of the second.
test "with too little room, only the clashes cost a copy, until a fresh spread" {
  case = Case {
    sizes: [(0, 16), (0, 10), (1, 16), (1, 4), (2, 12), (3, 8)],
    copies: 3,
    level: :rack,
    item_count: 10,
  }

  tab = open_wide()
  store_plan(tab, case.plan())

  pick(tab, "machine 1")
  move_by(tab, "In rack", "rack 0")
  expect tab.has_text(css("#fit"), "There's room for 4 items.")
  expect tab.texts(css("#last-move b")) == ["10 copies must move", "There's no room for 10 copies"]
  expect tab.count(css("#last-move p")) == 4
  expect tab.texts(css("#moved td:nth-child(3)"))
    == List.filled(10, Text("Nowhere: there's no room"))
  expect tab.texts(css("#unplaced td:nth-child(2)")) == List.filled(10, Text("1"))

  for count in ["11", "10"] { enter(tab, "Items", count) }

  expect tab.texts(css("#healths li")) == ["4 whole", "6 short of copies"]
  expect tab.texts(css("#unplaced td:nth-child(1)")) == ["5", "6", "7", "8", "9", "10"]
  expect tab.texts(css("#unplaced td:nth-child(2)")) == ["1", "1", "2", "2", "2", "2"]
}

// Machine 5 has the first item's only copy, and a free place. Once it's in a rack of its own, the
// second item can go there, and leave its place to the first.
test "a copy that moves only to make room is counted apart" {
  case = Case { sizes: [(0, 2), (5, 4), (2, 2)], copies: 2, level: :rack, item_count: 2 }
  pinned: List<List<PartId>> = [[drive_id(1)], [drive_id(0), drive_id(2)]]
  tight = Plan { ..case.plan(), pinned }
  tab = open_wide()
  store_plan(tab, tight)
  pick(tab, "machine 5")
  move_by(tab, "In rack", "rack 1")
  expect tab.texts(css("#last-move b")) == ["No copies clash"]
  expect tab.is_visible("Making room for others moves another 1 copy.")
  expect moved_list(tab) == ["2", "machine 0 / drive", "machine 5 / drive"]
  expect tab.texts(css("#healths li")) == ["2 whole"]
}

test "reordering the machines of a rack moves no data" {
  tab = open_wide()
  tab.drag(css(".outline .name", text: "node-03"), css(".outline .name", text: "node-01"))
  expect tab.texts(on_floor(rack_1, ".is-machine .name"))
    == ["node-03", "node-01", "node-02", "node-04"]
  expect tab.count(css("#last-move")) == 0
  pick(tab, "node-01")
  expect tab.is_visible("holds 14 copies")
}

// A closed list changes at each press of an arrow. Dragging node-01 to Rack 4 moves 4 copies.
test "the arrow keys don't carry a machine through the racks that they pass" {
  tab = open_wide()
  pick(tab, "node-01")
  tab.focus("In rack")
  for _ in 0..3 { tab.press("down") }
  expect tab.texts(css(".finding b")) == ["4 copies must move"]
  expect rack_sizes(tab) == ["224 TB", "48 TB", "64 TB", "24 TB"]
}

// Each row is a part, and the field that moves it.
const fields: List<(PartId, Str)> = [
  (rack_1, "In site"),
  (node_05, "In rack"),
  (node_05_drive_1, "In machine"),
]

test "whatever keys choose a place, the move is previewed and then made in one step" {
  set_time_limit(120s)
  start = Example.lopsided.plan()
  placed = layout_of(start)
  tab = open_wide()
  for (part, field) in fields {
    for keys in ["down", "down down down", "end up down", "home down up end"] {
      tab.click(button_of(part))
      tab.focus(field)
      for key in keys.split(' ') { tab.press(key) }
      expect tab.is_disabled("Undo")

      parent = PartId(tab.value(field).to_int() else panic("an option's value is an id"))
      preview = tab.texts(css("#inspector .findings p"))
      tab.press("tab")
      tab.press("enter")
      expect report(tab) == preview and tab.is_focused(field)
      expect saved_plan(tab) == moves.consider(start, placed, part, parent)?.outcome

      tab.click("Undo")
    }
  }
}

const drill_note = "Counted as if made before the failure, with everything on."

test "during a drill no move is suggested, and a move says how it's counted" {
  tab = open_wide()
  tab.click("Power to Rack 4")
  expect tab.count(css(".suggestion")) == 0

  pick(tab, "node-01")
  tab.type("In rack", "Rack 3")
  expect tab.texts(css("#inspector .finding b")) == ["13 copies must move"]
  expect tab.has_text(css("#inspector"), drill_note)
  tab.click("Move")
  expect tab.texts(css("#last-move b")) == ["13 copies must move"]
  expect tab.has_text(css("#last-move"), drill_note)

  tab.click("Switch all on")
  expect tab.texts(css("#last-move b")) == ["13 copies must move"]
    and not tab.is_visible(drill_note)
  expect tab.count(css(".suggestion")) == 1
}

// What the drag of node-05 to Rack 1 shows, and then what its report does.
fn drag_and_report(tab: BrowserTab) -> List<List<Text>> {
  carry(tab, node_05, rack_1)
  preview = tab.texts(css(".carried p"))
  tab.pointer_up()
  [preview, report(tab)]
}

// The parts are of every level: some hold the machine or its new rack, and some have no share in
// it.
test "whatever is off, a move reads as it does with everything on, and says so" {
  set_time_limit(120s)
  tab = open_wide()
  expect tab.count(css(".suggestion")) == 1
  usual = drag_and_report(tab)
  expect usual.all(lines => not lines.has(drill_note))

  outages: List<List<PartId>> = [
    [oslo],
    [rack_1],
    [node_05],
    [node_05_drive_1],
    [node_11_drive_1],
    [rack_2, bergen, node_01],
  ]
  for off in outages {
    var drill = Example.lopsided.plan()
    for id in off { drill.equipment.set_off(id, true) }
    store_plan(tab, drill)
    expect tab.count(css(".suggestion")) == 0
    expect drag_and_report(tab) == usual.map(lines => lines + [Text(drill_note)])
  }
}
