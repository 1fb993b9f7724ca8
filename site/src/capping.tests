// The cap, as the page shows it.
import test_tabs { BrowserTab, css, open_tab }
import ./cluster { Level }
import ./example_ids { node_01_drive_1, node_02_drive_1, node_03_drive_1, node_08_drive_1 }
import ./examples { Example }
import ./helpers { drive_in, enter, move_by, on_floor, open_plan, open_sites, pick }
import ./plan { Plan }
import ./policy { Cap, Policy }

with test_tabs

// The first example, apart by machine, with at most 2 in a site.
fn open_capped() -> BrowserTab {
  tab = open_tab("/")
  tab.click(css("[data-level=machine]"))
  tab.type("Cap", "At most 2 in a site")
  tab
}

fn two_in_a(level: Level, item_count: Int) -> Policy {
  Policy { cap: Cap { level, copies: 2 }, item_count }
}

test "under a cap, the space is what both rules allow, and the sample survives either site" {
  tab = open_capped()
  expect tab.texts(css("#shares li")) == ["88 TB usable", "176 TB extra copies", "96 TB stranded"]
  expect tab.texts(css(".levels small")) == ["0 TB", "68 TB", "88 TB", "88 TB"]
  expect tab.texts(css("#reason"))
    == ["Oslo outweighs the rest, and a site may hold only 2 copies of anything."]
  expect not tab.is_visible("This cap changes nothing here.")

  tab.click("Fill to the limit")
  expect tab.texts(css("#healths li")) == ["88 whole"]
  expect tab.is_visible("Every copy is placed. There's room for 88 items.")
  for site in ["Oslo", "Bergen"] {
    tab.click("Power to {site}")
    expect tab.is_visible("Nothing is lost")
    tab.click("Switch all on")
  }
}

test "the cap is saved, undone and taken off like any other setting" {
  tab = open_capped()
  shown = tab.value("Cap")
  tab.click("Undo")
  expect tab.texts(css("#usable")) == ["120 TB"] and tab.value("Cap") != shown
  tab.click("Redo")
  tab.reload()
  expect tab.texts(css("#usable")) == ["88 TB"] and tab.value("Cap") == shown
  tab.type("Cap", "No cap")
  expect tab.texts(css("#usable")) == ["120 TB"]
  expect tab.count(css("#cap option")) == 13
}

test "what's safe to store obeys the cap" {
  set_time_limit(120s)
  tab = open_capped()
  expect tab.texts(css("#headroom")) == [
    "Store up to 56 TB to leave room to rebuild after any one machine fails. That's room for 56 whole items of 1 TB.",
  ]

  enter(tab, "Items", "56")
  for number in 1..=12 {
    tab.click("Power to node-{number.zero_pad(2)}")
    expect tab.is_visible("There's room to recover")
    tab.click("Switch all on")
  }

  enter(tab, "Items", "57")
  tab.click("Power to node-08")
  expect tab.texts(css("#verdict .risky span"))[0].starts_with("1 of ")
}

test "a move between sites counts the copies that would be over the cap" {
  tab = open_capped()
  tab.click("Fill to the limit")
  pick(tab, "Rack 4")
  tab.type("In site", "Oslo")
  expect tab.has_text(css("#inspector"), "24 would be over the cap of 2 in a site.")
  tab.click("Move")
  expect tab.texts(css("#last-move b")) == ["24 copies must move", "There's no room for 24 copies"]
  expect tab.texts(css("#last-move span"))
    == ["It carries 24 copies.", "24 would be over the cap of 2 in a site."]
  expect tab.texts(css("#last-move .usable-change")) == ["Usable space: 88 TB → 64 TB"]

  tab.click("Undo")
  pick(tab, "node-05")
  move_by(tab, "In rack", "Rack 4")
  expect tab.texts(css("#last-move b")) == ["No copies need to move"]
  expect tab.texts(css("#last-move .usable-change")) == ["Usable space: 88 TB → 104 TB"]
}

test "a cap may leave too few places, or be idle" {
  tab = open_tab("/")
  answers = css("#shares li, #reason, .suggestion, #headroom, #fit, #healths li")
  (uncapped, bays) = (tab.texts(answers), tab.attribute(on_floor(node_01_drive_1), "aria-label"))
  tab.click(css("[data-level=machine]"))
  tab.type("Cap", "At most 1 in a site")
  expect tab.texts(css("#usable, #reason"))
    == ["0 TB", "With at most 1 in a site, there are places for only 2 of the 3 copies."]

  tab.type("Cap", "At most 1 in a rack")
  expect tab.texts(css("#usable, #reason"))
    == ["68 TB", "Rack 1 outweighs the rest, and a rack may hold only 1 copy of anything."]

  tab.click(css("[data-level=rack]"))
  expect tab.is_visible("This cap changes nothing here.")
  expect (tab.texts(answers), tab.attribute(on_floor(node_01_drive_1), "aria-label"))
    == (uncapped, bays)
  expect tab.texts(css(".levels small")) == ["0 TB", "68 TB", "68 TB", "68 TB"]
}

test "a rebuild obeys the cap when one site is all that's left" {
  tab = open_sites([[[10], [10], [10]], [[10], [10], [10]]], two_in_a(:site, 10))
  expect tab.texts(css("#shares li")) == ["20 TB usable", "40 TB extra copies", "0 TB stranded"]
  tab.click("Power to Site {each(1, 2)}")
  expect tab.is_visible("Nothing is lost")
  [told] = tab.texts(css("#verdict .risky span")) else panic("the drill found room")
  expect told.starts_with("10 of ")
    and told.ends_with(" copies can't be rebuilt. A site may hold only 2 copies.")
}

test "a copy that only the cap keeps from a drive says so" {
  tab = open_sites([[[10], [10], [10]], [[4]]], two_in_a(:site, 8))
  expect tab.texts(css("#usable, #reason")) == [
    "4 TB",
    "3 racks outweigh the rest, and a rack may hold only one copy of anything. "
      + "Site 1 outweighs the rest, and a site may hold only 2 copies of anything.",
  ]
  expect tab.texts(css("#healths li")) == ["4 whole", "4 short of copies"]
  expect tab.texts(css("#unplaced td")).join("|")
    == [5, 6, 7, 8].map(item => "{item}|1|A site may hold only 2 copies").join("|")
}

test "a copy that has no room anyway doesn't blame the cap" {
  tab = open_sites([[[2], [2], [2]], [[2]]], two_in_a(:site, 3))
  expect tab.texts(css("#unplaced td")) == ["3", "1", "No other rack has room"]
}

test "several groups that outweigh the rest are counted" {
  wanted = Policy { cap: Cap { level: :site, copies: 1 }, item_count: 1 }
  tab = open_sites([[[2], [2]], [[2], [2]], [[2]]], wanted)
  expect tab.texts(css("#reason"))
    == ["2 sites outweigh the rest, and a site may hold only 1 copy of anything."]
}

test "a copy that breaks both rules counts once, as sharing a zone" {
  tab = open_sites([[[10], [10], []], [[10, 10]]], two_in_a(:site, 6))
  pick(tab, "node-03")
  expect tab.is_visible("holds 3 copies")
  (rack, why) = each(
    ("Rack 3", "It carries 3 copies. 3 would be over the cap of 2 in a site."),
    ("Rack 1", "It carries 3, and that rack already has 3 of the same items."),
  )
  move_by(tab, "In rack", rack)
  expect tab.texts(css("#last-move b")) == ["3 copies must move"]
  expect tab.texts(css("#last-move span")).join(" ") == why
  expect tab.texts(css("#moved td:nth-child(2)")) == List.filled(3, "node-03 / Drive 1")
  expect tab.texts(css("#moved td:nth-child(3)")) == List.filled(3, "node-04 / Drive 1")
  expect tab.texts(css("#healths li")) == ["6 whole"]
}

test "the worst machine to lose may be in the smaller rack" {
  tab = open_sites([[[10, 10, 10, 10], [5, 5]]], Policy { level: :machine })
  expect tab.texts(css("#usable")) == ["16.66 TB"]
  tab.type("Cap", "At most 2 in a rack")
  expect tab.texts(css("#shares li")) == ["10 TB usable", "20 TB extra copies", "20 TB stranded"]
  expect tab.has_text(css("#headroom"), "Store up to 5 TB")
  pick(tab, "Rack 1")
  expect tab.is_visible("20 TB of its 40 TB is stranded.")
}

test "a plan that puts too many copies in a group opens within the cap" {
  policy = Policy { ..two_in_a(:site, 1), level: :machine }
  in_oslo = [node_01_drive_1, node_02_drive_1, node_03_drive_1]
  opened = Plan { ..Example.lopsided.plan(), policy, pinned: [in_oslo] }
  tab = open_plan(opened)
  pick(tab, "Oslo")
  expect tab.is_visible("holds 2 copies") and tab.texts(css("#healths li")) == ["1 whole"]
}

// 96 TB is 35.3% of 272 TB.
test "what a group strands is marked in the outline, on the floor and in the chart" {
  tab = open_capped()
  expect tab.count(css(".outline .paint-stranded")) == 1
  expect tab.attribute(css(".outline .paint-stranded"), "data-tip") == "96 TB stranded"
  expect tab.attribute(on_floor(node_01_drive_1, ".paint-stranded"), "style") == "height: 35.3%;"
  expect tab.attribute(on_floor(node_08_drive_1, ".paint-stranded"), "style") == "height: 0%;"

  expect tab.attribute(css(".group:nth-child(1)"), "aria-label") == "Oslo: 272 TB, 96 TB stranded"
  expect tab.attribute(css(".group:nth-child(2)"), "aria-label") == "Bergen: 88 TB, 0 TB stranded"
  expect tab.attribute(css(".waterline"), "style") == "bottom: 64.7%;"
  expect tab.attribute(css(".zone:nth-child(1) .paint-stranded"), "style") == "height: 35.3%;"
  expect tab.texts(css("figcaption"))
    == ["2 copies of everything", "Each machine's share of what's stranded"]

  pick(tab, "Oslo")
  expect tab.is_visible("96 TB of its 272 TB is stranded.")
  pick(tab, "Bergen")
  expect not tab.has_text(css("#inspector"), "stranded")
}

// Each of the three racks strands 6 TB, and the cap strands 4 of the 12 TB that they have left.
test "what a group is shown to strand includes what its zones do" {
  tab = open_sites([[[10], [10], [10]], [[4]]], two_in_a(:site, 8))
  hatching = on_floor(drive_in(tab, "node-01"), ".paint-stranded")
  expect tab.attribute(hatching, "style") == "height: 73.3%;"
  pick(tab, "Site 1")
  expect tab.is_visible("22 TB of its 30 TB is stranded.")
  pick(tab, "Rack 1")
  expect tab.is_visible("6 TB of its 10 TB is stranded.")
}
