import test_tabs { css, open_tab }
import ../cluster { PartId }
import ../example_ids { node_01_drive_1, node_05_drive_1, rack_1 }
import ../helpers { enter, on_floor, open_example, open_plan }
import ../plan { Plan }
import ../small { Case, drive_id }

with test_tabs

// Rack 1 has a copy of all 48 items, and the other racks have room for only 120 copies in all,
// since Rack 3 can use just 48 of its 64 TB.
test "switching off the big rack loses nothing, but leaves too little room" {
  tab = open_tab("/")
  tab.click("Power to Rack 1")
  expect tab.texts(css("#verdict b")) == ["Nothing is lost", "No room to recover fully"]
  expect tab.is_visible("24 of 48 copies can't be rebuilt. Every rack that could take one is full.")
  expect tab.count(css(".bay.down")) == 16 and tab.count(on_floor(rack_1, ".bay.down")) == 16

  tab.click("Switch all on")
  expect tab.count(css("#verdict b, .bay.down")) == 0
}

test "the smallest rack can be rebuilt on the others" {
  tab = open_tab("/")
  tab.click("Power to Rack 4")
  expect tab.texts(css("#verdict b")) == ["Nothing is lost", "There's room to recover"]

  // Its drives hold 3, 3, 3, 3, 1, 1, 1 and 2 copies, each of a different item.
  expect tab.is_visible("17 copies to rebuild, which is 17 TB.")
  expect tab.texts(css("#healths li")) == ["31 whole", "17 rebuilt"]
}

test "a rack stays off when its site comes back" {
  tab = open_tab("/")
  tab.click("Power to Rack 3")
  tab.click("Power to Bergen")
  expect tab.has_text(css("#verdict"), "3 copies can't be kept apart in 2 racks.")

  tab.click("Power to Oslo")
  expect tab.texts(css("#verdict b, #verdict span"))
    == ["48 items lost", "That's 48 TB with no copy left. See the list"]

  tab.click("Power to Bergen")
  expect tab.is_visible("Off: Oslo, Rack 3")
}

// Rack 2's drives of 4 TB have to fill up when Rack 4 is off.
test "the floor shows each branch's size and each drive's contents" {
  tab = open_tab("/")
  expect tab.texts(css(".plate small")) == ["272 TB", "224 TB", "48 TB", "88 TB", "64 TB", "24 TB"]
  expect tab.attribute(on_floor(node_01_drive_1, ".paint-stranded"), "style") == "height: 69.6%;"

  tab.click("Power to Rack 4")
  expect tab.attribute(on_floor(node_05_drive_1), "aria-label") == "Drive 1: 3 copies, 3 TB of 4 TB"
  expect tab.attribute(on_floor(node_05_drive_1, ".paint-stored"), "style") == "height: 75%;"
  expect tab.attribute(on_floor(node_05_drive_1, ".paint-rebuilt"), "style") == "height: 25%;"
  expect tab.attribute(on_floor(node_05_drive_1, ".paint-stranded"), "style") == "height: 0%;"
}

test "no healthy copy is said to move when the rebuilt ones fit around them" {
  tab = open_tab("/")
  open_example(tab, :even)
  enter(tab, "Items", "96")
  tab.click("Power to Rack 3")
  expect tab.texts(css("#verdict span, #verdict .hint"))
    == ["Off: Rack 3", "38 copies to rebuild, which is 38 TB."]
}

// The only free space is in rack 1, which has the first item already, so the second item has to go
// there and leave its place to the first.
test "the drill counts a healthy copy that has to move" {
  case = Case { sizes: [(0, 2), (1, 4), (2, 2), (3, 2)], copies: 2, level: :rack, item_count: 2 }
  pinned: List<List<PartId>> = [[drive_id(0), drive_id(1)], [drive_id(2), drive_id(3)]]
  tight = Plan { ..case.plan(), pinned }

  tab = open_plan(tight)
  tab.click("Power to rack 0")
  expect tab.texts(css("#verdict span, #verdict .hint")) == [
    "Off: rack 0",
    "1 copy to rebuild, which is 2 GB.",
    "To make room, 1 copy on working drives must move too.",
  ]
}

// With two sites, each item has only two copies to get back. Rack 4 can't take all of Rack 3's.
test "a rebuild that only lacks space doesn't blame the number of sites" {
  tab = open_tab("/")
  tab.click(css("[data-level=site]"))
  tab.click("Power to Rack 3")
  expect tab.texts(css("#verdict span"))
    == ["24 of 35 copies can't be rebuilt. Every site that could take one is full."]
}

// Rack 2 has a copy of every item, and with node-04 off it has room for only 64 of the 72.
test "a rebuild that lacks both a rack and space gives both reasons" {
  tab = open_tab("/")
  open_example(tab, :no_spare)
  tab.click("Power to Rack 1")
  tab.click("Power to node-04")
  expect tab.has_text(
    css("#verdict"),
    "80 of 96 copies can't be rebuilt. 3 copies can't be kept apart in 2 racks. "
      + "Every rack that could take one is full.",
  )
}
