// Short visits to the examples, with the exact figures that they show. Other tests accept any
// layout that keeps the rules, and these notice if a copy lands on a different drive.
import test_tabs { css, open_tab }
import ./example_ids { node_01, node_02 }
import ./helpers { carry, enter, open_example, open_wide, pick, report }

with test_tabs

// README.md shows this visit.
test "from the first screen, the suggested move leaves room to recover from losing Rack 1" {
  tab = open_tab("/")
  expect tab.texts(css("#raw")) == ["usable, of 360 TB raw"]
  expect tab.texts(css("#shares li")) == ["68 TB usable", "136 TB extra copies", "156 TB stranded"]
  tab.click("Item 1, whole")
  expect tab.texts(css(".trace p")) == [
    "Bergen / Rack 3 / node-08 / Drive 3",
    "Oslo / Rack 1 / node-02 / Drive 3",
    "Bergen / Rack 4 / node-11 / Drive 2",
  ]

  tab.click("Move node-01 to Rack 4: +32 TB")
  expect tab.texts(css("#last-move b")) == ["4 copies must move"]
  expect tab.texts(css("#shares li")) == ["100 TB usable", "200 TB extra copies", "60 TB stranded"]

  tab.click("Power to Rack 1")
  expect tab.texts(css("#verdict b, #verdict span"))
    == ["Nothing is lost", "There's room to recover", "38 copies to rebuild, which is 38 TB."]
}

test "Undo goes back 200 steps, and no further" {
  set_time_limit(5m)
  tab = open_tab("/")
  for _ in 0..201 { tab.click("Power to Rack 4") }
  for _ in 0..200 { tab.click("Undo") }
  expect tab.is_disabled("Undo") and tab.is_visible("Off: Rack 4")
}

test "an empty site leaves the copies where they are, and an idle cap spreads them afresh" {
  tab = open_tab("/")
  pick(tab, "node-01")
  enter(tab, "TB per drive", "2")
  tab.click("Add site")
  pick(tab, "node-01")
  expect tab.is_visible("6 copies must move") and tab.is_visible("holds 8 copies")

  tab.type("Cap", "At most 1 in a rack")
  expect tab.is_visible("This cap changes nothing here.")
  expect report(tab) == [] and tab.is_visible("holds 3 copies")
}

test "drives that become smaller than an item give up all their copies" {
  tab = open_tab("/")
  pick(tab, "node-12")
  enter(tab, "TB per drive", "0.96")
  expect report(tab)
    == ["node-12: 960 GB per drive", "5 copies must move", "Usable space: 68 TB → 65.92 TB"]
  expect tab.texts(css("#moved td:nth-child(1)")) == ["12", "16", "17", "19", "43"]
  expect tab.is_visible("holds 0 copies") and tab.texts(css("#healths li")) == ["48 whole"]
}

test "losing two of five even racks loses four items, and the others can recover" {
  tab = open_tab("/")
  open_example(tab, :even)
  expect tab.texts(css("figcaption")) == ["Every rack can be filled"]

  enter(tab, "Items", "40")
  for rack in ["Rack 1", "Rack 2"] { tab.click("Power to {rack}") }
  expect tab.texts(css("#lost td:nth-child(1)")) == ["9", "24", "35", "36"]
  expect tab.texts(css("#verdict .good > *"))
    == ["The other items can recover", "23 copies to rebuild, which is 23 TB."]
}

test "a closet of a site strands the other two, and leaves the last items a copy short" {
  tab = open_tab("/")
  open_example(tab, :three_sites)
  expect tab.texts(css("#raw")) == ["usable, of 352 TB raw"]
  expect tab.texts(css("#shares li")) == ["48 TB usable", "96 TB extra copies", "208 TB stranded"]
  expect tab.texts(css("#reason"))[0].starts_with("2 sites outweigh the rest")
  expect tab.texts(css("#unplaced td")).join("|")
    == List.filled_by(12, n => "{49 + n}|1|No other site has room").join("|")
  expect tab.texts(css(".suggestion")) == ["Move node-01 to Rack 5: +48 TB"]
}

test "with no equipment, every item is listed as not stored" {
  tab = open_tab("/")
  open_example(tab, :empty)
  expect tab.is_visible("Add some equipment to the outline to see what it can hold.")
  expect tab.texts(css("#healths li")) == ["20 not stored"]
  expect tab.texts(css("#unplaced td")).join("|")
    == List.filled_by(20, n => "{n + 1}|3|No drive has room, so it isn't stored at all").join("|")
}

test "a part that's dragged where it can't go is told where it can, and changes nothing" {
  tab = open_wide()
  for (part, target, told) in [
    ("Bergen", "Rack 1", "A site has to go at the top level."),
    ("Rack 4", "node-01", "A rack has to go in a site."),
  ] {
    tab.drag(css(".outline .name", text: part), css(".outline .name", text: target))
    expect tab.is_visible(told) and tab.is_disabled("Undo")
  }

  carry(tab, node_01, node_02)
  expect tab.texts(css(".carried p")) == ["Drop node-01 on another rack."]
}
