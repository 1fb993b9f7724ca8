// Changing the size of drives, as the page shows it.
import test_tabs { BrowserTab, css, open_tab }
import ./cluster { PartId }
import ./drives { drives_of }
import ./helpers {
  button_of, drive_in, enter, move_by, moved_list, on_floor, open_sites, open_wide, pick, report,
  saved_plan,
}
import ./policy { Cap, Policy }
import ./small { layout_of }

with test_tabs

// Each item's drives, by the saved plan.
fn homes(tab: BrowserTab) -> List<List<PartId>> { layout_of(saved_plan(tab)).home_ids() }

// The copies that each drive is drawn with, as in "Drive 1: 3 copies".
fn loads(tab: BrowserTab) -> List<Text> {
  drives_of(saved_plan(tab).equipment).map(drive => {
    tip = tab.attribute(on_floor(drive.id), "data-tip") else panic("a drive has a tooltip")
    Text(tip.cut(',').0)
  })
}

// Each rack has one machine, with one drive.
fn open_racks(terabytes: [Int], wanted: Policy) -> BrowserTab {
  open_sites([terabytes.map(size => List.filled(1, size))], wanted)
}

test "larger drives leave every copy where it is, until a drive is added" {
  tab = open_tab("/")
  before = (homes(tab), loads(tab))
  pick(tab, "Rack 4")
  enter(tab, "TB per drive", "8")
  expect report(tab)
    == ["Rack 4: 8 TB per drive", "No copies need to move", "Usable space: 68 TB → 88 TB"]
  expect (homes(tab), loads(tab)) == before and tab.count(css("#moved")) == 0

  reopened = open_tab("/")
  expect loads(reopened) == before.1

  pick(tab, "node-12")
  expect tab.count(css("#last-move")) == 1
  tab.click("Add drive")
  expect saved_plan(tab).pinned.is_empty() and homes(tab) != before.0
  expect tab.count(css("#last-move")) == 0
}

test "smaller drives that still hold their copies move none, and are one step to undo" {
  tab = open_tab("/")
  before = homes(tab)
  pick(tab, "node-01")
  enter(tab, "TB per drive", "15.36")
  expect report(tab)
    == ["node-01: 15.36 TB per drive", "No copies need to move", "Usable space stays at 68 TB."]
  expect homes(tab) == before

  tab.click("Undo")
  expect tab.value("TB per drive") == "16" and tab.is_disabled("Undo") and report(tab) == []
}

test "a change of size keeps the layout that a move left, and replaces its report" {
  tab = open_tab("/")
  pick(tab, "node-01")
  move_by(tab, "In rack", "Rack 4")
  expect tab.is_visible("Last move") and tab.count(css("#moved")) == 1

  moved = homes(tab)
  pick(tab, "node-12")
  enter(tab, "TB per drive", "8")
  expect homes(tab) == moved
  expect report(tab)
    == ["node-12: 8 TB per drive", "No copies need to move", "Usable space: 100 TB → 112 TB"]
  expect tab.is_visible("Last change of size") and tab.count(css("#moved")) == 0

  move_by(tab, "In rack", "Rack 3")
  expect report(tab).first() == "node-12 → Rack 3"
}

test "during a drill, a change of size is counted with everything on, and says so" {
  tab = open_tab("/")
  tab.click("Power to Rack 1")
  expect tab.has_text(css("#verdict"), "24 of 48 copies can't be rebuilt.")
  pick(tab, "Rack 4")
  enter(tab, "TB per drive", "16")
  expect tab.is_visible("Off: Rack 1") and tab.is_visible("48 copies to rebuild, which is 48 TB.")
  expect tab.texts(css("#verdict b")) == ["Nothing is lost", "There's room to recover"]

  usual: List<Text> = [
    "Rack 4: 16 TB per drive",
    "No copies need to move",
    "Usable space: 68 TB → 112 TB",
  ]
  expect report(tab) == usual + [Text("Counted as if made before the failure, with everything on.")]
  tab.click("Switch all on")
  expect report(tab) == usual
}

test "copies that had no place take the room that's gained" {
  tab = open_racks([10, 10, 4], Policy { item_count: 8 })
  expect tab.texts(css("#fit b")) == ["4 copies can't be placed"]
  tab.click(button_of(drive_in(tab, "node-03")))
  enter(tab, "Size in TB", "6")
  expect report(tab) == [
    "node-03 / Drive 1: 6 TB",
    "No copies need to move",
    "2 more copies are placed.",
    "Usable space: 4 TB → 6 TB",
  ]
  expect tab.texts(css("#unplaced td:nth-child(1)")) == ["7", "8"]
  expect tab.texts(css("#fit b")) == ["2 copies can't be placed"]

  tab.click(button_of(drive_in(tab, "node-03")))
  enter(tab, "Size in TB", "7")
  expect tab.is_visible("1 more copy is placed.")
}

test "a copy steps aside for one that had no place" {
  tab = open_racks([2, 2, 2], Policy { copies: 2, item_count: 4 })
  expect tab.texts(css("#healths li")) == ["3 whole", "1 not stored"]
  tab.click(button_of(drive_in(tab, "node-01")))
  enter(tab, "Size in TB", "4")
  expect report(tab)[1..]
    == ["1 copy must move", "2 more copies are placed.", "Usable space: 3 TB → 4 TB"]
  expect tab.texts(css("#moved td:nth-child(3)")) == ["node-01 / Drive 1"]
  expect tab.texts(css("#moved td:nth-child(2)")) is ["node-02 / Drive 1"] | ["node-03 / Drive 1"]
  expect tab.texts(css("#healths li")) == ["4 whole"] and tab.is_visible("See the copies")
}

test "under a cap, only room that the cap allows is taken" {
  wanted = Policy { cap: Cap { level: :site, copies: 2 }, item_count: 8 }
  tab = open_sites([[[10], [10], [10]], [[4]]], wanted)
  before = homes(tab)
  pick(tab, "Site 1")
  enter(tab, "TB per drive", "20")
  expect report(tab)
    == ["Site 1: 20 TB per drive", "No copies need to move", "Usable space stays at 4 TB."]
  expect homes(tab) == before

  tab.click(button_of(drive_in(tab, "node-04")))
  enter(tab, "Size in TB", "8")
  expect report(tab)[1..]
    == ["No copies need to move", "4 more copies are placed.", "Usable space: 4 TB → 8 TB"]
  expect tab.texts(css("#healths li")) == ["8 whole"]
}

test "the size that the drives already have changes nothing" {
  tab = open_tab("/")
  pick(tab, "Rack 2")
  enter(tab, "TB per drive", "4.0")
  expect tab.is_disabled("Undo") and report(tab) == [] and tab.stored(:local, "plan") is none

  pick(tab, "Rack 4")
  enter(tab, "TB per drive", "8")
  pick(tab, "node-12")
  enter(tab, "TB per drive", "8.00")
  expect report(tab).first() == "Rack 4: 8 TB per drive"
  tab.click("Undo")
  expect tab.is_disabled("Undo")
}

// node-01's four drives have 14 copies, and are left with room for 8.
test "only the copies that no longer fit move, and a redo or a reload shows the same" {
  tab = open_tab("/")
  before = (homes(tab), loads(tab))
  pick(tab, "node-01")
  enter(tab, "TB per drive", "2")
  shown = report(tab)
  expect shown == ["node-01: 2 TB per drive", "6 copies must move", "Usable space stays at 68 TB."]
  sources = tab.texts(css("#moved td:nth-child(2)"))
  expect sources.size == 6 and sources.all(name => name.starts_with("node-01"))
  expect tab.is_visible("holds 8 copies") and tab.texts(css("#healths li")) == ["48 whole"]

  after = (homes(tab), loads(tab))
  tab.click("Undo")
  expect (homes(tab), loads(tab)) == before and report(tab) == []
  tab.click("Redo")
  expect (homes(tab), loads(tab)) == after and report(tab) == shown
  tab.reload()
  expect (homes(tab), loads(tab)) == after and report(tab) == []
}

test "the report says which copies find no room, and how many items are left with none" {
  tab = open_racks([4, 4, 4], Policy { item_count: 4 })
  pick(tab, "Site 1")
  enter(tab, "TB per drive", "2")
  expect tab.texts(css("#last-move b, #last-move span"))
    == ["6 copies must move", "There's no room for 6 copies"]
  expect tab.texts(css("#moved td:nth-child(3)"))
    == List.filled(6, Text("Nowhere: there's no room"))
  expect tab.texts(css("#healths li")) == ["4 short of copies"]

  pick(tab, "Site 1")
  enter(tab, "TB per drive", "1")
  expect tab.texts(css("#last-move b, #last-move span"))
    == ["3 copies must move", "There's no room for 3 copies", "That leaves 1 item with no copy."]
  expect tab.texts(css("#healths li")) == ["3 short of copies", "1 not stored"]
}

test "the report follows a new name, and goes when the sample is spread afresh" {
  set_time_limit(120s)
  tab = open_tab("/")
  pick(tab, "Rack 4")
  enter(tab, "TB per drive", "8")
  enter(tab, "Name", "Rack 1")
  expect report(tab).first() == "Bergen / Rack 1: 8 TB per drive"

  tab.click(each("Duplicate", "Remove", "2 copies"))
  expect report(tab) == [] and saved_plan(tab).pinned.is_empty()
}

test "a click on the sample isn't lost when the report of a typed size appears above it" {
  tab = open_wide()
  pick(tab, "Rack 4")
  tab.type("TB per drive", "8")
  (target, shown) =
    each(("Item 30, whole", "Item 30 has 3 copies"), ("Fill to the limit", "88 whole"))
  tab.point_at(target, 5, 5)
  tab.pointer_down()
  expect tab.is_visible("Rack 4: 8 TB per drive")
  tab.pointer_up()
  expect tab.is_visible(shown)
}

test "48 places keep a copy of all 48 items" {
  tab = open_tab("/")
  pick(tab, "Oslo")
  enter(tab, "TB per drive", "1")
  pick(tab, "Bergen")
  enter(tab, "TB per drive", "1")
  expect tab.texts(css("#last-move .bad > *")) == ["There's no room for 52 copies"]
  for _ in 0..2 {
    expect homes(tab).all(held => held.size == 1)
    expect tab.texts(css("#healths li")) == ["48 short of copies"]
    tab.reload()
  }
}

test "116 places for 120 items leave only 4 not stored" {
  tab = open_tab("/")
  tab.click(css("[data-level=machine]"))
  tab.click("Fill to the limit")
  pick(tab, "Oslo")
  enter(tab, "TB per drive", "1")
  expect tab.texts(css("#last-move .bad > *"))
    == ["There's no room for 244 copies", "That leaves 4 items with no copy."]
  expect tab.texts(css("#healths li")) == ["116 short of copies", "4 not stored"]
}

test "a spare copy on a drive that didn't shrink gives way to another item's last" {
  tab = open_racks([1, 1, 1, 1], Policy { copies: 2, item_count: 2 })
  before = homes(tab)
  tab.click(button_of(before[0][0]))
  enter(tab, "Size in TB", "0.5")
  expect tab.texts(css("#last-move b")) == ["1 copy must move", "There's no room for 1 copy"]

  tab.click(button_of(before[0][1]))
  enter(tab, "Size in TB", "0.5")
  expect tab.texts(css("#last-move b, #last-move span"))
    == ["2 copies must move", "There's no room for 1 copy"]
  [[taken], [left]] = homes(tab) else panic("each item has one copy")
  expect [taken, left].sorted() == before[1].sorted()

  equipment = saved_plan(tab).equipment
  shrunk = "{equipment.path_to(before[0][1])[2].name} / Drive 1"
  shared = "{equipment.path_to(taken)[2].name} / Drive 1"
  expect moved_list(tab) == ["1", shrunk, shared, "2", shared, "Nowhere: there's no room"]
}
