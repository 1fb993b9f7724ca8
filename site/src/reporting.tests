// Which change the report describes, as the plan is changed, undone and redone.
import random
import test_tabs { BrowserTab, css, open_tab }
import ./example_ids { rack_1 }
import ./helpers { enter, move_by, moved_list, open_file, pick, report }

with test_tabs

fn whole_report(tab: BrowserTab) -> List<Text> { report(tab) + moved_list(tab) }

fn expect_after_two_undos(tab: BrowserTab, first: [Text]) {
  for button in ["Undo", "Undo"] { tab.click(button) }
  expect whole_report(tab) == first
  tab.click("Undo")
  expect whole_report(tab) == []
  tab.click("Redo")
  expect whole_report(tab) == first
}

test "undoing a move that was made twice shows the first one's report" {
  tab = open_tab("/")
  pick(tab, "node-01")
  move_by(tab, "In rack", "Rack 4")
  first = whole_report(tab)
  expect tab.is_visible("4 copies must move") and tab.count(css("#moved td")) == 4 * 3
  move_by(tab, "In rack", "Rack 1")
  move_by(tab, "In rack", "Rack 4")
  expect_after_two_undos(tab, first)
}

test "undoing a size that was entered twice shows the first one's report" {
  tab = open_tab("/")
  pick(tab, "Rack 4")
  for terabytes in ["8", "16", "8"] { enter(tab, "TB per drive", terabytes) }
  expect_after_two_undos(tab, [
    "Rack 4: 8 TB per drive",
    "No copies need to move",
    "Usable space: 68 TB → 88 TB",
  ])
}

// There are only two racks and two sizes to go between, so the same layouts keep coming back.
test "an undo or a redo shows the report that the plan had when it was first made" {
  set_time_limit(120s)
  tab = open_tab("/")
  pick(tab, "node-01")
  var chance = random.new(each(1, 2)), history = [whole_report(tab)].list(), at: Size = 0
  for _ in 0..50 {
    match chance.below(12) {
      0..=3 if at > 0 => {
        tab.click("Undo")
        at -= 1
      }
      0..=5 if at + 1 < history.size => {
        tab.click("Redo")
        at += 1
      }
      else => {
        make_a_change(tab, chance.below(8))
        at += 1
        history.truncate(at)
        history.push(whole_report(tab))
      }
    }

    expect whole_report(tab) == history[at]
  }
}

fn make_a_change(tab: BrowserTab, kind: Int) {
  match kind {
    0..=2 =>
      move_by(tab, "In rack", if tab.value("In rack") == "{rack_1}" { "Rack 4" } else { "Rack 1" })
    3..=5 => enter(tab, "TB per drive", if tab.value("TB per drive") == "2" { "16" } else { "2" })
    6 => tab.click(css("#inspector .power"))
    else => {
      enter(tab, "Items", if tab.value("Items") == "48" { "47" } else { "48" })
      expect whole_report(tab) == []
    }
  }
}

test "a plan from a file or another tab gets no report for looking like a change's outcome" {
  tab = open_tab("/")
  pick(tab, "node-01")
  move_by(tab, "In rack", "Rack 4")
  moved = tab.stored(:local, "plan") else panic("the move was saved")
  is_file = each(false, true)
  if is_file {
    tab.click("Power to Oslo")
    open_file(tab, moved)
    tab.click("Replace it")
  } else {
    other = open_tab("/")
    other.click("Power to Oslo")
    expect tab.is_visible("4 copies must move")
    other.click("2 copies")
    tab.store(:local, "plan", moved)
  }

  expect tab.texts(css("#usable")) == ["100 TB"] and whole_report(tab) == []
}
