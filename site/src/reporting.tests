// Which change the report describes, as the plan is changed, undone and redone.
import random
import test_tabs { BrowserTab, css, open_tab }

with test_tabs

fn pick(tab: BrowserTab, name: Str) { tab.click(css(".floor .name", text: name)) }

fn move_to(tab: BrowserTab, rack: Str) {
  tab.type("In rack", rack)
  tab.click("Move")
}

fn set_size(tab: BrowserTab, terabytes: Str) {
  tab.type("TB per drive", terabytes)
  tab.press("enter")
}

// The report's lines, and then its list of copies.
fn report(tab: BrowserTab) -> List<Text> { tab.texts(css("#last-move p, #moved td")) }

fn expect_after_two_undos(tab: BrowserTab, first: [Text]) {
  for button in ["Undo", "Undo"] { tab.click(button) }
  expect report(tab) == first
  tab.click("Undo")
  expect report(tab) == []
  tab.click("Redo")
  expect report(tab) == first
}

test "undoing a move that was made twice shows the first one's report" {
  tab = open_tab("/")
  pick(tab, "node-01")
  move_to(tab, "Rack 4")
  first = report(tab)
  expect tab.is_visible("4 copies must move") and tab.count(css("#moved td")) == 4 * 3
  move_to(tab, "Rack 1")
  move_to(tab, "Rack 4")
  expect_after_two_undos(tab, first)
}

test "undoing a size that was entered twice shows the first one's report" {
  tab = open_tab("/")
  pick(tab, "Rack 4")
  for terabytes in ["8", "16", "8"] { set_size(tab, terabytes) }
  expect_after_two_undos(tab, [
    "Rack 4: 8 TB per drive",
    "No copies need to move",
    "Usable space: 68 TB → 88 TB",
  ])
}

// There are only two racks and two sizes to go between, so the same layouts keep coming back.
test "an undo or a redo shows the report that the plan had when it was first made" {
  set_time_limit(120s)
  tab = open_tab("/")
  pick(tab, "node-01")
  var chance = random.new(each(1, 2)), history = [report(tab)].list(), at: Size = 0
  for _ in 0..50 {
    match chance.below(12) {
      0..=3 if at > 0 => {
        tab.click("Undo")
        at -= 1
      }
      0..=5 if at + 1 < history.size => {
        tab.click("Redo")
        at += 1
      }
      else => {
        make_a_change(tab, chance.below(8))
        at += 1
        history.truncate(at)
        history.push(report(tab))
      }
    }

    expect report(tab) == history[at]
  }
}

// Part 2 is Rack 1.
fn make_a_change(tab: BrowserTab, kind: Int) {
  match kind {
    0..=2 => move_to(tab, if tab.value("In rack") == "2" { "Rack 4" } else { "Rack 1" })
    3..=5 => set_size(tab, if tab.value("TB per drive") == "2" { "16" } else { "2" })
    6 => tab.click(css("#inspector .power"))
    else => {
      tab.type("Items", if tab.value("Items") == "48" { "47" } else { "48" })
      tab.press("enter")
      expect report(tab) == []
    }
  }
}

test "a plan from a file or another tab gets no report for looking like a change's outcome" {
  tab = open_tab("/")
  pick(tab, "node-01")
  move_to(tab, "Rack 4")
  moved = tab.stored(:local, "plan") else panic("the move was saved")
  is_file = each(false, true)
  if is_file {
    tab.click("Power to Oslo")
    tab.add_file("moved.json", "application/json", moved.bytes)
    tab.type(css("input[type=file]"), "moved.json")
    tab.click("Replace it")
  } else {
    other = open_tab("/")
    other.click("Power to Oslo")
    expect tab.is_visible("4 copies must move")
    other.click("2 copies")
    tab.store(:local, "plan", moved)
  }

  expect tab.texts(css("#usable")) == ["100 TB"] and report(tab) == []
}
