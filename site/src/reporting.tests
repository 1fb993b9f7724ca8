// Which change the report describes, as the plan is changed, undone and redone.
import test_tabs { BrowserTab, css, open_tab }

with test_tabs

fn pick(tab: BrowserTab, name: Str) { tab.click(css(".floor .name", text: name)) }

fn move_to(tab: BrowserTab, rack: Str) {
  tab.type("In rack", rack)
  tab.click("Move")
}

fn set_size(tab: BrowserTab, terabytes: Str) {
  tab.type("TB per drive", terabytes)
  tab.press("enter")
}

// The report's lines, and then its list of copies.
fn report(tab: BrowserTab) -> List<Text> { tab.texts(css("#last-move p, #moved td")) }

fn expect_after_two_undos(tab: BrowserTab, first: [Text]) {
  for button in ["Undo", "Undo"] { tab.click(button) }
  expect report(tab) == first
  tab.click("Undo")
  expect report(tab) == []
  tab.click("Redo")
  expect report(tab) == first
}

test "undoing a move that was made twice shows the first one's report" {
  tab = open_tab("/")
  pick(tab, "node-01")
  move_to(tab, "Rack 4")
  first = report(tab)
  expect tab.is_visible("4 copies must move") and tab.count(css("#moved td")) == 4 * 3
  move_to(tab, "Rack 1")
  move_to(tab, "Rack 4")
  expect_after_two_undos(tab, first)
}

test "undoing a size that was entered twice shows the first one's report" {
  tab = open_tab("/")
  pick(tab, "Rack 4")
  for terabytes in ["8", "16", "8"] { set_size(tab, terabytes) }
  expect_after_two_undos(tab, [
    "Rack 4: 8 TB per drive",
    "No copies need to move",
    "Usable space: 68 TB → 88 TB",
  ])
}
