import test_tabs { css, open_tab, wait }
import ../helpers { enter }

with test_tabs

test "the copies beyond the limit are counted and listed" {
  tab = open_tab("/")
  enter(tab, "Items", "70")
  expect tab.texts(css("#fit b")) == ["4 copies can't be placed"]
  expect tab.texts(css("#healths li")) == ["68 whole", "2 short of copies"]
  expect tab.texts(css("#unplaced td"))
    == ["69", "2", "No other rack has room", "70", "2", "No other rack has room"]

  tab.click("Fill to the limit")
  expect tab.value("Items") == "68" and tab.count(css("#unplaced")) == 0
}

// Without node-12's drives of 2 TB, the racks hold 56, 12, 16 and 4 items.
test "an item isn't split over drives" {
  tab = open_tab("/")
  tab.type("Size of each", "4 TB")
  expect tab.has_text(css("#fit"), "There's room for 16 items.")
  expect tab.texts(css("#healths li")) == ["16 whole", "32 short of copies"]

  tab.click("Power to Rack 1")
  expect tab.has_text(css("#verdict"), "That's 128 TB with no copy left.")
}

test "the list of unplaced copies says when there are too few zones" {
  tab = open_tab("/")
  tab.click(css("[data-level=site]"))
  expect tab.texts(css("#fit b")) == ["48 copies can't be placed"]
  expect tab.texts(css("#unplaced td"))[..3] == ["1", "1", "Every site has a copy already"]
}

test "a count of items that makes no sense changes nothing" {
  tab = open_tab("/")
  enter(tab, "Items", each("", "-1", "2001", "lots"))
  expect tab.texts(css("#healths li")) == ["48 whole"]
}

const count_rule = "Enter a whole number from 0 to 2,000."

test "a count of items that's refused says what's allowed" {
  tab = open_tab("/")
  for typed in ["3000", "ten"] {
    enter(tab, "Items", typed)
    expect tab.is_visible(count_rule) and tab.texts(css("#healths li")) == ["48 whole"]
    wait(10s)
    expect not tab.is_visible(count_rule)
  }
}

// Each row is what's typed, and the count that it stands for, if any.
const entries: List<(Str, Int?)> = [
  ("2001", none),
  ("2001", none),
  ("2,000", 2000),
  ("-1", none),
  ("0", 0),
  ("", none),
  (" 12 ", 12),
  ("1.5", none),
  ("1,5", none),
  ("12", 12),
  ("99999999999999999999", none),
  ("١٣", 13),
]

test "every count of items that's entered is either taken or answered with the rule" {
  set_time_limit(120s)
  tab = open_tab("/")
  key = each("enter", "tab")
  var count = 48
  for (typed, meant) in entries {
    tab.type("Items", typed)
    tab.press(key)
    count = meant else count
    expect tab.is_visible(count_rule) == (meant is none)
    expect tab.count(css(".toast")) == Int(meant is none) and tab.count(css("#notices")) == 0
    expect tab.count(css(".map input")) == count and tab.value("Items") == "{count}"
    wait(10s)
  }

  tab.type("Items", "many")
  tab.press(key)
  tab.click("Fill to the limit")
  expect tab.value("Items") == "68"
  tab.click("Undo")
  expect tab.value("Items") == "13"
}

test "a refused count doesn't move the square that's being clicked" {
  tab = open_tab("/")
  tab.type("Items", "-1")
  tab.click("Item 4, whole")
  expect tab.is_visible(count_rule) and tab.is_checked("Item 4, whole")
}

test "an item that's not stored isn't called lost" {
  tab = open_tab("/")
  enter(tab, "Items", "230")
  tab.click("Power to Rack 1")
  expect tab.texts(css("#healths li")) == ["68 short of copies", "156 lost", "6 not stored"]
  expect tab.texts(css("#lost td"))[0] == "69"
}

test "an item is lost when the last of its traced drives goes, and not before" {
  tab = open_tab("/")
  tab.click("Item 1, whole")
  paths = tab.texts(css(".trace p")).map(path => path.split_text(" / ").list().map(it => Text(it)))
  expect paths.size == 3 and tab.count(css(".bay.traced")) == 3

  for path in paths {
    expect tab.count(css("#lost")) == 0
    tab.click("Power to {path[2]}")
  }

  expect tab.count(css(".bay.traced.down")) == 3 and tab.is_checked("Item 1, lost")
  drives = paths.map(path => "{path[2]} / {path[3]}").join(", ")
  expect tab.texts(css("#lost td"))[..2] == ["1", drives]
}

test "tracing ends when its item goes" {
  tab = open_tab("/")
  tab.click("Item 48, whole")
  enter(tab, "Items", "47")
  expect tab.count(css(".trace, .traced")) == 0
}
