// What a click does when the page changes under the pointer.
import test_tabs { BrowserTab, becomes_true, css, open_blank_tab, open_tab }
import ./example_ids { bergen, node_05, node_05_drive_1, oslo, rack_1, rack_2, rack_4 }
import ./examples { Example }
import ./helpers { button_of, on_floor, pick, rack_sizes, store_plan, switch_of }

with test_tabs

// Picks a part, and types a size for its drives without entering it.
fn open_typing(name: Str, terabytes: Str) -> BrowserTab {
  tab = open_tab("/")
  tab.resize(1400, 900)
  pick(tab, name)
  tab.type("TB per drive", terabytes)
  tab
}

// Unlike `click`, this leaves the pointer where it is if the target moves.
fn press(tab: BrowserTab, target: Str) {
  box = tab.bounding_box(target)
  tab.point_at(target, box.width / 2.0, box.height / 2.0)
  press_again(tab)
}

fn press_again(tab: BrowserTab) {
  tab.pointer_down()
  tab.pointer_up()
}

test "a power button or a name that's pressed after a typed size gets its click" {
  tab = open_typing("Rack 1", "4")
  if each(false, true) {
    press(tab, "Power to Rack 2")
    expect tab.is_visible("Off: Rack 2")
  } else {
    press(tab, css(".floor .name", text: "Rack 2"))
    expect tab.value("Name") == "Rack 2"
  }

  expect rack_sizes(tab) == ["64 TB", "48 TB", "64 TB", "24 TB"]
}

// A new machine has four drives of 8 TB.
test "Add machine and Duplicate get their click when they're pressed after a typed size" {
  tab = open_typing("Rack 1", "4")
  if each(false, true) {
    press(tab, "Add machine")
    expect tab.count(on_floor(rack_1, ".is-machine")) == 5 and rack_sizes(tab)[0] == "96 TB"
  } else {
    press(tab, "Duplicate")
    expect rack_sizes(tab) == ["64 TB", "48 TB", "64 TB", "64 TB", "24 TB"]
  }
}

test "the suggestion makes the move that it named when it was pressed" {
  tab = open_typing("Rack 4", "8")
  press(tab, "Move node-01 to Rack 4: +32 TB")
  expect rack_sizes(tab) == ["160 TB", "48 TB", "64 TB", "128 TB"]
  expect tab.texts(css("#usable")) == ["112 TB"]
}

// One control of each kind, with the part of it that's pressed.
fn controls() -> List<Text> {
  [
    switch_of(rack_2),
    button_of(node_05),
    on_floor(node_05_drive_1, ".paint-stored"),
    css(".outline .name", text: "node-12"),
    css("#inspector .power"),
    css("#inspector .remove"),
    css("[data-level=machine] small"),
    "Add site",
    "Fill to the limit",
    css(".map label:nth-child(30) input"),
  ]
}

// Each is typed with Rack 1 picked. They move the floor up or down, and the panels beside it too.
const entries: List<(Str, Str)> = [
  ("TB per drive", "4"),
  ("TB per drive", "big"),
  ("Name", "The big new rack by the door, which we bought last spring"),
  ("Items", "130"),
]

fn start_typing(tab: BrowserTab, field: Str, text: Str) {
  store_plan(tab, Example.lopsided.plan())
  if tab.is_visible("Stop tracing") { tab.click("Stop tracing") }
  tab.click(button_of(rack_1))
  tab.type(field, text)
}

fn outcome(tab: BrowserTab) -> (Text?, List<Text>) {
  (
    tab.stored(:local, "plan"),
    tab.texts(css("#inspector header, .outline .name, .trace, #last-move")),
  )
}

test "after any typing, a click or a tap does just what it would after Enter" {
  set_time_limit(120s)
  tab = open_blank_tab()
  tab.add_touch_screen()
  tab.resize(1400, 900)
  tab.visit("/")

  (field, text) = entries[each(0..entries.size)]
  for control in controls() {
    start_typing(tab, field, text)
    tab.press("enter")
    tab.click(control)
    expected = outcome(tab)

    for is_finger in [false, true] {
      start_typing(tab, field, text)
      if is_finger { tab.tap(control) } else { press(tab, control) }
      expect (control, is_finger, outcome(tab)) == (control, is_finger, expected)
    }
  }
}

test "sliding off a control after a typed size still cancels the click" {
  tab = open_typing("Rack 1", "4")
  tab.point_at("Duplicate", 5, 5)
  tab.pointer_down()
  tab.point_at(css("h1"), 5, 5)
  tab.pointer_up()
  expect rack_sizes(tab) == ["64 TB", "48 TB", "64 TB", "24 TB"]
}

test "a drag after a typed size carries the machine that was pressed, and clicks nothing" {
  tab = open_typing("Rack 1", "4")
  tab.point_at("Power to node-05", 12, 12)
  tab.pointer_down()
  tab.point_at(on_floor(rack_4), 30, 10)
  tab.point_at(on_floor(rack_4), 40, 12)
  tab.pointer_up()
  expect rack_sizes(tab) == ["64 TB", "32 TB", "64 TB", "40 TB"]
  expect tab.is_visible("node-05 → Rack 4") and tab.count(css(".floor .off")) == 0
}

test "a button that was disabled when it was pressed does nothing, though a typed size enables it" {
  tab = open_typing("Rack 1", "4")
  tab.point_at(css(".page > header .row"), 15, 15)  // That's on Undo.
  press_again(tab)
  expect rack_sizes(tab)[0] == "64 TB" and tab.is_enabled("Undo")
}

test "a row of the outline is picked by its mark, though a typed size takes that away" {
  tab = open_typing("Oslo", "4")
  press(tab, css(".outline .swatch"))
  expect tab.value("Name") == "Rack 1" and tab.count(css(".outline .swatch")) == 0
}

test "a second press on a power button switches the same part back on" {
  set_time_limit(120s)
  tab = open_tab("/")
  (width, height) = each((1400, 900), (1366, 650), (1024, 700))
  tab.resize(width, height)
  for name in ["Oslo", "Rack 2"] {
    press(tab, "Power to {name}")
    press_again(tab)
    expect tab.count(css(".floor .off")) == 0
    press_again(tab)
    expect tab.is_visible("Off: {name}")
    tab.click("Switch all on")
  }
}

// The page's scrolling is to the pixel, and its layout isn't.
fn expect_to_stay_put(tab: BrowserTab, switch: Str) {
  tab.hover(switch)
  before = tab.bounding_box(switch)
  for _ in 0..3 {
    was_on = tab.attribute(switch, "aria-checked")
    press_again(tab)
    now = tab.bounding_box(switch)
    expect tab.attribute(switch, "aria-checked") != was_on
    expect (now.x - before.x).abs() <= 1.0 and (now.y - before.y).abs() <= 1.0
  }
}

// A drill takes away the suggestion, widens the floor's legend and lengthens the page. In a narrow
// window the inspector floats, and it grows upward.
test "a power button stays where it is, whatever else its press changes" {
  set_time_limit(120s)
  tab = open_tab("/")
  (width, height) = each((1400, 900), (1366, 650), (1024, 700), (830, 900))
  tab.resize(width, height)
  for part in [oslo, bergen, rack_1, node_05] { expect_to_stay_put(tab, switch_of(part)) }

  // Switching on takes away the list of lost items, at the foot of the page.
  tab.scroll_by(css("#lost h2"), 0, 2000)
  expect_to_stay_put(tab, switch_of(bergen))
  tab.click("Switch all on")

  // The press enters a size too, or adds a line to a move's preview.
  tab.click(button_of(rack_1))
  for switch in [switch_of(rack_1), css("#inspector .power")] {
    for terabytes in ["4", "16"] {
      tab.type("TB per drive", terabytes)
      expect_to_stay_put(tab, switch)
    }
  }

  tab.type("In site", "Bergen")
  expect_to_stay_put(tab, css("#inspector .power"))
}

test "on a phone, the verdict doesn't cover the power button that was pressed" {
  tab = open_tab("/")
  tab.resize(390, 900)
  tab.hover("Power to Rack 2")
  expect tab.bounding_box("Power to Rack 2").y > 750.0
  expect_to_stay_put(tab, "Power to Rack 2")

  tab.scroll_by(css(".floor h2"), 0, 50)
  expect becomes_true(1s, () => tab.bounding_box(css(".under-way")).y > 600.0)
}
