import test_tabs { css, open_blank_tab, open_tab, wait }
import ./building
import ./examples { Example }
import ./helpers { open_plan }
import ./policy { Policy }

with test_tabs

test "the page fits a phone, where a finger can carry a machine" {
  tab = open_blank_tab()
  tab.add_touch_screen()
  tab.resize(390, 1400)
  tab.visit("/")
  tab.finger_down(css("#part-24"), 40, 10)
  wait(1s)
  tab.finger_move(css("#part-2"), 40, 10)
  tab.finger_up()
  expect tab.texts(css("#last-move b")) == ["10 copies must move"]

  wait(1s)
  tab.tap(css("#part-25"))
  expect not tab.overflows_horizontally(css("html"))
  tab.tap("Close")
  expect tab.count(css("#inspector")) == 0
}

test "random use doesn't break the page" {
  set_time_limit(120s)
  open_tab("/").run_random_steps(80)
}

// Oslo has 38 parts and 272 TB, and Bergen has 28 parts and 88 TB.
test "the largest plan works, and an addition that doesn't fit is refused whole" {
  set_time_limit(120s)
  var largest = Example.lopsided.plan()
  oslo = copy largest.equipment.parts[0]
  for _ in 0..37 { _ = building.duplicate(edit largest.equipment, oslo, none) }
  largest.policy = Policy { copies: 5, item_count: 2000 }

  tab = open_plan(largest)
  expect tab.texts(css("#usable, #raw")) == ["2,084.8 TB", "usable, of 10,424 TB raw"]
  expect tab.texts(css("#healths li")) == ["2,000 whole"]

  tab.click(css("#part-2 > .plate .power"))
  expect tab.texts(css("#verdict b")) == ["Nothing is lost", "There's room to recover"]

  tab.click(css("#part-1 > .plate .name"))
  tab.click(css("#inspector button", text: "Duplicate"))
  expect tab.has_text(css(".toast"), "An outline can have at most 1,500 parts.")
  expect tab.count(css(".is-site")) == 39
}
