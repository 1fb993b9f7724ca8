import test_tabs { css, open_blank_tab, open_tab, wait }
import ./building
import ./example_ids { node_05, node_05_drive_1, oslo, rack_1 }
import ./examples { Example }
import ./helpers { button_of, on_floor, open_plan, switch_of }
import ./policy { Policy }

with test_tabs

test "the page fits a phone, where a finger can carry a machine" {
  tab = open_blank_tab()
  tab.add_touch_screen()
  tab.resize(390, 1400)
  tab.visit("/")
  tab.finger_down(on_floor(node_05), 40, 10)
  wait(1s)
  tab.finger_move(on_floor(rack_1), 40, 10)
  tab.finger_up()
  expect tab.texts(css("#last-move b")) == ["10 copies must move"]

  wait(1s)
  tab.tap(on_floor(node_05_drive_1))
  expect not tab.overflows_horizontally(css("html"))
  tab.tap("Close")
  expect tab.count(css("#inspector")) == 0
}

test "random use doesn't break the page" {
  set_time_limit(120s)
  open_tab("/").run_random_steps(80)
}

// Oslo has 38 parts and 272 TB, and Bergen has 28 parts and 88 TB.
test "the largest plan works, and an addition that doesn't fit is refused whole" {
  set_time_limit(120s)
  var largest = Example.lopsided.plan()
  site = largest.equipment.get(oslo) else panic("the example has Oslo")
  for _ in 0..37 { _ = building.duplicate(edit largest.equipment, site, none) }
  largest.policy = Policy { copies: 5, item_count: 2000 }

  tab = open_plan(largest)
  expect tab.texts(css("#usable, #raw")) == ["2,084.8 TB", "usable, of 10,424 TB raw"]
  expect tab.texts(css("#healths li")) == ["2,000 whole"]

  tab.click(switch_of(rack_1))
  expect tab.texts(css("#verdict b")) == ["Nothing is lost", "There's room to recover"]

  tab.click(button_of(oslo))
  tab.click(css("#inspector button", text: "Duplicate"))
  expect tab.has_text(css(".toast"), "An outline can have at most 1,500 parts.")
  expect tab.count(css(".is-site")) == 39
}
