import test_tabs { css, open_blank_tab, open_tab, wait }

with test_tabs

test "the page fits a phone, where a finger can carry a machine" {
  tab = open_blank_tab()
  tab.add_touch_screen()
  tab.resize(390, 1400)
  tab.visit("/")
  tab.finger_down(css("#part-24"), 40, 10)
  wait(1s)
  tab.finger_move(css("#part-2"), 40, 10)
  tab.finger_up()
  expect tab.texts(css("#last-move b")) == ["10 copies must move"]

  wait(1s)
  tab.tap(css("#part-25"))
  expect not tab.overflows_horizontally(css("html"))
  tab.tap("Close")
  expect tab.count(css("#inspector")) == 0
}

test "random use doesn't break the page" {
  set_time_limit(120s)
  open_tab("/").run_random_steps(80)
}
