import test_tabs { css, open_tab }

with test_tabs

const amount = "Store up to 24 TB to leave room to rebuild after any one rack fails."

// Rack 4's drives of 2 TB can't hold an item of 4 TB, so without Rack 1 there's room for only four.
test "what's safe to store is given in whole items too" {
  set_time_limit(120s)
  tab = open_tab("/")
  expect tab.texts(css("#headroom")) == ["{amount} That's room for 24 whole items of 1 TB."]
  tab.type("Size of each", "4 TB")
  expect tab.texts(css("#headroom")) == ["{amount} That's room for 4 whole items of 4 TB."]

  tab.type("Items", "4")
  tab.press("enter")
  for rack in 1..=4 {
    tab.click("Power to Rack {rack}")
    expect tab.is_visible("Nothing is lost") and not tab.is_visible("No room to recover fully")
    tab.click("Switch all on")
  }

  tab.type("Items", "5")
  tab.press("enter")
  tab.click("Power to Rack 1")
  expect tab.is_visible("No room to recover fully")
}
