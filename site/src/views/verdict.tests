import test_tabs { css, open_tab }
import ../cluster { Level }
import ../drives { drives_of }
import ../examples { Example }
import ../helpers { enter, store_plan }
import ../outage
import ../placing
import ../plan { Plan }
import ../policy { Policy }

with test_tabs

const amount = "Store up to 24 TB to leave room to rebuild after any one rack fails."

// Rack 4's drives of 2 TB can't hold an item of 4 TB, so without Rack 1 there's room for only four.
test "what's safe to store is given in whole items too" {
  set_time_limit(120s)
  tab = open_tab("/")
  expect tab.texts(css("#headroom")) == ["{amount} That's room for 24 whole items of 1 TB."]
  tab.type("Size of each", "4 TB")
  expect tab.texts(css("#headroom")) == ["{amount} That's room for 4 whole items of 4 TB."]

  enter(tab, "Items", "4")
  for rack in 1..=4 {
    tab.click("Power to Rack {rack}")
    expect tab.is_visible("Nothing is lost") and not tab.is_visible("No room to recover fully")
    tab.click("Switch all on")
  }

  enter(tab, "Items", "5")
  tab.click("Power to Rack 1")
  expect tab.is_visible("No room to recover fully")
}

fn always_recovers(tried: Plan, item_count: Int) -> Bool {
  placed = placing.place(drives_of(tried.equipment), Policy { ..tried.policy, item_count })
  zones = tried.equipment.at_level(tried.policy.level)
  placed.unplaced().is_empty() and zones.all(zone => outage.assess(placed, [zone.id]).no_room == 0)
}

test "at any level and size, the count that's shown is the most items that always recover" {
  set_time_limit(120s)
  tab = open_tab("/")
  for level in [Level.rack, :machine, :drive] {
    for (item_gb, size) in [
      (1500, "1.5 TB"), (5000, "5 TB"), (16_000, "16 TB"), (20_000, "20 TB"),
    ] {
      tried = Plan { ..Example.lopsided.plan(), policy: Policy { copies: 2, level, item_gb } }
      store_plan(tab, tried)
      (_, some(rest)) = tab.texts(css("#headroom"))[0].cut_text("That's room for ") else {
        panic("the page gives no count")
      }

      count = rest.cut(' ').0.to_int() else panic("the count isn't a number")
      expect rest == "{count.with_noun("whole item", "whole items")} of {size}."
      expect always_recovers(tried, count) and not always_recovers(tried, count + 1)
    }
  }
}
