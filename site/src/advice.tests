import test_tabs { css, open_tab }
import ./drives { drives_of }
import ./policy { Cap }
import ./small { Case }

fn expect_gain_as_promised(case: Case) {
  var equipment = case.equipment()
  advice = best_move(drives_of(equipment), case.wanted()) else return
  before = measure(drives_of(equipment), case.wanted()).usable
  expect equipment.move(advice.machine, advice.rack) and advice.gain > 0
  expect measure(drives_of(equipment), case.wanted()).usable == before + advice.gain
}

test "taking the advice gains what it promised" (case: Case) { expect_gain_as_promised(case) }

test "taking the advice gains what it promised under a cap that binds" (seed: u32) {
  cap = Cap { level: :site, copies: each(1, 2) }
  expect_gain_as_promised(Case { ..small.crowded(seed), level: :rack, copies: 3, cap })
}

test "two suggested moves free all of the first example" with test_tabs {
  tab = open_tab("/")
  tab.click("Move node-01 to Rack 4: +32 TB")
  tab.click("Move node-02 to Rack 2: +20 TB")
  expect tab.is_visible("Nothing is stranded: no rack outweighs the rest.")
  expect tab.count(css(".suggestion")) == 0
}
