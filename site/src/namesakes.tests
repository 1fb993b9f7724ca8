// Parts that share a name, wherever the page names one away from its place.
import test_tabs { BrowserTab, css, open_tab }

with test_tabs

fn rename(tab: BrowserTab, part: Int, name: Str) {
  tab.click(css("#part-{part} > .plate .name"))
  tab.type("Name", name)
  tab.press("enter")
}

fn choices(tab: BrowserTab, part: Int) -> List<Text> {
  tab.click(css("#part-{part}.bay, #part-{part} > .plate .name"))
  tab.texts(css("#parent option"))
}

// Racks 3 and 4 are parts 40 and 56, and part 3 is node-01.
test "racks that share a name are told apart by their sites, and then by a number" {
  tab = open_tab("/")
  rename(tab, 40, "Rack 1")
  expect choices(tab, 3) == ["Oslo / Rack 1", "Rack 2", "Bergen / Rack 1", "Rack 4"]
  rename(tab, 56, "Rack 1")
  expect choices(tab, 3) == ["Oslo / Rack 1", "Rack 2", "Bergen / Rack 1", "Bergen / Rack 1 (2)"]
  expect tab.texts(css(".suggestion")) == ["Move node-01 to Bergen / Rack 1 (2): +32 TB"]
  expect tab.texts(css(".is-rack > .plate .name")) == ["Rack 1", "Rack 2", "Rack 1", "Rack 1"]
}

// Parts 4 and 25 are the first drives of node-01 and node-05.
test "a drive that's moved in beside its namesake gets a number" {
  tab = open_tab("/")
  tab.click(css("#part-4"))
  tab.type("In machine", "node-05")
  tab.click("Move")
  tab.click(css("#inspector .power"))
  tab.click(css("#part-25"))
  tab.click(css("#inspector .power"))
  expect tab.is_visible("Off: node-05 / Drive 1, node-05 / Drive 1 (2)")
}
