// The keys for Undo and Redo in a text field. Only a real browser has an undo of its own there.
import test_tabs { BrowserTab, css, open_tab }

with test_tabs

fn open_at(name: Str) -> BrowserTab {
  tab = open_tab("/")
  tab.resize(1400, 900)
  _ = tab.bounding_box(css(".floor"))
  tab.click(css(".floor .name", text: name))
  tab
}

fn enter(tab: BrowserTab, field: Str, text: Str) {
  tab.type(field, text)
  tab.press("enter")
}

test "Ctrl+Z in a field undoes the size, the count or the name that was entered" {
  tab = open_at("node-01")
  enter(tab, "TB per drive", "2")
  expect tab.is_visible("holds 8 copies")
  tab.press("ctrl+z")
  expect tab.value("TB per drive") == "16" and tab.is_visible("holds 14 copies")

  tab.click(css(".floor .name", text: "node-02"))
  expect tab.is_disabled("Undo")
  tab.click("Redo")
  tab.click(css(".floor .name", text: "node-01"))
  expect tab.value("TB per drive") == "2" and tab.is_visible("holds 8 copies")

  enter(tab, "Items", "60")
  tab.press("ctrl+z")
  tab.press("tab")
  expect tab.value("Items") == "48" and tab.texts(css("#healths li")) == ["48 whole"]
  expect tab.is_visible("holds 8 copies")

  tab.click(css(".floor .name", text: "Rack 1"))
  enter(tab, "Name", "Mine")
  tab.press("ctrl+z")
  expect tab.value("Name") == "Rack 1" and tab.texts(css("#part-2 > .plate .name")) == ["Rack 1"]
}
