import test_tabs { css, open_tab }

with test_tabs

test "the first screen shows what a lopsided rack strands, and what would mend it" {
  tab = open_tab("/")
  expect tab.texts(css("#usable, #raw")) == ["68 TB", "usable, of 360 TB raw"]
  expect tab.texts(css("#shares li")) == ["68 TB usable", "136 TB extra copies", "156 TB stranded"]
  expect tab.has_text(css("#reason"), "Rack 1 outweighs the rest")
  expect tab.has_text(css("#reason"), "Another 312 TB in")
  expect tab.has_text(css("#reason"), "if none grows past 224 TB.")
  expect tab.has_text(css("#headroom"), "up to 24 TB")
  expect tab.texts(css(".levels small")) == ["0 TB", "68 TB", "120 TB", "120 TB"]
}

test "the chart's columns are drawn to scale" {
  tab = open_tab("/")
  expect tab.count(css(".zone")) == 4
  expect tab.attribute(css(".zone:nth-child(1)"), "aria-label") == "Rack 1: 224 TB, 156 TB stranded"
  expect tab.attribute(css(".zone:nth-child(1) .paint-stranded"), "style") == "height: 69.6%;"
  expect tab.attribute(css(".zone:nth-child(4) .of-use"), "style") == "height: 10.7%;"
  expect tab.attribute(css(".waterline"), "style") == "bottom: 30.4%;"
}

test "the level and the number of copies change the answer" {
  tab = open_tab("/")
  tab.click(css("[data-level=site]"))
  expect tab.texts(css("#usable")) == ["0 TB"]
  expect tab.is_visible("3 copies need 3 sites with drives, and you have 2.")

  tab.click("2 copies")
  expect tab.texts(css("#shares li")) == ["88 TB usable", "88 TB extra copies", "184 TB stranded"]
  expect tab.is_visible("There's no spare site to rebuild in if one fails.")

  tab.click("1 copy")
  expect tab.texts(css("#usable")) == ["360 TB"]
  expect tab.is_visible("With one copy, nothing that fails can be rebuilt.")
}
