import test_tabs { css, open_tab }
import ../example_ids { bergen, node_05_drive_1, node_11, node_11_drive_1, rack_4 }
import ../helpers { button_of, enter, pick, rack_sizes }

with test_tabs

expect read_size(" 7.68 ") == 7680 and read_size("1000") == 1_000_000

test "every size that can be typed is shown in a way that reads back" {
  for gb in 10..=1_000_000 by 10 { expect read_size(write_size(gb)) == gb }
}

test "a drive that's picked on the floor can be resized" {
  tab = open_tab("/")
  tab.click(button_of(node_05_drive_1))
  expect tab.value("Size in TB") == "4"
  enter(tab, "Size in TB", "7.68")
  expect tab.texts(css("#usable, #raw")) == ["69.84 TB", "usable, of 363.68 TB raw"]
}

test "a size that makes no sense is refused, with a reason" {
  tab = open_tab("/")
  tab.click(button_of(node_05_drive_1))
  for typed in ["", "0", "-4", "big", "1000.01", "1.234"] {
    enter(tab, "Size in TB", typed)
    expect tab.is_visible("Use 0.01 to 1000, with up to 2 decimals.")
    expect tab.texts(css("#usable")) == ["68 TB"]
  }
}

test "what's typed goes to its own part when another is picked" {
  tab = open_tab("/")
  tab.click(css(".outline .name", text: "Rack 4"))
  expect tab.value("TB per drive") == ""
  tab.type("TB per drive", "10")
  tab.click(css(".outline .name", text: "Rack 1"))
  expect rack_sizes(tab) == ["224 TB", "48 TB", "64 TB", "80 TB"]
  expect tab.texts(css(".outline small"))[..3] == ["272 TB", "224 TB", "64 TB"]
  expect tab.is_visible("holds 48 copies")
}

test "a part can be renamed, but not to nothing" {
  tab = open_tab("/")
  pick(tab, "Rack 1")
  enter(tab, "Name", " Big one ")
  enter(tab, "Name", "  ")
  expect tab.value("Name") == "Big one" and tab.has_text(css("#reason"), "Big one outweighs")
}

test "a third site is built from the top down" {
  tab = open_tab("/")
  for button in ["Add site", "Add rack", "Add machine", "Add drive", "Duplicate"] {
    tab.click(button)
  }

  expect tab.value("Name") == "node-14"
  expect tab.texts(css("[data-level=site] small")) == ["80 TB"]
}

test "removing a rack that's off ends its outage" {
  tab = open_tab("/")
  pick(tab, "Rack 4")
  tab.click(css("#inspector .power"))
  expect tab.is_visible("Off: Rack 4")
  tab.click("Remove")
  expect tab.count(css("#verdict b, #inspector")) == 0
  expect tab.texts(css("#usable")) == ["48 TB"]
}

test "the largest size is shown as it has to be typed" {
  tab = open_tab("/")
  tab.click(button_of(node_05_drive_1))
  enter(tab, "Size in TB", "1000")
  expect tab.value("Size in TB") == "1000"
}

test "the keyboard can find out how much of a rack is stranded" {
  tab = open_tab("/")
  tab.press_in(css(".floor .name", text: "Rack 1"), "enter")
  expect tab.has_text(css("#inspector"), "156 TB of its 224 TB is stranded.")
}

// At 900 TB, the drive's zone outweighs the rest at every level.
test "at each level, picking a zone shows the stranded space that its tooltip gives" {
  set_time_limit(120s)
  (level, part) =
    each(("site", bergen), ("rack", rack_4), ("machine", node_11), ("drive", node_11_drive_1))
  tab = open_tab("/")
  tab.click(button_of(node_11_drive_1))
  enter(tab, "Size in TB", "900")
  tab.click("2 copies")
  tab.click(css("[data-level={level}]"))
  tab.click(button_of(part))

  tip = tab.attribute(css(".outline [aria-selected=true] .swatch"), "data-tip") else ""
  amount = tip.strip_suffix(" stranded") else panic("this zone has stranded space")
  expect tab.has_text(css("#inspector"), "{amount} of its")
}
