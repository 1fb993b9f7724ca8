// What a click does when the page changes under the pointer.
import test_tabs { BrowserTab, css, open_tab }

with test_tabs

// Picks a part, and types a size for its drives without entering it.
fn open_typing(name: Str, terabytes: Str) -> BrowserTab {
  tab = open_tab("/")
  tab.resize(1400, 900)
  tab.click(css(".floor .name", text: name))
  tab.type("TB per drive", terabytes)
  tab
}

// Unlike `click`, this leaves the pointer where it is if the target moves.
fn press(tab: BrowserTab, target: Str) {
  box = tab.bounding_box(target)
  tab.point_at(target, box.width / 2.0, box.height / 2.0)
  press_again(tab)
}

fn press_again(tab: BrowserTab) {
  tab.pointer_down()
  tab.pointer_up()
}

fn rack_sizes(tab: BrowserTab) -> List<Text> { tab.texts(css(".is-rack > .plate small")) }

test "a power button or a name that's pressed after a typed size gets its click" {
  tab = open_typing("Rack 1", "4")
  if each(false, true) {
    press(tab, "Power to Rack 2")
    expect tab.is_visible("Off: Rack 2")
  } else {
    press(tab, css(".floor .name", text: "Rack 2"))
    expect tab.value("Name") == "Rack 2"
  }

  expect rack_sizes(tab) == ["64 TB", "48 TB", "64 TB", "24 TB"]
}

// A new machine has four drives of 8 TB.
test "so do Add machine and Duplicate" {
  tab = open_typing("Rack 1", "4")
  if each(false, true) {
    press(tab, "Add machine")
    expect tab.count(css("#part-2 .is-machine")) == 5 and rack_sizes(tab)[0] == "96 TB"
  } else {
    press(tab, "Duplicate")
    expect rack_sizes(tab) == ["64 TB", "48 TB", "64 TB", "64 TB", "24 TB"]
  }
}

test "the suggestion makes the move that it named when it was pressed" {
  tab = open_typing("Rack 4", "8")
  press(tab, "Move node-01 to Rack 4: +32 TB")
  expect rack_sizes(tab) == ["160 TB", "48 TB", "64 TB", "128 TB"]
  expect tab.texts(css("#usable")) == ["112 TB"]
}
