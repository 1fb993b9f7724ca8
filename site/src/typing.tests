// The keys for Undo and Redo in a text field. Only a real browser has an undo of its own there.
import random
import test_tabs { BrowserTab, css, open_tab }
import ./example_ids { rack_1 }
import ./helpers { button_of, enter, pick }

with test_tabs

fn open_at(name: Str) -> BrowserTab {
  tab = open_tab("/")
  tab.resize(1400, 900)
  _ = tab.bounding_box(css(".floor"))  // Measuring moves the test to Chromium.
  pick(tab, name)
  tab
}

test "Ctrl+Z in a field undoes the size, the count or the name that was entered" {
  tab = open_at("node-01")
  enter(tab, "TB per drive", "2")
  expect tab.is_visible("holds 8 copies")
  tab.press("ctrl+z")
  expect tab.value("TB per drive") == "16" and tab.is_visible("holds 14 copies")

  pick(tab, "node-02")
  expect tab.is_disabled("Undo")
  tab.click("Redo")
  pick(tab, "node-01")
  expect tab.value("TB per drive") == "2" and tab.is_visible("holds 8 copies")

  enter(tab, "Items", "60")
  tab.press("ctrl+z")
  tab.press("tab")
  expect tab.value("Items") == "48" and tab.texts(css("#healths li")) == ["48 whole"]
  expect tab.is_visible("holds 8 copies")

  pick(tab, "Rack 1")
  enter(tab, "Name", "Mine")
  tab.press("ctrl+z")
  expect tab.value("Name") == "Rack 1" and tab.texts(button_of(rack_1)) == ["Rack 1"]
}

test "an undone size leaves a branch's sizes mixed, and isn't refused as blank" {
  tab = open_at("Rack 4")
  enter(tab, "TB per drive", "8")
  tab.press("ctrl+z")
  tab.press("tab")
  expect tab.value("TB per drive") == "" and tab.texts(css("#usable")) == ["68 TB"]
  expect tab.count(css("#inspector .danger")) == 0 and tab.is_enabled("Redo")
}

// Each field of node-01's page, with what it starts at and some other values for it.
const fields: List<(Str, List<Str>)> = [
  ("Name", ["node-01", "a", "Mine"]),
  ("TB per drive", ["16", "2", "7.68"]),
  ("Items", ["48", "9", "60"]),
]

// Whatever's typed, entered, undone and redone, the plan is the one that the Undo and Redo buttons
// would give, and the field shows its value unless there's typing.
test "the keys for Undo and Redo take back typing, or else walk the history, in every field" {
  set_time_limit(120s)
  tab = open_at("node-01")
  expect tab.count(css("input:not([type])")) == fields.size
  expect tab.count(css("[data-entry] input")) == fields.size

  (field, values) = fields[each(0..fields.size)]
  tab.click("2 copies")
  tab.focus(field)
  var history = [(values[0], tab.stored(:local, "plan"))].list(), at: Size = 0
  var chance = random.new(1), typed: Str? = none, taken_back: Str? = none
  for _ in 0..60 {
    match chance.below(7) {
      0 | 1 => {
        text = values[chance.below(values.size)]
        tab.type(field, text)
        (typed, taken_back) = (text, none)
      }
      2 | 3 => {
        tab.press(if chance.below(2) == 0 { "enter" } else { "tab" })
        tab.focus(field)
        if typed is some(text) and text != history[at].0 {
          at += 1
          history.truncate(at)
          history.push((text, tab.stored(:local, "plan")))
          expect history[at].1 != history[at - 1].1
        }

        (typed, taken_back) = (none, none)
      }
      4 | 5 if typed is not none or at > 0 => {
        tab.press("ctrl+z")
        if typed is none { at -= 1 }
        taken_back = typed.take()
      }
      else => {
        tab.press("ctrl+shift+z")
        if taken_back is not none {
          typed = taken_back.take()
        } else if typed is none and at + 1 < history.size {
          at += 1
        }
      }
    }

    expect tab.value(field) == (typed else history[at].0)
    expect tab.stored(:local, "plan") == history[at].1
  }
}
