import json
import test_tabs { css, open_tab }
import ./example_ids { node_05_drive_1 }
import ./helpers { move_by, on_floor, open_example, open_file, open_wide, pick, saved_plan }

with test_tabs

test "a move and an outage are just the same after a reload" {
  tab = open_tab("/")
  pick(tab, "node-05")
  move_by(tab, "In rack", "Rack 1")
  tab.click("Power to Bergen")
  tab.reload()
  expect tab.texts(css("#usable")) == ["56 TB"] and tab.is_visible("Off: Bergen")
  expect tab.attribute(on_floor(node_05_drive_1), "aria-label") == "Drive 1: 0 copies, 0 TB of 4 TB"
}

test "each change is one step to undo, and a choice that changes nothing is none" {
  tab = open_tab("/")
  tab.click("3 copies")
  expect tab.is_disabled("Undo")

  pick(tab, "node-05")
  move_by(tab, "In rack", "Rack 1")
  tab.click("Remove")
  tab.click("Undo")
  expect tab.texts(css("#last-move b")) == ["10 copies must move"]
  tab.press("ctrl+z")
  expect tab.texts(css("#usable")) == ["68 TB"] and tab.count(css("#last-move")) == 0
  expect tab.is_disabled("Undo")
  tab.click("Redo")
  expect tab.texts(css("#usable")) == ["56 TB"]
}

test "Undo can't erase another tab's work" {
  (first, second) = (open_tab("/"), open_tab("/"))
  first.click("2 copies")
  second.click("1 copy")
  expect first.texts(css("#usable")) == ["360 TB"] and first.is_disabled("Undo")
}

test "each example opens, with its outline unfolded as far as the machines" {
  tab = open_wide()
  for at, usable in ["68 TB", "48 TB", "96 TB", "120 TB", "0 TB"] {
    open_example(tab, Example.all[at])
    expect tab.texts(css("#usable")) == [usable]
    expect tab.texts(css(".outline .name")) == tab.texts(css(".floor .name"))
  }

  expect tab.is_visible("60 copies can't be placed")
    and tab.is_visible("Your racks will stand here.")
}

test "a plan is downloaded and opened, and any other file is refused" {
  tab = open_tab("/")
  tab.click("Download")
  expect json.try_decode<Plan>(tab.downloads()[0].text()) == Example.lopsided.plan()

  open_file(tab, "[1, 2]")
  expect tab.is_visible("That file isn't a plan from this page.")

  open_file(tab, json.encode(Example.even.plan()))
  expect tab.texts(css("#usable")) == ["120 TB"]
}

test "a saved plan that can't be read gives way to the example, with a warning" {
  tab = open_tab("/")
  tab.store(:local, "plan", "nonsense")
  tab.reload()
  expect tab.is_visible("Your saved plan couldn't be read, so this is an example.")
}

test "the warning about a saved plan offers it for download" {
  tab = open_tab("/")
  tab.store(:local, "plan", "not a plan")
  tab.reload()
  expect tab.is_visible("Your saved plan couldn't be read, so this is an example.")
  tab.click("Download the saved plan")
  expect tab.downloads().map(file => file.text()) == ["not a plan"]
}

// Each comes from another tab, so the page has to give the latest, and not what it first found.
test "any unreadable plan is downloaded byte for byte, and stays stored" {
  set_time_limit(120s)
  whole = json.encode(Example.even.plan())
  spoiled: List<Text> = [
    whole.first_bytes(whole.size - 1),
    whole.replace(`"copies":2`, `"copies": 9`),
    "",
    "null",
    " \"Tromsø\" 🗄\r\n\t\n",
    "\u{feff}\u{0}",
  ]

  tab = open_tab("/")
  for at, text in spoiled {
    tab.store(:local, "plan", text)
    tab.click("Download the saved plan")
    expect tab.downloads()[at].text() == text and tab.stored(:local, "plan") == text
  }

  tab.store(:local, "plan", whole)
  tab.click("Download the saved plan")
  expect tab.downloads().last()?.text() == spoiled[spoiled.size - 1]
}

test "the warning about an unreadable plan outlasts edits, until a dismissal or a reload" {
  tab = open_tab("/")
  tab.store(:local, "plan", "not a plan")
  tab.reload()
  for button in ["2 copies", "Add site", "Undo"] { tab.click(button) }
  open_tab("/").click("1 copy")
  expect tab.is_visible("Your saved plan couldn't be read, so this is an example.")
  tab.click("Download the saved plan")
  expect tab.downloads().map(file => file.text()) == ["not a plan"]

  if each(false, true) { tab.click("Dismiss") } else { tab.reload() }
  expect tab.count(css(".unreadable")) == 0
  tab.click("3 copies")
  expect tab.count(css(".unreadable")) == 0
}

test "dismissing the warning about an unreadable plan leaves that plan stored" {
  tab = open_tab("/")
  tab.store(:local, "plan", "not a plan")
  tab.click("Dismiss")
  expect tab.count(css(".unreadable")) == 0 and tab.stored(:local, "plan") == "not a plan"
  tab.reload()
  expect tab.count(css(".unreadable")) == 1
}

test "looking at an example in another tab doesn't erase the plan" {
  first = open_tab("/")
  first.click("Add site")
  second = open_tab("/")
  open_example(second, :even)
  second.close()
  expect first.texts(css(".is-site > .plate .name")) == ["Oslo", "Bergen", "Site 1"]
}

// Each button makes a different kind of change to the first example.
const edits: List<Str> = [
  "Add site",
  "2 copies",
  "Fill to the limit",
  "Power to Rack 4",
  "Move node-01 to Rack 4: +32 TB",
]

test "nothing is opened over a plan that has any change, until its owner agrees" {
  set_time_limit(120s)
  tab = open_tab("/")
  is_file = each(false, true)
  even = json.encode(Example.even.plan())
  for button in edits {
    tab.click(button)
    mine = saved_plan(tab)
    if is_file { open_file(tab, even) } else { open_example(tab, :even) }
    expect saved_plan(tab) == mine
    tab.click("Keep my plan")
    expect saved_plan(tab) == mine

    if is_file { open_file(tab, even) } else { open_example(tab, :even) }
    tab.click("Replace it")
    expect saved_plan(tab) == Example.even.plan()
    tab.click("Undo")
    expect saved_plan(tab) == mine
    tab.click("Undo")
  }
}
