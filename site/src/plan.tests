import test_tabs { css, open_tab }
import ./helpers { move_by, open_file }
import ./policy { Cap }
import ./small { Case }

// A file as someone might write it by hand, with two racks that each have a drive.
const two_racks = """
  \{"equipment": \{"parts": [
    \{"id": 1, "parent": null, "level": "site", "name": "Oslo"},
    \{"id": 2, "parent": 1, "level": "rack", "name": "A"},
    \{"id": 3, "parent": 2, "level": "machine", "name": "a1"},
    \{"id": 4, "parent": 3, "level": "drive", "name": "sda", "gb": 4000},
    \{"id": 5, "parent": 1, "level": "rack", "name": "B"},
    \{"id": 7, "parent": 6, "level": "drive", "name": "sdb", "gb": 3000},
    \{"id": 6, "parent": 5, "level": "machine", "name": "b1"}]},
  "policy": \{"copies": 2, "level": "rack", "item_count": 2, "item_gb": 1000},
  "pinned": []}
  """

fn altered(from: Str, to: Str) -> Text {
  expect two_racks.contains(from)
  two_racks.replace(from, to)
}

test "a file that's one slip from a plan isn't read" {
  expect json.try_decode<Plan>(two_racks) is not none

  (from, to) = each(
    (`"id": 7`, `"id": 4`),
    (`"id": 7`, `"id": -1`),
    (`"id": 7`, `"id": 1099511627777`),
    (`"id": 7, `, ""),
    (`"parent": 6`, `"parent": 99`),
    (`"parent": 6`, `"parent": 7`),
    (`"parent": 6`, `"parent": 5`),
    (`"parent": 6`, `"parent": null`),
    (`"parent": null`, `"parent": 2`),
    (`"site"`, `"region"`),
    (`"Oslo"`, `null`),
    (`4000`, `-1`),
    (`4000`, `1000001`),
    (`4000`, `4000.5`),
    (`"copies": 2`, `"copies": 0`),
    (`"copies": 2`, `"copies": 6`),
    (`"item_count": 2`, `"item_count": -1`),
    (`"item_count": 2`, `"item_count": 2001`),
    (`"item_gb": 1000`, `"item_gb": 0`),
    (`"item_gb": 1000`, `"item_gb": 1000001`),
    (`"item_gb"`, `"cap": {"level": "drive", "copies": 1}, "item_gb"`),
    (`"item_gb"`, `"cap": {"level": "region", "copies": 1}, "item_gb"`),
    (`"item_gb"`, `"cap": {"level": "site", "copies": 0}, "item_gb"`),
    (`"item_gb"`, `"cap": {"level": "site", "copies": 5}, "item_gb"`),
    (`"item_gb"`, `"cap": {"level": "site", "copies": 1.5}, "item_gb"`),
    (`"item_gb"`, `"cap": {"level": "site"}, "item_gb"`),
    (`"item_gb"`, `"cap": {"copies": 1}, "item_gb"`),
    (`"item_gb"`, `"cap": 2, "item_gb"`),
    (`"policy"`, `"polity"`),
    (`[]`, `[[-1]]`),
    (`[]`, `[4, 7]`),
    (`[]}`, `[]`),
  )
  expect json.try_decode<Plan>(altered(from, to)) is none
}

test "an older plan has no cap, and a newer one has the cap that it says" {
  expect json.decode<Plan>(two_racks).policy.cap is none
  capped = altered(`"item_gb"`, `"cap": {"level": "machine", "copies": 4}, "item_gb"`)
  expect json.decode<Plan>(capped).policy.cap == Cap { level: :machine, copies: 4 }
}

test "a file may have 1,500 parts, and no more" {
  count = each(1500, 1501)
  sites = List.filled_by(count - 7, n => `{"id": ` + "{n + 8}" + `, "level": "site", "name": "S"},`)
  opened = json.try_decode<Plan>(altered(`"parts": [`, `"parts": [` + sites.join("")))
  expect opened?.equipment.parts.size == if count == 1500 { some(1500) } else { none }
}

test "a file that's nearly a plan leaves the page as it was" with test_tabs {
  tab = open_tab("/")
  open_file(tab, altered(`"parent": 6`, `"parent": 5`))
  expect tab.is_visible("That file isn't a plan from this page.")
  expect tab.texts(css("#usable")) == ["68 TB"] and tab.is_disabled("Undo")
}

// Each row is a change to the file, and then the usable space and the items that the page shows.
const edges: List<(Str, Str, Str, Str)> = [
  (`"id": 7`, `"id": 1099511627776`, "3 TB", "2 whole"),
  (`"id": 7`, `"id": 1099511627775`, "3 TB", "2 whole"),
  (`"id": 7`, `"id": 0`, "3 TB", "2 whole"),
  (`"Oslo"`, `""`, "3 TB", "2 whole"),
  (`"b1"`, `"b1", "gb": 9000`, "3 TB", "2 whole"),
  (`3000`, `0`, "0 TB", "2 short of copies"),
  (`3000`, `1000000`, "4 TB", "2 whole"),
  (`"copies": 2`, `"copies": 5`, "0 TB", "2 short of copies"),
  (`"item_count": 2`, `"item_count": 0`, "3 TB", ""),
  (`2, "item_gb": 1000`, `2000, "item_gb": 1`, "3 TB", "2,000 whole"),
  (`"item_gb": 1000`, `"item_gb": 1000000`, "3 TB", "2 not stored"),
  (`[]`, `[[4, 4, 4, 99, 2], [], [7], [7], [7]]`, "3 TB", "2 whole"),
]

test "a plan at the edge of what's accepted opens, and can be worked on" with test_tabs {
  set_time_limit(5m)
  tab = open_tab("/")
  for row, (from, to, usable, healths) in edges {
    open_file(tab, altered(from, to))
    if row > 0 { tab.click("Replace it") }
    expect tab.texts(css("#usable")) == [usable]
    expect tab.texts(css("#healths li")).join(", ") == healths

    for button in ["Power to A", "Add site", "Add rack", "Add machine", "Duplicate"] {
      tab.click(button)
    }

    move_by(tab, "In rack", "A")
    tab.reload()
    expect (tab.count(css(".bay")), tab.count(css(".bay.down"))) == (10, 5)
  }
}

test "moved copies stay put until drives come or go, or the settings change" {
  moved = json.decode<Plan>(altered(`[]`, `[[7, 4]]`))
  var equipment = moved.equipment
  equipment.rename(2, "West")
  equipment.set_off(2, true)
  expect moved.with_equipment(equipment) == Plan { ..moved, equipment }
  expect moved.with_policy(moved.policy) == moved

  equipment.remove(4)
  expect moved.with_equipment(equipment).pinned.is_empty()
  expect moved.with_policy(Policy { ..moved.policy, item_count: 3 }).pinned.is_empty()
  cap = Cap { level: :site, copies: 4 }
  expect moved.with_policy(Policy { ..moved.policy, cap }).pinned.is_empty()
}

test "a plan reads back from its file" (case: Case, name: Text, pinned: List<List<PartId>>) {
  var equipment = case.equipment()
  equipment.rename(1, name)
  equipment.set_off(4, true)
  saved = Plan { equipment, policy: case.wanted(), pinned }
  expect json.try_decode<Plan>(json.encode(saved)) == saved
}
