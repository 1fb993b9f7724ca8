// The steps that page tests share, and what they read back.
import json
import test_tabs { BrowserTab, css, open_tab }
import ./cluster { Cluster, PartId }
import ./examples { Example }
import ./plan { Plan }
import ./policy { Policy }

// The page takes this as a change from another tab.
pub fn store_plan(tab: BrowserTab, stored: Plan) { tab.store(:local, "plan", json.encode(stored)) }

pub fn open_plan(opened: Plan) -> BrowserTab {
  tab = open_tab("/")
  store_plan(tab, opened)
  tab
}

// Each rack is a list of machines, and each machine has one drive of that many terabytes.
pub fn open_sites(sites: [List<List<Int>>], wanted: Policy) -> BrowserTab {
  var built = Cluster()
  for racks in sites {
    site = built.add(none, :site, built.unused_name(none, :site))
    for machines in racks {
      rack = built.add(site, :rack, built.unused_name(site, :rack))
      for terabytes in machines {
        machine = built.add(rack, :machine, built.unused_name(rack, :machine))
        _ = built.add(machine, :drive, "Drive 1", gb: terabytes * 1000)
      }
    }
  }

  open_plan(Plan { equipment: built, policy: wanted })
}

// A machine's drive, in a plan from `open_sites`.
pub fn drive_in(tab: BrowserTab, machine: Str) -> PartId {
  equipment = saved_plan(tab).equipment
  found = equipment.parts.first_where(part => part.name == machine) else panic("no such machine")
  equipment.children(found.id)[0].id
}

// The window has room for all three columns, and for the whole floor of the first example.
pub fn open_wide() -> BrowserTab {
  tab = open_tab("/")
  tab.resize(1400, 1000)
  tab
}

pub fn open_example(tab: BrowserTab, example: Example) {
  tab.click("Examples")
  tab.click(example.title)
}

pub fn open_file(tab: BrowserTab, text: Str) {
  tab.add_file("plan.json", "application/json", text.bytes)
  tab.type(css("input[type=file]"), "plan.json")
}

// A part on the floor, or what's `inside` it there.
pub fn on_floor(part: PartId, inside: Str = "") -> Text { css("#part-{part} {inside}".trim()) }

// A drive's bay or a branch's name, which picks the part whatever it's called.
pub fn button_of(part: PartId) -> Text { css("#part-{part}.bay, #part-{part} > .plate .name") }

pub fn switch_of(branch: PartId) -> Text { on_floor(branch, "> .plate .power") }

// Picks a site, a rack or a machine on the floor.
pub fn pick(tab: BrowserTab, name: Str) { tab.click(css(".floor .name", text: name)) }

pub fn enter(tab: BrowserTab, field: Str, text: Str) {
  tab.type(field, text)
  tab.press("enter")
}

// Moves the part that's picked, by a field such as "In rack".
pub fn move_by(tab: BrowserTab, field: Str, parent: Str) {
  tab.type(field, parent)
  tab.click("Move")
}

// Drags a part over another on the floor, and doesn't let go.
pub fn carry(tab: BrowserTab, part: PartId, over: PartId) {
  tab.point_at(on_floor(part), 40, 10)
  tab.pointer_down()
  tab.point_at(on_floor(over), 30, 10)
  tab.point_at(on_floor(over), 40, 12)
}

pub fn rack_sizes(tab: BrowserTab) -> List<Text> { tab.texts(css(".is-rack > .plate small")) }

// The lines of the report on the last move or change of size.
pub fn report(tab: BrowserTab) -> List<Text> { tab.texts(css("#last-move p")) }

// The cells of that report's list of copies, row by row.
pub fn moved_list(tab: BrowserTab) -> List<Text> { tab.texts(css("#moved td")) }

// Nothing is stored until the first example has been changed.
pub fn saved_plan(tab: BrowserTab) -> Plan {
  json.decode<Plan>(tab.stored(:local, "plan") else return Example.lopsided.plan())
}
