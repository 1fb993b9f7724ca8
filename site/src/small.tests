// Small, crowded clusters for generated tests, in which zones often fill up and copies often clash.
import random
import ./capacity { Copies }
import ./cluster { Cluster, Level, PartId }
import ./drives { Drive, drives_of }
import ./layout { Layout }
import ./placing
import ./plan { Plan }
import ./policy { Cap, Policy }
import ./reference

pub type Pick = Int where 0 <= it <= 7
pub type Few = Int where 0 <= it <= 16

// Each drive is a machine's number and a size, and each item takes 2 of that size.
pub data Case {
  sizes: List<(Pick, Few)>,
  copies: Copies,
  level: Level,
  item_count: Few,
  cap: Cap? = none,
}

// A generated Case is seldom near its limit. In this one, the sample about fills the drives.
pub fn crowded(seed: u32) -> Case {
  var chance = random.new(seed), sizes = List<(Pick, Few)>()
  for _ in 0..6 + chance.below(8) {
    sizes.push((Pick(chance.below(8)), Few(2 + chance.below(8))))
  }

  (copies, level) = (Copies(2 + chance.below(3)), Level.all[chance.below(4)])
  empty = Case { sizes, copies, level, item_count: 0 }
  limit = empty.whole_items(drives_of(empty.equipment()))
  Case { ..empty, item_count: (Int(limit) - 3 + chance.below(7)).clamp(1, 16) }
}

// The same, under a cap that's seldom idle.
pub fn capped(seed: u32) -> Case {
  var chance = random.new(seed), case = crowded(seed)
  case.copies = Copies(2 + chance.below(4))
  case.level = Level.all[1 + chance.below(3)]
  level = Level.all[chance.below(Int(case.level))]
  case.cap = Cap { level, copies: 1 + chance.below(min(3, case.copies - 1)) }
  limit = case.whole_items(drives_of(case.equipment()))
  Case { ..case, item_count: (Int(limit) - 3 + chance.below(7)).clamp(1, 16) }
}

pub fn crowded_either_way(seed: u32) -> Case {
  if each(false, true) { capped(seed) } else { crowded(seed) }
}

// There are always three sites, five racks and eight machines.
pub fn Case.equipment(self) -> Cluster {
  var built = Cluster()
  for site in 0..3 { _ = built.add(none, :site, "site {site}") }
  for rack in 0..5 { _ = built.add(1 + rack % 3, :rack, "rack {rack}") }
  for machine in 0..8 {
    _ = built.add(rack_id(machine), :machine, "machine {machine}")
  }

  for (machine, gb) in @sizes { _ = built.add(machine_id(machine), :drive, "drive", gb: gb) }
  built
}

pub fn Case.wanted(self) -> Policy {
  Policy { copies: @copies, level: @level, cap: @cap, item_count: @item_count, item_gb: 2 }
}

pub fn Case.plan(self) -> Plan { Plan { equipment: @equipment(), policy: @wanted() } }

// Where the page puts the copies of a plan.
pub fn layout_of(current: Plan) -> Layout {
  placing.place(drives_of(current.equipment), current.policy, current.pinned)
}

pub fn rack_id(number: Pick) -> PartId { 4 + number % 5 }
pub fn machine_id(number: Pick) -> PartId { 9 + number }

// The drives are numbered in the order of a case's `sizes`.
pub fn drive_id(number: Few) -> PartId { 17 + number }

// How many copies of that many items the zones and the groups have room for.
pub fn Case.room_for(self, all: [Drive], count: Int) -> Int {
  reference.room_for(all.map(drive => Drive { ..drive, gb: drive.gb / 2 }), @wanted(), count)
}

pub fn Case.whole_items(self, all: [Drive]) -> Int {
  reference.usable(all.map(drive => Drive { ..drive, gb: drive.gb / 2 }), @wanted())
}
