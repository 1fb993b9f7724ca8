// Small, crowded clusters for generated tests, in which zones often fill up and copies often clash.
import random
import ./capacity { Copies, usable }
import ./cluster { Cluster, Level, PartId }
import ./drives { Drive, drives_of }
import ./policy { Policy }

pub type Pick = Int where 0 <= it <= 7
pub type Few = Int where 0 <= it <= 16

// Each drive is a machine's number and a size, and each item takes 2 of that size.
pub data Case { sizes: List<(Pick, Few)>, copies: Copies, level: Level, item_count: Few }

// A generated Case is seldom near its limit. In this one, the sample about fills the drives.
pub fn crowded(seed: u32) -> Case {
  var chance = random.new(seed), sizes = List<(Pick, Few)>()
  for _ in 0..6 + chance.below(8) {
    sizes.push((Pick(chance.below(8)), Few(2 + chance.below(8))))
  }

  (copies, level) = (Copies(2 + chance.below(3)), Level.all[chance.below(4)])
  empty = Case { sizes, copies, level, item_count: 0 }
  limit = usable([empty.rooms(drives_of(empty.equipment()))], none, copies)
  Case { ..empty, item_count: (Int(limit) - 3 + chance.below(7)).clamp(1, 16) }
}

// There are always three sites, five racks and eight machines.
pub fn Case.equipment(self) -> Cluster {
  var built = Cluster()
  for site in 0..3 { _ = built.add(none, :site, "site {site}") }
  for rack in 0..5 { _ = built.add(1 + rack % 3, :rack, "rack {rack}") }
  for machine in 0..8 {
    _ = built.add(rack_id(machine), :machine, "machine {machine}")
  }

  for (machine, gb) in @sizes { _ = built.add(machine_id(machine), :drive, "drive", gb: gb) }
  built
}

pub fn Case.wanted(self) -> Policy {
  Policy { copies: @copies, level: @level, item_count: @item_count, item_gb: 2 }
}

pub fn rack_id(number: Pick) -> PartId { 4 + number % 5 }
pub fn machine_id(number: Pick) -> PartId { 9 + number }

// How many items each zone has room for.
pub fn Case.rooms(self, all: [Drive]) -> List<Size> {
  var rooms = Map<PartId, Size>()
  for drive in all { rooms.get_or_insert(drive.zone(@level), 0) += drive.gb / 2 }
  rooms.values()
}
