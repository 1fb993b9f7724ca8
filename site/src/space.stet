// Where a cluster's raw space goes: to the data, to its extra copies, or nowhere.
import ./capacity { Copies }
import ./cluster { Level, PartId }
import ./drives { Drive }
import ./policy { Policy }

// The sizes are in gigabytes. `zones` has the size of each zone that has any drives.
pub data Space { zones: Map<PartId, Size>, usable: Size, safe_to_fill: Size, to_balance: Size }

pub fn measure(all: [Drive], level: Level, copies: Copies) -> Space {
  var zones = Map<PartId, Size>()
  for drive in all { zones.get_or_insert(drive.zone(level), 0) += drive.gb }

  sizes = zones.values()
  Space {
    zones,
    usable: capacity.usable(sizes, copies),
    safe_to_fill: capacity.usable_after_worst_loss(sizes, copies),
    to_balance: capacity.needed_to_balance(sizes, copies),
  }
}

pub fn Space.raw(self) -> Int { @zones.values().sum() }

pub fn Space.stranded_in(self, zone: PartId) -> Int { max(0, (@zones.get(zone) else 0) - @usable) }

pub fn Space.stranded(self) -> Int { @zones.keys().sum(zone => @stranded_in(zone)) }

pub fn Space.extra_copies(self) -> Int { @raw() - @stranded() - @usable }

pub fn size_under(all: [Drive], branch: PartId) -> Int {
  all.sum(drive => if drive.is_under(branch) { drive.gb } else { 0 })
}

// How many items can get all their copies. An item isn't split, so a drive's odd end goes unused.
pub fn items_that_fit(all: [Drive], wanted: Policy) -> Size {
  trimmed = all.map(drive => Drive { ..drive, gb: drive.gb - drive.gb % wanted.item_gb })
  measure(trimmed, wanted.level, wanted.copies).usable / wanted.item_gb
}
