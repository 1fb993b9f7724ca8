// Where a cluster's raw space goes: to the data, to its extra copies, or nowhere.
import ./capacity { Copies }
import ./cluster { Level, PartId }
import ./drives { Drive }
import ./policy { Policy }

// The sizes are in gigabytes. `zones` has the size of each zone that has any drives.
pub data Space { zones: Map<PartId, Size>, usable: Size, safe_to_fill: Size, to_balance: Size }

pub fn measure(all: [Drive], level: Level, copies: Copies) -> Space {
  claim every drive in all { result.zones.has(drive.zone(level)) }
  claim every zone, gb in result.zones {
    all.any(drive => drive.zone(level) == zone) and gb == zone_size(all, level, zone)
  }

  claim capacity.is_most_that_fits(result.zones.values(), copies, result.usable)
  claim capacity.is_most_that_survives(result.zones.values(), copies, result.safe_to_fill)
  claim capacity.is_least_that_balances(result.zones.values(), copies, result.to_balance)

  // Every gigabyte is accounted for. All that isn't stranded holds copies, but for rounding.
  claim result.raw() == all.sum(drive => drive.gb)
  claim 0 <= result.extra_copies() - (copies - 1) * result.usable < copies

  // Nobody is told to buy drives unless some space is stranded.
  claim (result.to_balance > 0) == (result.stranded() > 0)

  var zones = Map<PartId, Size>()
  for drive in all {
    invariant every zone, _ in zones { all.any(it => it.zone(level) == zone) }

    zones.get_or_insert(drive.zone(level), 0) += drive.gb
  }

  sizes = zones.values()
  usable = capacity.usable(sizes, copies)
  to_balance = capacity.needed_to_balance(sizes, copies)
  proof capacity.what_goes_unused(sizes, copies, usable, to_balance)
  Space { zones, usable, safe_to_fill: capacity.usable_after_worst_loss(sizes, copies), to_balance }
}

spec fn zone_size(all: [Drive], level: Level, zone: PartId) -> Int {
  all.sum(drive => if drive.zone(level) == zone { drive.gb } else { 0 })
}

pub fn Space.raw(self) -> Int { @zones.values().sum() }

// A zone can hold one copy of all that's usable, and the rest of it is stranded.
pub fn Space.stranded_in(self, zone: PartId) -> Int {
  claim result == if @zones.get(zone) is some(gb) { gb - min(gb, @usable) } else { 0 }

  max(0, (@zones.get(zone) else 0) - @usable)
}

pub fn Space.stranded(self) -> Int {
  claim result == @raw() - @zones.values().sum(gb => min(gb, @usable))

  @zones.values().sum(gb => max(0, gb - @usable))
}

pub fn Space.extra_copies(self) -> Int {
  claim @usable + result + @stranded() == @raw()

  @raw() - @stranded() - @usable
}

pub fn size_under(all: [Drive], branch: PartId) -> Int {
  all.sum(drive => if drive.is_under(branch) { drive.gb } else { 0 })
}

// The sizes count whole items. An item isn't split, so a drive's odd end goes unused.
pub fn measure_in_items(all: [Drive], wanted: Policy) -> Space {
  claim every drive in all { result.zones.has(drive.zone(wanted.level)) }
  claim every zone, room in result.zones { room == room_for_items(all, wanted, zone) }
  claim capacity.is_most_that_survives(result.zones.values(), wanted.copies, result.safe_to_fill)

  scaled = all.map(drive => Drive { ..drive, gb: drive.gb / wanted.item_gb })
  measure(scaled, wanted.level, wanted.copies)
}

spec fn room_for_items(all: [Drive], wanted: Policy, zone: PartId) -> Int {
  all.sum(drive => if drive.zone(wanted.level) == zone { drive.gb / wanted.item_gb } else { 0 })
}

// How many items can get all their copies.
pub fn items_that_fit(all: [Drive], wanted: Policy) -> Size { measure_in_items(all, wanted).usable }
