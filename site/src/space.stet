// Where a cluster's raw space goes: to the data, to its extra copies, or nowhere.
import ./capacity { Copies, can_hold, room_of_use }
import ./cluster { Level, PartId }
import ./drives { Drive }
import ./policy { Policy }

// The sizes are in gigabytes. `zones` has the size of each zone that has any drives, and `groups`
// has the same sizes, group by group. `to_balance` takes no account of the cap.
pub data Space {
  zones: Map<PartId, Size>,
  groups: Map<PartId?, List<Size>>,
  cap: Copies?,
  usable: Size,
  safe_to_fill: Size,
  to_balance: Size,
}

pub fn measure(all: [Drive], wanted: Policy) -> Space {
  claim are_the_zones(result.zones, all, wanted.level)
  claim are_the_groups(result.groups, all, wanted) and result.cap == wanted.group_limit()

  spec sizes = result.groups.values()
  claim capacity.is_most_that_fits(sizes, result.cap, wanted.copies, result.usable)
  claim capacity.is_most_that_survives(sizes, result.cap, wanted.copies, result.safe_to_fill)
  claim capacity.is_least_that_balances(result.zones.values(), wanted.copies, result.to_balance)

  // Every gigabyte is accounted for. All that isn't stranded holds copies, but for rounding.
  claim result.raw() == all.sum(drive => drive.gb)
  claim 0 <= result.extra_copies() - (wanted.copies - 1) * result.usable < wanted.copies

  // Nobody is told to buy drives unless some space is stranded.
  claim if result.cap is none { (result.to_balance > 0) == (result.stranded() > 0) }

  zones = zones_of(all, wanted.level)
  (cap, copies) = (wanted.group_limit(), wanted.copies)
  groups = if cap is none { one_group(zones, all, wanted) } else { groups_of(all, wanted) }
  usable = capacity.usable(groups.values(), cap, copies)
  safe_to_fill = capacity.usable_after_worst_loss(groups.values(), cap, copies)
  to_balance = capacity.needed_to_balance(zones.values(), copies)
  proof capacity.little_goes_unused(groups.values(), cap, copies, usable)
  prove if cap is none {
    (to_balance > 0)
      == (groups.values().sum(it => can_hold(it, cap, usable)) < all.sum(drive => drive.gb))
  } by {
    capacity.imbalance_strands(zones.values(), copies, usable, to_balance)
  }

  Space { zones, groups, cap, usable, safe_to_fill, to_balance }
}

fn zones_of(all: [Drive], level: Level) -> Map<PartId, Size> {
  claim are_the_zones(result, all, level)
  claim result.values().sum() == all.sum(drive => drive.gb)

  var zones = Map<PartId, Size>()
  for drive in all {
    invariant every zone, _ in zones { all.any(it => it.zone(level) == zone) }

    zones.get_or_insert(drive.zone(level), 0) += drive.gb
  }

  zones
}

// With no cap, the zones needn't be added up again.
fn one_group(zones: Map<PartId, Size>, all: [Drive], wanted: Policy) -> Map<PartId?, List<Size>> {
  proved require wanted.group_limit() is none and are_the_zones(zones, all, wanted.level)
  claim are_the_groups(result, all, wanted)
  claim result.values() == [zones.values()]

  var groups = Map<PartId?, List<Size>>()
  groups[none] = zones.values()
  groups
}

fn groups_of(all: [Drive], wanted: Policy) -> Map<PartId?, List<Size>> {
  claim are_the_groups(result, all, wanted)
  claim result.values().sum(zones => zones.sum()) == all.sum(drive => drive.gb)

  by_group = all.group_by(drive => wanted.group_of(drive))
  entries = by_group.entry_list()
  var groups = Map<PartId?, List<Size>>()
  for at, entry in entries {
    invariant every later in at..entries.size { not groups.has(entries[later].key) }
    invariant every done in 0..at { groups.has(entries[done].key) }
    invariant every group, sizes in groups { is_the_group(sizes, group, all, wanted) }
    invariant groups.values().sum(zones => zones.sum())
      == entries[..at].sum(it => it.value.sum(drive => drive.gb))

    groups[entry.key] = zones_of(entry.value, wanted.level).values()
  }

  proof sum_by_groups(all, drive => wanted.group_of(drive), by_group, drive => drive.gb)
  groups
}

spec fn are_the_zones(zones: Map<PartId, Size>, all: [Drive], level: Level) -> Bool {
  (every drive in all { zones.has(drive.zone(level)) }) and every zone, gb in zones {
    all.any(drive => drive.zone(level) == zone) and gb == zone_size(all, level, zone)
  }
}

spec fn are_the_groups(groups: Map<PartId?, List<Size>>, all: [Drive], wanted: Policy) -> Bool {
  (every drive in all { groups.has(wanted.group_of(drive)) })
    and every group, sizes in groups { is_the_group(sizes, group, all, wanted) }
}

spec fn is_the_group(sizes: [Size], group: PartId?, all: [Drive], wanted: Policy) -> Bool {
  members = all.filter(drive => wanted.group_of(drive) == group)
  any zones: Map<PartId, Size> {
    are_the_zones(zones, members, wanted.level) and sizes == zones.values()
  }
}

spec fn zone_size(all: [Drive], level: Level, zone: PartId) -> Int {
  all.sum(drive => if drive.zone(level) == zone { drive.gb } else { 0 })
}

pub fn Space.raw(self) -> Int { @groups.values().sum(zones => zones.sum()) }

// A zone can hold one copy of all that's usable, and the rest of it is stranded.
pub fn Space.stranded_in(self, zone: PartId) -> Int {
  claim result == if @zones.get(zone) is some(gb) { gb - min(gb, @usable) } else { 0 }

  max(0, (@zones.get(zone) else 0) - @usable)
}

// What a group's zones could still hold, beyond the cap times the usable amount.
pub fn Space.beyond_cap(self, group: PartId?) -> Int {
  claim result
    == if @groups.get(group) is some(zones) and @cap is some(most) {
      max(0, zones.sum(gb => min(gb, @usable)) - most * @usable)
    } else {
      0
    }

  zones = @groups.get(group) else return 0
  room_of_use(zones, none, @usable) - room_of_use(zones, @cap, @usable)
}

pub fn Space.groups_over_cap(self) -> List<PartId> {
  @groups.filter_map((group, _) => if @beyond_cap(group) > 0 { group } else { none })
}

pub fn Space.stranded_in_group(self, group: PartId?) -> Int {
  claim result
    == if @groups.get(group) is some(zones) {
      zones.sum(gb => max(0, gb - @usable)) + @beyond_cap(group)
    } else {
      0
    }

  zones = @groups.get(group) else return 0
  zones.sum() - room_of_use(zones, @cap, @usable)
}

// The branch may be a zone or a group. Any other gets 0.
pub fn Space.stranded_by(self, branch: PartId) -> Int {
  @stranded_in(branch) + @stranded_in_group(branch)
}

// Which of a group's zones the cap leaves empty is arbitrary, so each is drawn with an equal share
// of that, beside what it strands by itself.
pub fn Space.drawn_as_stranded(self, zone: PartId, group: PartId?) -> Int {
  (own, beyond) = (@stranded_in(zone), @beyond_cap(group))
  if beyond == 0 { return own }
  own + (@zones[zone] - own) * beyond / room_of_use(@groups[group], none, @usable)
}

pub fn Space.stranded(self) -> Int {
  claim result == @raw() - @groups.values().sum(zones => can_hold(zones, @cap, @usable))

  @raw() - capacity.total_of_use(@groups.values(), @cap, @usable)
}

pub fn Space.extra_copies(self) -> Int {
  claim @usable + result + @stranded() == @raw()

  @raw() - @stranded() - @usable
}

// How many copies of one item there could be, if the drives were large enough.
pub fn Space.places(self) -> Int {
  @groups.values().sum(zones => min(zones.size, @cap else zones.size))
}

pub fn size_under(all: [Drive], branch: PartId) -> Int {
  all.sum(drive => if drive.is_under(branch) { drive.gb } else { 0 })
}

// The sizes count whole items. An item isn't split, so a drive's odd end goes unused.
pub fn measure_in_items(all: [Drive], wanted: Policy) -> Space {
  claim every drive in all { result.zones.has(drive.zone(wanted.level)) }
  claim every zone, room in result.zones { room == room_for_items(all, wanted, zone) }
  claim are_the_groups(result.groups, in_items(all, wanted), wanted)
  claim capacity.is_most_that_survives(
    result.groups.values(),
    wanted.group_limit(),
    wanted.copies,
    result.safe_to_fill,
  )

  measure(all.map(drive => Drive { ..drive, gb: drive.gb / wanted.item_gb }), wanted)
}

spec fn in_items(all: [Drive], wanted: Policy) -> [Drive] {
  all.map(drive => Drive { ..drive, gb: drive.gb / wanted.item_gb })
}

spec fn room_for_items(all: [Drive], wanted: Policy, zone: PartId) -> Int {
  all.sum(drive => if drive.zone(wanted.level) == zone { drive.gb / wanted.item_gb } else { 0 })
}

// How many items can get all their copies.
pub fn items_that_fit(all: [Drive], wanted: Policy) -> Size { measure_in_items(all, wanted).usable }
