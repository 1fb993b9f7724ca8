// Where every copy is. Only this file can change a layout, so the rules on the type hold whatever
// the code that chooses the places may try. Items and drives are known by their positions.
import ./cluster { PartId }
import ./drives { Drive }
import ./policy { Policy }

part proofs/layout

// `homes` lists the drives that have a copy of each item, and `loads` counts each drive's copies.
pub type Layout {
  pub readonly drives: List<Drive>,
  pub readonly policy: Policy,
  pub readonly homes: List<List<Size>>,
  pub readonly loads: List<Int>,
}
  claim @homes.size == @policy.item_count and @loads.size == @drives.size
  claim every held in @homes { held.size <= @policy.copies }
  claim every held in @homes {
    every drive in held { drive < @drives.size }
  }
  // Two copies of one item never share a zone at the chosen level.
  claim every held in @homes { are_apart(held, @drives, @policy) }
  // No group has more copies of one item than the cap allows.
  claim every held in @homes { is_within_cap(held, @drives, @policy) }
  // No drive is overfilled.
  claim every drive in 0..@drives.size { @loads[drive] == copies_on(drive, @homes) }
  claim every drive in 0..@drives.size { @loads[drive] * @policy.item_gb <= @drives[drive].gb }

pub spec fn are_apart(held: [Size], all: [Drive], wanted: Policy) -> Bool {
  every later in 0..held.size {
    every earlier in 0..later {
      zone_at(all, held[earlier], wanted) != zone_at(all, held[later], wanted)
    }
  }
}

pub spec fn zone_at(all: [Drive], drive: Size, wanted: Policy) -> PartId? {
  all.get(drive)?.zone(wanted.level)
}

pub spec fn is_within_cap(held: [Size], all: [Drive], wanted: Policy) -> Bool {
  most = wanted.group_limit() else return true
  every drive in held {
    count_in(group_at(all, drive, wanted), held, all, wanted) <= most
  }
}

pub spec fn shares_a_zone(drive: Drive, held: [Size], all: [Drive], wanted: Policy) -> Bool {
  any home in held {
    zone_at(all, home, wanted) == drive.zone(wanted.level)
      and group_at(all, home, wanted) == wanted.group_of(drive)
  }
}

pub spec fn has_reached_cap(group: PartId?, held: [Size], all: [Drive], wanted: Policy) -> Bool {
  wanted.group_limit() is some(most) and count_in(group, held, all, wanted) >= most
}

pub spec fn count_in(group: PartId?, held: [Size], all: [Drive], wanted: Policy) -> Int {
  held.count(drive => group_at(all, drive, wanted) == group)
}

pub spec fn group_at(all: [Drive], drive: Size, wanted: Policy) -> PartId? {
  wanted.group_of(try all.get(drive))
}

pub spec fn ids_of(all: [Drive], held: [Size]) -> [PartId] {
  held.map(drive => all.get(drive)?.id else 0)
}

pub spec fn copies_on(drive: Int, homes: [List<Size>]) -> Int {
  homes.sum(held => held.count(home => home == drive))
}

// The drive can't take one more copy beside those that are `held`, however much room it has.
pub spec fn is_ruled_out(drive: Drive, held: [Size], all: [Drive], wanted: Policy) -> Bool {
  has_reached_cap(wanted.group_of(drive), held, all, wanted)
    or any home in held { zone_at(all, home, wanted) == drive.zone(wanted.level) }
}

// The drive is ruled out by copies in its own group, which the proofs that count group by group
// need. In a real cluster that's the same thing, since a zone lies in one group. But a Layout can
// be given any drives, and its claims hold for those too.
pub spec fn is_ruled_out_in_group(
  drive: Drive,
  held: [Size],
  all: [Drive],
  wanted: Policy,
) -> Bool {
  shares_a_zone(drive, held, all, wanted)
    or has_reached_cap(wanted.group_of(drive), held, all, wanted)
}

// If some copies keep both rules, and the `others` rule out each of their drives, there are as many
// of those.
pub proof fn no_more_copies_than_rule_them_out(
  held: [Size],
  all: [Drive],
  others: [Size],
  other_drives: [Drive],
  wanted: Policy,
) {
  require are_apart(held, all, wanted), is_within_cap(held, all, wanted)
  require every drive in held {
    drive < all.size and is_ruled_out_in_group(all[drive], others, other_drives, wanted)
  }

  claim held.size <= others.size

  groups = held.map(drive => group_at(all, drive, wanted))
  other_groups = others.map(other => group_at(other_drives, other, wanted))
  prove every group in groups { groups.count_of(group) <= other_groups.count_of(group) } by {
    no_more_in_one_group(held, all, others, other_drives, wanted, group)
  }

  fewer_of_each_is_fewer(groups, other_groups)
}

// The cap is obeyed as it was chosen, even where the code takes it to be idle.
pub proof fn no_branch_is_over_the_cap(placed: Layout, item: Size, branch: PartId) {
  require drives.are_nested(placed.drives), item < placed.homes.size
  claim if placed.policy.cap is some(cap) {
    placed.homes[item].count(at => placed.drives.get(at)?.zone(cap.level) == branch) <= cap.copies
  }

  if placed.policy.cap is some(cap) {
    (held, all, wanted) = (placed.homes[item], placed.drives, placed.policy)
    inside = held.filter(at => all.get(at)?.zone(cap.level) == branch)
    if wanted.active_cap() is not none {
      prove inside.size == count_in(branch, held, all, wanted)
    } else if cap.copies < wanted.copies and inside.size > 1 {
      prove are_apart(inside, all, wanted)
      prove held.has(inside[0]) and held.has(inside[1])
    }
  }
}

// Nothing is placed yet.
pub fn Layout.new(all: [Drive], wanted: Policy) -> Layout {
  claim result.drives == all and result.policy == wanted

  Layout {
    drives: all,
    policy: wanted,
    homes: List.filled(wanted.item_count, List<Size>()),
    loads: List.filled(all.size, 0),
  }
}

// The same copies on drives of new sizes, but for all those on a drive that's now too small.
pub fn Layout.resized(self, all: [Drive]) -> Layout {
  require differ_only_in_size(@drives, all)
  claim result.drives == all and result.policy == @policy
  claim every item, held in @homes {
    result.homes[item] == held.filter(drive => @fits_on(drive, all))
  }

  fits = List.filled_by(all.size, drive => @fits_on(drive, all))
  homes = @homes.map(held => held.filter(drive => fits[drive]))
  loads = List.filled_by(all.size, drive => if fits[drive] { @loads[drive] } else { 0 })
  prove every item, held in @homes {
    are_apart(homes[item], all, @policy) and is_within_cap(homes[item], all, @policy)
  } by {
    sizes_break_no_rule(held, @drives, all, @policy)
    some_keep_the_rules(held, all, @policy, drive => drive < fits.size and fits[drive])
  }

  prove every drive in 0..all.size { loads[drive] == copies_on(drive, homes) }

  Layout { drives: all, policy: @policy, homes, loads }
}

fn differ_only_in_size(before: [Drive], after: [Drive]) -> Bool {
  before.size == after.size
    and every at, was in before { after[at] == Drive { ..was, gb: after[at].gb } }
}

// Whether all of the drive's copies would fit on it, at the size that it has in `all`.
pub fn Layout.fits_on(self, drive: Size, all: [Drive]) -> Bool {
  claim result == (copies_on(drive, @homes) * @policy.item_gb <= all[drive].gb)

  @loads[drive] * @policy.item_gb <= all[drive].gb
}

// Every item has all its copies, and they'd all still fit on their drives at the sizes in `all`.
pub spec fn Layout.is_settled_on(self, all: [Drive]) -> Bool {
  (every held in @homes { held.size == @policy.copies })
    and every at, drive in all { copies_on(at, @homes) * @policy.item_gb <= drive.gb }
}

// The drives in `all` have a place for one copy of each item that has any now.
pub spec fn Layout.has_a_place_for_each_on(self, all: [Drive]) -> Bool {
  all.sum(drive => drive.gb / @policy.item_gb) >= @homes.count(held => not held.is_empty())
}

pub fn Layout.has_room(self, drive: Size) -> Bool {
  (@loads[drive] + 1) * @policy.item_gb <= @drives[drive].gb
}

pub fn Layout.zone_of(self, drive: Size) -> PartId { @drives[drive].zone(@policy.level) }

pub fn Layout.has_copy_in(self, item: Size, zone: PartId) -> Bool {
  @homes[item].any(drive => @zone_of(drive) == zone)
}

pub fn Layout.group_of(self, drive: Size) -> PartId? { @policy.group_of(@drives[drive]) }

pub fn Layout.is_at_cap(self, item: Size, group: PartId?) -> Bool {
  require item < @homes.size
  claim result == has_reached_cap(group, @homes[item], @drives, @policy)

  most = @policy.group_limit() else return false
  @homes[item].count(drive => @group_of(drive) == group) >= most
}

pub fn Layout.can_take(self, item: Size, drive: Size) -> Bool {
  @could_take_but_for_cap(item, drive) and not @is_at_cap(item, @group_of(drive))
}

pub fn Layout.could_take_but_for_cap(self, item: Size, drive: Size) -> Bool {
  @has_room(drive) and not @has_copy_in(item, @zone_of(drive))
}

// Whether there's a drive with room that only the cap keeps the item from.
pub fn Layout.is_barred_by_cap(self, item: Size) -> Bool {
  if @policy.active_cap() is none { return false }
  for drive in 0..@drives.size {
    if @could_take_but_for_cap(item, drive) and @is_at_cap(item, @group_of(drive)) { return true }
  }

  false
}

// Returns false, and changes nothing, if the copy isn't wanted or would break a rule.
pub fn Layout.add(edit self, item: Size, drive: Size) -> Bool {
  if @homes[item].size == @policy.copies or not @can_take(item, drive) { return false }
  @homes[item].push(drive)
  @loads[drive] += 1
  true
}

pub fn Layout.remove(edit self, item: Size, drive: Size) {
  at = @homes[item].find(drive) else panic("the drive has no copy of that item")
  _ = @homes[item].remove(at)
  @loads[drive] -= 1
}

// An item that has no copy takes the place of one of the donor's.
pub fn Layout.hand_over(edit self, donor: Size, item: Size) {
  require @homes[item].is_empty()

  drive = @homes[donor].pop() else panic("the donor has no copy")
  @homes[item].push(drive)
}

// The homes by the drives' ids, which stay the same when the equipment changes.
pub fn Layout.home_ids(self) -> List<List<PartId>> {
  claim result.size == @homes.size
  claim every item, held in @homes { result[item] == ids_of(@drives, held) }

  @homes.map(held => held.map(drive => @drives[drive].id))
}

// How many copies each item has.
pub spec fn Layout.counts(self) -> [Size] { @homes.map(held => held.size) }

pub fn Layout.placed_count(self) -> Int { @homes.sum(held => held.size) }

pub fn Layout.position(self, id: PartId) -> Size? { @drives.find_where(drive => drive.id == id) }

// A drive that isn't in the layout holds nothing.
pub fn Layout.load_of(self, id: PartId) -> Int {
  if @position(id) is some(at) { @loads[at] } else { 0 }
}

pub fn Layout.copies_under(self, branch: PartId) -> Int {
  claim result == count_under(branch, @drives, @homes)

  var total = 0
  for at, drive in @drives {
    invariant total == count_under(branch, @drives[..at], @homes)

    if drive.is_under(branch) { total += @loads[at] }
  }

  total
}

pub spec fn count_under(branch: PartId, all: [Drive], homes: [List<Size>]) -> Int {
  homes.sum(held => held.count(at => at < all.size and all[at].is_under(branch)))
}

pub data Shortfall { key item: Size, missing: Int }

// Each item that lacks some copies, once, with how many it lacks.
pub fn Layout.unplaced(self) -> List<Shortfall> {
  claim every short in result {
    short.item < @homes.size
      and short.missing > 0
      and @homes[short.item].size + short.missing == @policy.copies
  }

  claim every item in 0..@homes.size {
    @homes[item].size == @policy.copies or result.any(short => short.item == item)
  }

  claim every at in 1..result.size { result[at - 1].item < result[at].item }

  // No copy goes missing without a word.
  claim @placed_count() + result.sum(short => short.missing) == @policy.item_count * @policy.copies

  var found = List<Shortfall>()
  for item, held in @homes {
    invariant @homes[..item].sum(it => it.size) + found.sum(it => it.missing)
      == item * @policy.copies

    if held.size < @policy.copies {
      found.push(Shortfall { item, missing: @policy.copies - held.size })
    }
  }

  found
}

// A copy leaves one drive for another, or for none if there's no room.
pub data Transfer { item: Size, from: PartId, to: PartId? }

// The copies that aren't on the same drives in a later layout of the same items.
pub fn Layout.transfers_to(self, later: Layout) -> List<Transfer> {
  claim are_the_transfers(result, @home_ids(), later.home_ids())

  (before, after) = (@home_ids(), later.home_ids())
  var found = List<Transfer>()
  for item, held in before {
    invariant are_the_transfers(found, before[..item], after)

    spec earlier = found
    arrivals = after[item].filter(id => not held.has(id))
    leavers = held.filter(id => not after[item].has(id))
    prove leavers.size == held.count(id => not holds(after, item, id))
    for n, from in leavers {
      invariant found.size == earlier.size + n and found[..earlier.size] == earlier
      invariant every k in 0..n {
        found[earlier.size + k] == Transfer { item, from: leavers[k], to: arrivals.get(k) }
      }

      found.push(Transfer { item, from, to: arrivals.get(n) })
    }
  }

  found
}

// Each copy that has left its drive is listed once, and goes to a drive that's gained it, if any.
pub spec fn are_the_transfers(
  listed: [Transfer],
  before: [List<PartId>],
  after: [List<PartId>],
) -> Bool {
  listed.size == departures(before, after)
    and (every item, held in before {
      every id in held {
        holds(after, item, id) or listed.any(it => it.item == item and it.from == id)
      }
    })
    and every it in listed {
      holds(before, it.item, it.from)
        and not holds(after, it.item, it.from)
        and if it.to is some(id) { holds(after, it.item, id) and not holds(before, it.item, id) }
    }
}

pub spec fn departures(before: [List<PartId>], after: [List<PartId>]) -> Int {
  held = before.last() else return 0
  item = before.size - 1
  departures(before[..item], after) + held.count(id => not holds(after, item, id))
}

spec fn holds(homes: [List<PartId>], item: Int, drive: PartId) -> Bool {
  0 <= item < homes.size and homes[item].has(drive)
}
