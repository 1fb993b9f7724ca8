// Chooses a drive for each copy. A Layout refuses any choice that breaks a rule, so what's left to
// get right here is to fill the drives evenly, and to make room by moving as few copies as it can.
import random
import ./capacity { max_copies }
import ./cluster { PartId }
import ./drives { Drive }
import ./keeping { could_hold, unclashing }
import ./last_copies { keep_last_copies, spares_only_for_last_copies }
import ./layout { Layout }
import ./openings { can_place_more, has_nowhere_to_go, is_unbeatable }
import ./policy { Policy }
import ./shares { share_out }

part proofs/placing

// Places the sample data. `earlier` has each item's drives before a move. Without it, the spread is
// a fresh one, in which the first items get all their copies and the later ones get what's left.
pub fn place(all: [Drive], wanted: Policy, earlier: [List<PartId>] = []) -> Layout {
  claim result.drives == all and result.policy == wanted

  // A copy is left out only if it has nowhere to go, and no arrangement places more of them.
  claim every held in result.homes {
    held.size == wanted.copies or has_nowhere_to_go(result, held)
  }

  claim openings.is_fullest(result)

  // Only a clash costs a copy.
  claim if could_hold(all, wanted, earlier) and wanted.has_whole_zones(all) {
    every item, held in earlier { result.homes[item].size >= unclashing(all, wanted, held) }
  }

  // No arrangement gives the items back more of the copies that they had.
  claim if could_hold(all, wanted, earlier) and earlier.size == wanted.item_count {
    is_unbeatable(result, earlier.map(held => held.size))
  }

  sampled = earlier[..min(earlier.size, wanted.item_count)]
  kept = keeping.keep(all, wanted, sampled)
  start = keeping.with_those_over_the_cap(kept, sampled)
  every_copy = List.filled(wanted.item_count, Size(wanted.copies))

  // After a move, the copies that clashed come first, and any room that's left goes to new ones.
  first_targets: List<Size> = if earlier.is_empty() {
    share_out(all, wanted)
  } else {
    List.filled_by(wanted.item_count, item => min(earlier.get(item)?.size else 0, wanted.copies))
  }

  restored = restore_further(start, kept, first_targets)
  placed = restore_further(start, restored, every_copy)

  proof keeping.only_clashes_are_left_out(kept, earlier)
  proof openings.more_copies_lack_no_more(restored.homes, placed.homes, first_targets)
  prove if could_hold(all, wanted, earlier) and earlier.size == wanted.item_count {
    first_targets == earlier.map(held => held.size)
  }

  proof openings.fewest_lacking_is_most_placed(placed, every_copy)
  placed
}

// Brings each item up to its target number of copies, as far as any arrangement could, and moves
// the fewest copies of `start` that it can.
pub fn restore(start: Layout, targets: [Size]) -> Layout {
  require targets.size == start.homes.size
  require every item, held in start.homes { held.size <= targets[item] }
  claim result.drives == start.drives and result.policy == start.policy
  claim is_on_the_way(start, result, targets)
  claim is_unbeatable(result, targets)

  restore_further(start, start, targets)
}

// Places as many copies as there's room for, now that the drives have the sizes in `all`. It leaves
// as many items a copy as it can, and within that takes the fewest copies off their drives.
pub fn refit(before: Layout, all: [Drive]) -> Layout {
  claim result.drives == all and result.policy == before.policy
  claim openings.is_fullest(result)

  // No item is destroyed while the drives have a place for each.
  claim if before.has_a_place_for_each_on(all) {
    every item, held in before.homes { held.is_empty() or not result.homes[item].is_empty() }
  }

  // Only a drive that's too small costs a copy, unless a spare gives way to another item's last.
  claim spares_only_for_last_copies(before, all, result.homes.map(held => held.size))

  // If every copy has a place, and still fits there, nothing moves.
  claim if before.is_settled_on(all) { result.homes == before.homes }

  every_copy = List.filled(before.policy.item_count, Size(before.policy.copies))
  kept = before.resized(all)
  prove every item, held in before.homes {
    kept.homes[item].size == held.count(drive => before.fits_on(drive, all))
  }

  prove if before.is_settled_on(all) { kept.homes == before.homes } by {
    prove every item, held in before.homes { kept.homes[item] == held }
  }

  placed = restore_further(before, kept, every_copy)
  proof openings.fewest_lacking_is_most_placed(placed, every_copy)
  needs: List<Size> = before.homes.map(held => min(held.size, 1))
  shared = keep_last_copies(placed, needs)
  proof last_copies.none_lacks_while_there_are_places(placed, shared, needs)
  proof last_copies.spares_save_items(before, placed, shared, needs)
  shared
}

// Goes on from `so_far`, which has as many of the copies of `start` as it could, but for any on
// drives that have become too small. Moves still count from `start`.
fn restore_further(start: Layout, so_far: Layout, targets: [Size]) -> Layout {
  require targets.size == so_far.homes.size
  claim result.drives == so_far.drives and result.policy == so_far.policy
  claim is_on_the_way(so_far, result, targets)
  claim is_unbeatable(result, targets)
  claim every item, held in result.homes {
    held.size >= targets[item] or has_nowhere_to_go(result, held)
  }

  claim if openings.lacking(so_far.homes, targets) == 0 { result.homes == so_far.homes }

  var placer = Placer(start, so_far, targets)
  has_shrunk = not placer.shrunk.is_empty()
  var budget = if has_shrunk { only_going_back } else { 0 }

  // Each round may disturb one more copy for each that it places, so the cheapest ways are used up
  // first. No chain is longer than `copies`, since all its zones but the first are barred to the
  // item, and each of its copies accounts for one of those at most.
  while can_place_more(placer.placed, targets) {
    if budget > start.policy.copies { panic("there's room that the search didn't find") }
    if has_shrunk { placer.give_back(budget) }
    for item in 0..targets.size { placer.top_up(item, budget) }
    placer.dead_ends.clear()
    budget += 1
  }

  placer.placed
}

// The budget of a round in which each copy that's placed has to save a move. It fills the drives
// that have shrunk with copies of their own.
const only_going_back = -1

// No item has fewer copies than it started with, and none has gained any beyond its target.
pub spec fn is_on_the_way(start: Layout, now: Layout, targets: [Size]) -> Bool {
  start.homes.size == targets.size
    and now.homes.size == targets.size
    and every item, target in targets {
      start.homes[item].size <= now.homes[item].size <= max(start.homes[item].size, target)
    }
}

// `queue` has the drives that have room, with the emptiest first. `dead_ends` has the zones where a
// search of this round has failed to make room, and what it had cost to get there. `shrunk` has the
// drives that are too small for the copies that started on them.
type Placer {
  start: Layout,
  placed: Layout,
  targets: List<Size>,
  groups: List<Group>,
  shrunk: Map<Size, Shrunk>,
  chance: random.Rng,
  queue: List<Turn> = [],
  dead_ends: Map<PartId, Int> = Map(),
}

data Group { id: PartId?, zones: List<PartId> }
data Shrunk { own_items: List<Size> = [], newcomers: Int = 0 }
data Turn { drive: Size, zone: PartId, group: PartId?, fullness: F64 }

// One link in a chain of moves: `item` would leave `drive` to the item of the link `leaves_to`.
// `cost` is how many more copies the chain has taken from where they started. One that was placed
// since then is only a plan, and costs nothing to move.
data Link { item: Size, drive: Size, cost: Int, leaves_to: Size? }

fn Placer.new(start: Layout, placed: Layout, targets: [Size]) -> Placer {
  groups = placed.drives.group_by(drive => placed.policy.group_of(drive)).map((id, members) => {
    Group { id, zones: Set.of(members.map(drive => drive.zone(placed.policy.level))).keys() }
  })

  var shrunk = Map<Size, Shrunk>()
  for item, held in start.homes {
    for drive in held {
      if start.fits_on(drive, placed.drives) { continue }
      shrunk.get_or_insert(drive, Shrunk {}).own_items.push(item)
    }
  }

  var placer = Placer { start, placed, targets, groups, shrunk, chance: random.new(1) }
  for drive in 0..start.drives.size { placer.enqueue(drive) }
  placer
}

// The noise stops the same few drives from always holding copies of the same items.
fn Placer.enqueue(edit self, drive: Size) {
  if not @placed.has_room(drive) { return }
  load = F64(@placed.loads[drive]) + @chance.float()
  fullness = load / F64(@placed.drives[drive].gb)
  turn = Turn { drive, zone: @placed.zone_of(drive), group: @placed.group_of(drive), fullness }
  @queue.insert(@queue.partition_point(other => other.fullness < fullness), turn)
}

// Hundreds of drives may be barred to the item, so what bars them is worked out only once.
fn Placer.open_drive(self, item: Size) -> Size? {
  held = @placed.homes[item]
  zones = held.map(drive => @placed.zone_of(drive))
  groups = held.map(drive => @placed.group_of(drive)).filter(it => @placed.is_at_cap(item, it))
  @queue.first_where(turn => not zones.has(turn.zone) and not groups.has(turn.group))?.drive
}

// The drives come in the queue's order, and a zone that's full has none.
fn Placer.emptiest_of_each_zone(self) -> Map<PartId, Size> {
  var found = Map<PartId, Size>()
  for turn in @queue { _ = found.get_or_insert(turn.zone, turn.drive) }

  found
}

// No item is in more of a group's zones than the cap, so one more than that is choice enough.
fn Placer.few_of_each_group(self, drives: [Size]) -> List<Size> {
  most = @placed.policy.group_limit() else return drives
  var counts = Map<PartId?, Int>(), few = List<Size>()
  for drive in drives {
    edit count = counts.get_or_insert(@placed.group_of(drive), 0)
    if count <= most { few.push(drive) }
    count += 1
  }

  few
}

// A copy may stay in the group that it's `leaving` a drive of, even if that's at the cap.
fn Placer.may_enter(self, item: Size, leaving: Size?, group: PartId?) -> Bool {
  not @placed.is_at_cap(item, group)
    or (leaving is some(drive) and @placed.group_of(drive) == group)
}

fn Placer.store(edit self, item: Size, drive: Size) {
  if not @placed.add(item, drive) { panic("the layout refused a copy") }
  @queue.retain(turn => turn.drive != drive)
  @enqueue(drive)
  @count_newcomer(item, drive, 1)
}

fn Placer.count_newcomer(edit self, item: Size, drive: Size, change: Int) {
  if edit @shrunk.get(drive) is some(it) and not @start.homes[item].has(drive) {
    it.newcomers += change
  }
}

// The drive has shrunk, and is full of its own copies. So another of those can only come back in
// place of one of them, whatever room is made in the rest of the zone.
fn Placer.is_contested(self, drive: Size) -> Bool {
  @shrunk.get(drive)?.newcomers == 0 and not @placed.has_room(drive)
}

// Places the copies that the items had before. Every item's first comes ahead of any item's second,
// and so on.
fn Placer.give_back(edit self, budget: Int) {
  claim is_same_job(old self, self)
  claim if old @targets.size == old @placed.homes.size {
    is_on_the_way(old @placed, @placed, @targets)
  }

  for count in 0..@placed.policy.copies {
    for item in 0..@targets.size {
      had = min(@start.homes[item].size, @targets[item])
      if @placed.homes[item].size != count or count >= had { continue }
      if @find_place(item, budget) is some(drive) { @store(item, drive) }
    }
  }
}

fn Placer.top_up(edit self, item: Size, budget: Int) {
  claim is_same_job(old self, self)
  claim if old @targets.size == old @placed.homes.size {
    is_on_the_way(old @placed, @placed, @targets)
  }

  while @placed.homes[item].size < @targets[item] {
    drive = @find_place(item, budget) else return
    @store(item, drive)
  }
}

fn Placer.find_place(edit self, item: Size, budget: Int) -> Size? {
  claim is_same_job(old self, self) and has_same_counts(old self, self)

  open = if budget == only_going_back {
    @start.homes[item].first_where(drive => @placed.can_take(item, drive))
  } else {
    @open_drive(item)
  }

  if open is none { @make_room(item, budget) } else { open }
}

// All the free space is in zones that have the item already, or in groups where it's at the cap. So
// this looks for a chain of copies that can each step aside. The last goes into free space. Returns
// the drive that's freed.
fn Placer.make_room(edit self, item: Size, budget: Int) -> Size? {
  claim is_same_job(old self, self) and has_same_counts(old self, self)

  items = List.filled(@targets.size, unreached)
  var search = Search { budget, zones: copy @dead_ends, items }
  search.items[item] = 0
  @widen(edit search, item, 0, none)

  // Only a few zones or groups have any free space, but it may be on hundreds of drives.
  emptiest = @emptiest_of_each_zone()
  free = @few_of_each_group(emptiest.values())

  var next: Size = 0, widened: Size = 0
  while widened < search.links.size {
    // Widening is slow, so it waits until all the links so far have been tried.
    if next == search.links.size {
      tried = search.links[widened]
      @widen(edit search, tried.item, tried.cost, widened)
      widened += 1
      continue
    }

    link = search.links[next]
    if (link.cost <= budget and @vacate(link.item, link.drive, free))
        or (link.cost == budget + 1
          and @vacate(link.item, link.drive, @ways_back(link.item, emptiest))) {
      freed = @shift(search.links, next)
      return @reclaim(item, freed)
    }

    next += 1
  }

  @dead_ends = search.zones
  none
}

// A copy that was over the cap has left room behind it. If another one of the item's takes its
// place there, that saves a move. So does going back to a shrunk drive that isn't full yet.
fn Placer.ways_back(self, item: Size, emptiest: Map<PartId, Size>) -> List<Size> {
  if @placed.policy.active_cap() is none and @shrunk.is_empty() { return [] }
  homes = @start.homes[item].filter(drive => not @is_contested(drive))
  homes.filter_map(drive => emptiest.get(@start.zone_of(drive)))
}

// Takes the item's copy off the drive, if it can go to one of the `free` drives.
fn Placer.vacate(edit self, item: Size, drive: Size, free: [Size]) -> Bool {
  claim is_same_job(old self, self) and has_same_counts(old self, self)
  claim result or identical(self, old self)

  target = free.first_where(it => {
    @placed.could_take_but_for_cap(item, it) and @may_enter(item, drive, @placed.group_of(it))
  }) else return false

  own = @reclaim(item, target)
  @relocate(item, drive, own)
  true
}

// The link's item has left its drive, so each one before it in the chain moves up. Returns the
// drive that's freed.
fn Placer.shift(edit self, links: [Link], last: Size) -> Size {
  claim is_same_job(old self, self) and has_same_counts(old self, self)

  var vacated = links[last]
  while vacated.leaves_to is some(at) {
    link = links[at]
    drive = @reclaim(link.item, vacated.drive)
    @relocate(link.item, link.drive, drive)
    vacated = link
  }

  vacated.drive
}

fn Placer.relocate(edit self, item: Size, from: Size, to: Size) {
  claim is_same_job(old self, self) and has_same_counts(old self, self)

  @placed.remove(item, from)
  @count_newcomer(item, from, -1)
  @store(item, to)
}

// Returns the drive that the item should use in the zone of `freed`. A copy that's coming back to
// the zone where it started gets its own drive again, so that it needn't move after all.
fn Placer.reclaim(edit self, item: Size, freed: Size) -> Size {
  claim is_same_job(old self, self) and has_same_counts(old self, self)

  zone = @start.zone_of(freed)
  home = @start.homes[item].first_where(drive => @start.zone_of(drive) == zone) else return freed
  if @placed.has_room(home) { return home }
  if @is_contested(home) { return freed }

  for other in 0..@placed.homes.size {
    if @placed.homes[other].has(home) and not @start.homes[other].has(home) {
      @relocate(other, home, freed)
      break
    }
  }

  home
}

// This is more than any round allows.
const unreached = max_copies + 1

// The zones and the items that a search has reached, each with the least that it cost. `untried`
// has, for each cost, the zones that no link of that cost has been able to go to. A contested drive
// counts as a zone of its own.
type Search {
  budget: Int,
  zones: Map<PartId, Int>,
  items: List<Int>,
  links: List<Link> = [],
  untried: Map<Int, List<Group>> = Map(),
}

// Returns false if the zone has been reached as cheaply already.
fn Search.enter(edit self, zone: PartId, cost: Int) -> Bool {
  if cost >= (@zones.get(zone) else unreached) { return false }
  @zones[zone] = cost
  true
}

// Adds a link for each copy that could give its place to `item`. Going back to a zone that the item
// has left saves a move.
fn Placer.widen(self, edit search: Search, item: Size, cost: Int, leaves_to: Size?) {
  leaving = leaves_to.map(at => search.links[at].drive)
  var entered = Map<PartId, Int>()
  for drive in @start.homes[item] {
    if @is_contested(drive) {
      @contest(edit search, item, drive, cost, leaves_to)
      continue
    }

    zone = @start.zone_of(drive)
    if @placed.has_copy_in(item, zone) or not @may_enter(item, leaving, @placed.group_of(drive)) {
      continue
    }

    if search.enter(zone, cost - 1) { entered[zone] = cost - 1 }
  }

  if search.budget != only_going_back {
    zones = @try_zones(edit search.untried.get_or_insert_by(cost, () => @groups), item, leaving)
    for zone in zones {
      if search.enter(zone, cost) { entered[zone] = cost }
    }
  }

  if entered.is_empty() { return }
  for other, held in @placed.homes {
    for drive in held {
      on_entry = entered.get(@placed.zone_of(drive)) else continue
      on_exit = if @start.homes[other].has(drive) { on_entry + 1 } else { on_entry }
      @add_link(edit search, Link { item: other, drive, cost: on_exit, leaves_to })
    }
  }
}

// Adds a link for each copy that could give `item` its contested `home` back. That saves one move
// and costs another.
fn Placer.contest(self, edit search: Search, item: Size, home: Size, cost: Int, leaves_to: Size?) {
  (leaving, zone) = (leaves_to.map(at => search.links[at].drive), @placed.zone_of(home))
  is_allowed = if leaving is some(drive) and @placed.zone_of(drive) == zone {
    drive != home
  } else {
    not @placed.has_copy_in(item, zone) and @may_enter(item, leaving, @placed.group_of(home))
  }

  if not is_allowed or not search.enter(@placed.drives[home].id, cost - 1) { return }
  for other in @shrunk[home].own_items {
    if not @placed.homes[other].has(home) { continue }
    @add_link(edit search, Link { item: other, drive: home, cost, leaves_to })
  }
}

// An item needs only its cheapest link, unless this copy has places to go that its others don't. It
// does in a group that's at the cap, or in the zone of a drive that it had to leave.
fn Placer.add_link(self, edit search: Search, link: Link) {
  if link.cost < search.items[link.item] {
    search.items[link.item] = link.cost
  } else if not @placed.is_at_cap(link.item, @placed.group_of(link.drive))
      and not @is_beside_its_home(link.item, link.drive) {
    return
  }

  search.links.push(link)
}

fn Placer.is_beside_its_home(self, item: Size, drive: Size) -> Bool {
  not @shrunk.is_empty() and @start.homes[item].any(home => {
    home != drive and @placed.zone_of(home) == @placed.zone_of(drive)
  })
}

// Takes out the zones that the item can go to. Few are left after the first item has tried them.
fn Placer.try_zones(self, edit untried: List<Group>, item: Size, leaving: Size?) -> List<PartId> {
  var found = List<PartId>()
  for edit group in untried {
    if not @may_enter(item, leaving, group.id) { continue }
    for zone in group.zones {
      if not @placed.has_copy_in(item, zone) { found.push(zone) }
    }

    if not found.is_empty() { group.zones.retain(zone => @placed.has_copy_in(item, zone)) }
  }

  if not found.is_empty() { untried.retain(group => not group.zones.is_empty()) }
  found
}
