// Chooses a drive for each copy. A Layout refuses any choice that breaks a rule, so what's left to
// get right here is to fill the drives evenly, and to make room by moving as few copies as it can.
import random
import ./capacity { max_copies }
import ./cluster { PartId }
import ./layout { Layout }
import ./openings { can_place_more, has_nowhere_to_go, is_unbeatable }

part filling/chains
part proofs/filling

// Goes on from `so_far`, which has as many of the copies of `start` as it could, but for any on
// drives that have become too small. Moves still count from `start`.
pub fn fill(start: Layout, so_far: Layout, targets: [Size]) -> Layout {
  require targets.size == so_far.homes.size
  claim result.drives == so_far.drives and result.policy == so_far.policy
  claim is_on_the_way(so_far, result, targets)
  claim is_unbeatable(result, targets)
  claim every item, held in result.homes {
    held.size >= targets[item] or has_nowhere_to_go(result, held)
  }

  claim if openings.lacking(so_far.homes, targets) == 0 { result.homes == so_far.homes }

  var placer = Placer(start, so_far, targets)
  has_shrunk = not placer.shrunk.is_empty()
  var budget = if has_shrunk { only_going_back } else { 0 }

  // Each round may disturb one more copy for each that it places, so the cheapest ways are used up
  // first. No chain is longer than `copies`, since all its zones but the first are barred to the
  // item, and each of its copies accounts for one of those at most.
  while can_place_more(placer.placed, targets) {
    if budget > start.policy.copies { panic("there's room that the search didn't find") }
    if has_shrunk { placer.give_back(budget) }
    for item in 0..targets.size { placer.top_up(item, budget) }
    placer.dead_ends.clear()
    budget += 1
  }

  placer.placed
}

// The budget of a round in which each copy that's placed has to save a move. It fills the drives
// that have shrunk with copies of their own.
const only_going_back = -1

// No item has fewer copies than it started with, and none has gained any beyond its target.
pub spec fn is_on_the_way(start: Layout, now: Layout, targets: [Size]) -> Bool {
  start.homes.size == targets.size
    and now.homes.size == targets.size
    and every item, target in targets {
      start.homes[item].size <= now.homes[item].size <= max(start.homes[item].size, target)
    }
}

// `queue` has the drives that have room, with the emptiest first. `dead_ends` has the zones where a
// search of this round has failed to make room, and what it had cost to get there. `shrunk` has the
// drives that are too small for the copies that started on them.
type Placer {
  start: Layout,
  placed: Layout,
  targets: List<Size>,
  groups: List<Group>,
  shrunk: Map<Size, Shrunk>,
  chance: random.Rng,
  queue: List<Turn> = [],
  dead_ends: Map<PartId, Int> = Map(),
}

data Group { id: PartId?, zones: List<PartId> }
data Shrunk { own_items: List<Size> = [], newcomers: Int = 0 }
data Turn { drive: Size, zone: PartId, group: PartId?, fullness: F64 }

fn Placer.new(start: Layout, placed: Layout, targets: [Size]) -> Placer {
  groups = placed.drives.group_by(drive => placed.policy.group_of(drive)).map((id, members) => {
    Group { id, zones: Set.of(members.map(drive => drive.zone(placed.policy.level))).keys() }
  })

  var shrunk = Map<Size, Shrunk>()
  for item, held in start.homes {
    for drive in held {
      if start.fits_on(drive, placed.drives) { continue }
      shrunk.get_or_insert(drive, Shrunk {}).own_items.push(item)
    }
  }

  var placer = Placer { start, placed, targets, groups, shrunk, chance: random.new(1) }
  for drive in 0..start.drives.size { placer.enqueue(drive) }
  placer
}

// The noise stops the same few drives from always holding copies of the same items.
fn Placer.enqueue(edit self, drive: Size) {
  if not @placed.has_room(drive) { return }
  load = F64(@placed.loads[drive]) + @chance.float()
  fullness = load / F64(@placed.drives[drive].gb)
  turn = Turn { drive, zone: @placed.zone_of(drive), group: @placed.group_of(drive), fullness }
  @queue.insert(@queue.partition_point(other => other.fullness < fullness), turn)
}

// Hundreds of drives may be barred to the item, so what bars them is worked out only once.
fn Placer.open_drive(self, item: Size) -> Size? {
  held = @placed.homes[item]
  zones = held.map(drive => @placed.zone_of(drive))
  groups = held.map(drive => @placed.group_of(drive)).filter(it => @placed.is_at_cap(item, it))
  @queue.first_where(turn => not zones.has(turn.zone) and not groups.has(turn.group))?.drive
}

fn Placer.store(edit self, item: Size, drive: Size) {
  if not @placed.add(item, drive) { panic("the layout refused a copy") }
  @queue.retain(turn => turn.drive != drive)
  @enqueue(drive)
  @count_newcomer(item, drive, 1)
}

fn Placer.count_newcomer(edit self, item: Size, drive: Size, change: Int) {
  if edit @shrunk.get(drive) is some(it) and not @start.homes[item].has(drive) {
    it.newcomers += change
  }
}

// The drive has shrunk, and is full of its own copies. So another of those can only come back in
// place of one of them, whatever room is made in the rest of the zone.
fn Placer.is_contested(self, drive: Size) -> Bool {
  @shrunk.get(drive)?.newcomers == 0 and not @placed.has_room(drive)
}

// Places the copies that the items had before. Every item's first comes ahead of any item's second,
// and so on.
fn Placer.give_back(edit self, budget: Int) {
  claim is_same_job(old self, self)
  claim if old @targets.size == old @placed.homes.size {
    is_on_the_way(old @placed, @placed, @targets)
  }

  for count in 0..@placed.policy.copies {
    for item in 0..@targets.size {
      had = min(@start.homes[item].size, @targets[item])
      if @placed.homes[item].size != count or count >= had { continue }
      if @find_place(item, budget) is some(drive) { @store(item, drive) }
    }
  }
}

fn Placer.top_up(edit self, item: Size, budget: Int) {
  claim is_same_job(old self, self)
  claim if old @targets.size == old @placed.homes.size {
    is_on_the_way(old @placed, @placed, @targets)
  }

  while @placed.homes[item].size < @targets[item] {
    drive = @find_place(item, budget) else return
    @store(item, drive)
  }
}

fn Placer.find_place(edit self, item: Size, budget: Int) -> Size? {
  claim is_same_job(old self, self) and has_same_counts(old self, self)

  open = if budget == only_going_back {
    @start.homes[item].first_where(drive => @placed.can_take(item, drive))
  } else {
    @open_drive(item)
  }

  if open is none { @make_room(item, budget) } else { open }
}
