// Chooses a drive for each copy. A Layout refuses any choice that breaks a rule, so what's left to
// get right here is to fill the drives evenly, and to make room by moving as few copies as it can.
//
// A copy goes to the emptiest drive that may take it, and this file is enough to follow that. If
// there's no such drive, filling/chains has others step aside. All that's special about drives that
// have shrunk is in filling/shrinking.
import random
import ./capacity { max_copies }
import ./cluster { PartId }
import ./layout { Layout }
import ./openings { can_place_more, has_nowhere_to_go, is_unbeatable }

part filling/chains
part filling/shrinking
part proofs/filling

// Adds copies to `so_far` until each item has its target, or no arrangement could come closer. It
// takes as few as it can off the drives that they had in `start`, which are called their homes.
// `so_far` must have as many of those at home as it could.
pub fn fill(start: Layout, so_far: Layout, targets: [Size]) -> Layout {
  require targets.size == so_far.homes.size
  claim is_filled(so_far, result, targets)

  var placer = Placer(start, so_far, targets), round = Round.anywhere(0)
  while can_place_more(placer.placed, targets) {
    invariant is_under_way(placer, so_far, targets)

    round = placer.run_round(round)
  }

  placer.placed
}

pub spec fn is_filled(so_far: Layout, filled: Layout, targets: [Size]) -> Bool {
  filled.drives == so_far.drives
    and filled.policy == so_far.policy
    and is_on_the_way(so_far, filled, targets)
    and is_unbeatable(filled, targets)
    and (every item, held in filled.homes {
      held.size >= targets[item] or has_nowhere_to_go(filled, held)
    })
    and if openings.lacking(so_far.counts(), targets) == 0 { filled.homes == so_far.homes }
}

// No item has fewer copies than it started with, and none has gained any beyond its target.
pub spec fn is_on_the_way(start: Layout, now: Layout, targets: [Size]) -> Bool {
  start.homes.size == targets.size
    and now.homes.size == targets.size
    and every item, target in targets {
      start.homes[item].size <= now.homes[item].size <= max(start.homes[item].size, target)
    }
}

// Where a round may put a copy. Its `budget` is how many others it may take from home to make room
// for each. Only `refill` has a round in which copies just go back.
type Round = anywhere(budget: Int) | back_home

// `queue` has the drives that have room, with the emptiest first. `dead_ends` has the areas where a
// search of this round has failed to make room, and what it had cost to get there.
type Placer {
  start: Layout,
  placed: Layout,
  targets: List<Size>,
  groups: List<Group>,
  chance: random.Rng,
  queue: List<Turn> = [],
  dead_ends: Map<Area, Int> = Map(),
  shrunk: Shrunk = Shrunk {},
}

data Group { id: PartId?, zones: List<PartId> }
data Turn { drive: Size, zone: PartId, group: PartId?, fullness: F64 }

fn Placer.new(start: Layout, placed: Layout, targets: [Size]) -> Placer {
  groups = placed.drives.group_by(drive => placed.policy.group_of(drive)).map((id, members) => {
    Group { id, zones: Set.of(members.map(drive => drive.zone(placed.policy.level))).keys() }
  })

  var placer = Placer { start, placed, targets, groups, chance: random.new(1) }
  for drive in 0..start.drives.size { placer.enqueue(drive) }
  placer
}

// Gives each item in turn all that the round allows, and returns the next round. That may disturb
// one more copy for each that it places, so the cheapest ways are used up first.
fn Placer.run_round(edit self, round: Round) -> Round {
  claim is_progress(old self, self)

  // No chain is longer than `copies`, since all its zones but the first are barred to the item, and
  // each of its copies accounts for one of those at most.
  if round is :anywhere(budget) and budget > @placed.policy.copies {
    panic("there's room that the search didn't find")
  }

  for item in 0..@targets.size { @top_up(item, round) }
  @dead_ends.clear()

  match round {
    :back_home => :anywhere(0)
    :anywhere(budget) => :anywhere(budget + 1)
  }
}

fn Placer.top_up(edit self, item: Size, round: Round) {
  claim is_progress(old self, self)

  while @placed.homes[item].size < @targets[item] {
    drive = @find_place(item, round) else return
    @store(item, drive)
  }
}

fn Placer.find_place(edit self, item: Size, round: Round) -> Size? {
  claim is_same_job(old self, self) and has_same_counts(old self, self)

  match round {
    :anywhere(budget) => {
      open = @open_drive(item)
      if open is none { @make_room(item, budget, @groups) } else { open }
    }
    :back_home => @find_way_home(item)
  }
}

// Hundreds of drives may be barred to the item, so what bars them is worked out only once.
fn Placer.open_drive(self, item: Size) -> Size? {
  held = @placed.homes[item]
  zones = held.map(drive => @placed.zone_of(drive))
  groups = held.map(drive => @placed.group_of(drive)).filter(it => @placed.is_at_cap(item, it))
  @queue.first_where(turn => not zones.has(turn.zone) and not groups.has(turn.group))?.drive
}

fn Placer.store(edit self, item: Size, drive: Size) {
  if not @placed.add(item, drive) { panic("the layout refused a copy") }
  @queue.retain(turn => turn.drive != drive)
  @enqueue(drive)
  @count_newcomer(item, drive, 1)
}

// The noise stops the same few drives from always holding copies of the same items.
fn Placer.enqueue(edit self, drive: Size) {
  if not @placed.has_room(drive) { return }
  load = F64(@placed.loads[drive]) + @chance.float()
  fullness = load / F64(@placed.drives[drive].gb)
  turn = Turn { drive, zone: @placed.zone_of(drive), group: @placed.group_of(drive), fullness }
  @queue.insert(@queue.partition_point(other => other.fullness < fullness), turn)
}
