// Chooses a drive for each copy. A Layout refuses any choice that breaks a rule, so what's left to
// get right here is to fill the drives evenly, and to find room whenever there is any.
import random
import ./cluster { PartId }
import ./drives { Drive }
import ./layout { Layout }
import ./policy { Policy }

// Places the sample data. A copy stays on its drive in `earlier` if it can. If room runs out,
// the first items get all their copies, and the later ones get what's left.
pub fn place(all: [Drive], wanted: Policy, earlier: [List<PartId>] = []) -> Layout {
  claim result.drives == all and result.policy == wanted

  known = earlier[..min(earlier.size, wanted.item_count)]
  had = known.map(held => Size(min(held.size, wanted.copies)))
  var placer = Placer(restore(keep(all, wanted, known), had))
  for item in 0..wanted.item_count { placer.top_up(item, wanted.copies) }
  placer.placed
}

// The copies that can stay where they were. Of two that now share a zone, the first one stays.
pub fn keep(all: [Drive], wanted: Policy, earlier: [List<PartId>]) -> Layout {
  var positions = Map<PartId, Size>()
  for position, drive in all { positions[drive.id] = position }

  var kept = Layout(all, wanted)
  for item, held in earlier {
    for id in held {
      if positions.get(id) is some(drive) { _ = kept.add(item, drive) }
    }
  }

  kept
}

// Brings each item back up to its target number of copies, as far as any arrangement could.
pub fn restore(take start: Layout, targets: [Size]) -> Layout {
  var placer = Placer(start)

  // The free space is used first, so that no copy is disturbed unless that saves another.
  for item, target in targets { placer.top_up(item, target, may_displace: false) }
  for item, target in targets { placer.top_up(item, target) }
  placer.placed
}

// `queue` has the drives that have room, with the emptiest first. `dead_ends` has the zones where a
// search has failed to make room, which no later search can do either.
type Placer {
  placed: Layout,
  chance: random.Rng,
  queue: List<Turn> = [],
  dead_ends: Set<PartId> = Set(),
}

data Turn { drive: Size, fullness: F64 }

// One link in a chain of moves: `item` would leave `drive` to the item of the link `leaves_to`.
data Link { item: Size, drive: Size, leaves_to: Size? }

fn Placer.new(take placed: Layout) -> Placer {
  var placer = Placer { placed, chance: random.new(1) }
  for drive in 0..placer.placed.drives.size { placer.enqueue(drive) }
  placer
}

// The noise stops the same few drives from always holding copies of the same items.
fn Placer.enqueue(edit self, drive: Size) {
  if not @placed.has_room(drive) { return }
  load = F64(@placed.loads[drive]) + @chance.float()
  fullness = load / F64(@placed.drives[drive].gb)
  @queue.insert(@queue.partition_point(turn => turn.fullness < fullness), Turn { drive, fullness })
}

fn Placer.open_drive(self, item: Size) -> Size? {
  @queue.first_where(turn => @placed.can_take(item, turn.drive))?.drive
}

fn Placer.store(edit self, item: Size, drive: Size) {
  if not @placed.add(item, drive) { panic("the layout refused a copy") }
  @queue.retain(turn => turn.drive != drive)
  @enqueue(drive)
}

fn Placer.top_up(edit self, item: Size, target: Size, may_displace: Bool = true) {
  while @placed.homes[item].size < target {
    if @open_drive(item) is some(drive) {
      @store(item, drive)
    } else if not may_displace or not @make_room(item) {
      return
    }
  }
}

// All the free space is in zones that have the item already. So this looks, breadth first, for the
// shortest chain of other copies that can each step aside, the last of them into free space.
fn Placer.make_room(edit self, item: Size) -> Bool {
  var search = Search { zones: copy @dead_ends, items: Set.of([item]) }
  search.widen(@placed, item, none)

  var next: Size = 0
  while next < search.links.size {
    if @open_drive(search.links[next].item) is some(drive) {
      @store(item, @shift(search.links, next, drive))
      return true
    }

    search.widen(@placed, search.links[next].item, next)
    next += 1
  }

  @dead_ends = search.zones
  false
}

// Moves the link's item to `target`, and so on back along the chain. Returns the drive that's
// freed.
fn Placer.shift(edit self, links: [Link], at: Size, target: Size) -> Size {
  claim @placed.drives == old @placed.drives and @placed.policy == old @placed.policy

  link = links[at]
  @placed.remove(link.item, link.drive)
  @store(link.item, target)
  earlier = link.leaves_to else return link.drive
  @shift(links, earlier, link.drive)
}

// The zones and the items that a search has reached.
type Search { zones: Set<PartId>, items: Set<Size>, links: List<Link> = [] }

// Adds a link for each copy that could give its place to `item`.
fn Search.widen(edit self, placed: Layout, item: Size, leaves_to: Size?) {
  var entered = Set<PartId>()
  for drive in 0..placed.drives.size {
    zone = placed.zone_of(drive)
    if @zones.has(zone) or placed.has_copy_in(item, zone) { continue }
    @zones.add(zone)
    entered.add(zone)
  }

  if entered.is_empty() { return }
  for other, held in placed.homes {
    if @items.has(other) { continue }
    drive = held.first_where(it => entered.has(placed.zone_of(it))) else continue
    @items.add(other)
    @links.push(Link { item: other, drive, leaves_to })
  }
}
