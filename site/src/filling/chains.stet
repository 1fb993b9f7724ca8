// Makes room for a copy that no drive can take, by having others step aside.
part of filling

// One link in a chain of moves: `item` would leave `drive` to the item of the link `leaves_to`.
// `cost` is how many more copies the chain has taken from where they started. One that was placed
// since then is only a plan, and costs nothing to move.
data Link { item: Size, drive: Size, cost: Int, leaves_to: Size? }

// What a search enters, to look for a copy that could leave: a zone, or a contested drive by itself
// (filling/shrinking). Both are parts, so where each drive is a zone, the two are the same area.
type Area = PartId

// This is more than any round allows.
const unreached = max_copies + 1

// The areas and the items that a search has reached, each with the least that it cost. `untried`
// has, for each cost, those of the `destinations` that no link of that cost has been able to go to.
type Search {
  destinations: List<Group>,
  areas: Map<Area, Int>,
  items: List<Int>,
  links: List<Link> = [],
  untried: Map<Int, List<Group>> = Map(),
}

// Returns false if the area has been reached as cheaply already.
fn Search.enter(edit self, area: Area, cost: Int) -> Bool {
  if cost >= (@areas.get(area) else unreached) { return false }
  @areas[area] = cost
  true
}

// All the free space is in zones that have the item already, or in groups where it's at the cap. So
// this looks for a chain of copies that can each step aside. The last goes into free space. The
// others go home, or to a zone among the `destinations`. Returns the drive that's freed.
fn Placer.make_room(edit self, item: Size, budget: Int, take destinations: List<Group>) -> Size? {
  claim is_same_job(old self, self) and has_same_counts(old self, self)

  items = List.filled(@targets.size, unreached)
  var search = Search { destinations, areas: copy @dead_ends, items }
  search.items[item] = 0
  @widen(edit search, item, 0, none)

  // Only a few zones or groups have any free space, but it may be on hundreds of drives.
  emptiest = @emptiest_of_each_zone()
  free = @few_of_each_group(emptiest.values())

  var next: Size = 0, widened: Size = 0
  while widened < search.links.size {
    // Widening is slow, so it waits until all the links so far have been tried.
    if next == search.links.size {
      tried = search.links[widened]
      @widen(edit search, tried.item, tried.cost, widened)
      widened += 1
      continue
    }

    link = search.links[next]
    if (link.cost <= budget and @vacate(link.item, link.drive, free))
        or (link.cost == budget + 1
          and @vacate(link.item, link.drive, @ways_back(link.item, emptiest))) {
      freed = @shift(search.links, next)
      return @reclaim(item, freed)
    }

    next += 1
  }

  @dead_ends = search.areas
  none
}

// The drives come in the queue's order, and a zone that's full has none.
fn Placer.emptiest_of_each_zone(self) -> Map<PartId, Size> {
  var found = Map<PartId, Size>()
  for turn in @queue { _ = found.get_or_insert(turn.zone, turn.drive) }

  found
}

// No item is in more of a group's zones than the cap, so one more than that is choice enough.
fn Placer.few_of_each_group(self, drives: [Size]) -> List<Size> {
  most = @placed.policy.group_limit() else return drives
  var counts = Map<PartId?, Int>(), few = List<Size>()
  for drive in drives {
    edit count = counts.get_or_insert(@placed.group_of(drive), 0)
    if count <= most { few.push(drive) }
    count += 1
  }

  few
}

// A copy may stay in the group that it's `leaving` a drive of, even if that's at the cap.
fn Placer.may_enter(self, item: Size, leaving: Size?, group: PartId?) -> Bool {
  not @placed.is_at_cap(item, group)
    or (leaving is some(drive) and @placed.group_of(drive) == group)
}

// The free drives in the item's home zones, where going back would save a move. A copy can leave
// room behind it there if it was over the cap, or on a drive that shrank.
fn Placer.ways_back(self, item: Size, emptiest: Map<PartId, Size>) -> List<Size> {
  if @start.homes[item].all(drive => @placed.homes[item].has(drive)) { return [] }
  homes = @start.homes[item].filter(drive => not @is_contested(drive))
  homes.filter_map(drive => emptiest.get(@start.zone_of(drive)))
}

// Takes the item's copy off the drive, if it can go to one of the `free` drives.
fn Placer.vacate(edit self, item: Size, drive: Size, free: [Size]) -> Bool {
  claim is_same_job(old self, self) and has_same_counts(old self, self)
  claim result or identical(self, old self)

  target = free.first_where(it => {
    @placed.could_take_but_for_cap(item, it) and @may_enter(item, drive, @placed.group_of(it))
  }) else return false

  own = @reclaim(item, target)
  @relocate(item, drive, own)
  true
}

// The link's item has left its drive, so each one before it in the chain moves up. Returns the
// drive that's freed.
fn Placer.shift(edit self, links: [Link], last: Size) -> Size {
  claim is_same_job(old self, self) and has_same_counts(old self, self)

  var vacated = links[last]
  while vacated.leaves_to is some(at) {
    link = links[at]
    drive = @reclaim(link.item, vacated.drive)
    @relocate(link.item, link.drive, drive)
    vacated = link
  }

  vacated.drive
}

fn Placer.relocate(edit self, item: Size, from: Size, to: Size) {
  claim is_same_job(old self, self) and has_same_counts(old self, self)

  @placed.remove(item, from)
  @count_newcomer(item, from, -1)
  @store(item, to)
}

// Returns the drive that the item should use in the zone of `freed`. A copy that's coming back to
// the zone where it started gets its own drive again, so that it needn't move after all.
fn Placer.reclaim(edit self, item: Size, freed: Size) -> Size {
  claim is_same_job(old self, self) and has_same_counts(old self, self)

  zone = @start.zone_of(freed)
  home = @start.homes[item].first_where(drive => @start.zone_of(drive) == zone) else return freed
  if @placed.has_room(home) { return home }
  if @is_contested(home) { return freed }

  for other in 0..@placed.homes.size {
    if @placed.homes[other].has(home) and not @start.homes[other].has(home) {
      @relocate(other, home, freed)
      break
    }
  }

  home
}

// Adds a link for each copy that could give its place to `item`. Going back to a zone that the item
// has left saves a move.
fn Placer.widen(self, edit search: Search, item: Size, cost: Int, leaves_to: Size?) {
  leaving = leaves_to.map(at => search.links[at].drive)
  var entered = Map<PartId, Int>()
  for drive in @start.homes[item] {
    if @is_contested(drive) {
      @contest(edit search, item, drive, cost, leaves_to)
      continue
    }

    zone = @start.zone_of(drive)
    if @placed.has_copy_in(item, zone) or not @may_enter(item, leaving, @placed.group_of(drive)) {
      continue
    }

    if search.enter(zone, cost - 1) { entered[zone] = cost - 1 }
  }

  if not search.untried.has(cost) { search.untried[cost] = search.destinations }
  zones = @try_zones(edit search.untried[cost], item, leaving)
  for zone in zones {
    if search.enter(zone, cost) { entered[zone] = cost }
  }

  if entered.is_empty() { return }
  for other, held in @placed.homes {
    for drive in held {
      on_entry = entered.get(@placed.zone_of(drive)) else continue
      on_exit = if @start.homes[other].has(drive) { on_entry + 1 } else { on_entry }
      @add_link(edit search, Link { item: other, drive, cost: on_exit, leaves_to })
    }
  }
}

// An item needs only its cheapest link, unless this copy has places to go that its others don't. It
// does in a group that's at the cap, or in the zone of a drive that it had to leave.
fn Placer.add_link(self, edit search: Search, link: Link) {
  if link.cost < search.items[link.item] {
    search.items[link.item] = link.cost
  } else if not @placed.is_at_cap(link.item, @placed.group_of(link.drive))
      and not @is_beside_its_home(link.item, link.drive) {
    return
  }

  search.links.push(link)
}

// Takes out the zones that the item can go to. Few are left after the first item has tried them.
fn Placer.try_zones(self, edit untried: List<Group>, item: Size, leaving: Size?) -> List<PartId> {
  var found = List<PartId>()
  for edit group in untried {
    if not @may_enter(item, leaving, group.id) { continue }
    for zone in group.zones {
      if not @placed.has_copy_in(item, zone) { found.push(zone) }
    }

    if not found.is_empty() { group.zones.retain(zone => @placed.has_copy_in(item, zone)) }
  }

  if not found.is_empty() { untried.retain(group => not group.zones.is_empty()) }
  found
}
