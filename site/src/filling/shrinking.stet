// Filling when some drives have become too small for their copies. Such a drive starts out empty,
// so that the search can choose which of its copies stay.
part of filling

// As `fill`, but `so_far` lacks all the copies of `start` whose drives have become too small.
pub fn refill(start: Layout, so_far: Layout, targets: [Size]) -> Layout {
  require targets.size == so_far.homes.size
  claim is_filled(so_far, result, targets)

  shrunk = shrunk_between(start, so_far)
  if shrunk.drives.is_empty() { return fill(start, so_far, targets) }

  var placer = Placer(start, so_far, targets), round = Round.back_home
  placer.shrunk = shrunk
  while can_place_more(placer.placed, targets) {
    invariant is_under_way(placer, so_far, targets)

    placer.give_back(round)
    round = placer.run_round(round)
  }

  placer.placed
}

// The drives that have become too small, and for each item that was on any, which ones.
type Shrunk { drives: Map<Size, ShrunkDrive> = Map(), homes: Map<Size, List<Size>> = Map() }

// `own_items` started on the drive. `newcomers` counts the copies of others that it has now.
data ShrunkDrive { own_items: List<Size> = [], newcomers: Int = 0 }

fn shrunk_between(start: Layout, now: Layout) -> Shrunk {
  var shrunk = Shrunk {}
  for item, held in start.homes {
    for drive in held {
      if start.fits_on(drive, now.drives) { continue }
      shrunk.drives.get_or_insert(drive, ShrunkDrive {}).own_items.push(item)
      shrunk.homes.get_or_insert(item, []).push(drive)
    }
  }

  shrunk
}

// Places the copies that the items had before. Every item's first comes ahead of any item's second,
// and so on.
fn Placer.give_back(edit self, round: Round) {
  claim is_progress(old self, self)

  for count in 0..@placed.policy.copies {
    for item in 0..@targets.size {
      had = min(@start.homes[item].size, @targets[item])
      if @placed.homes[item].size != count or count >= had { continue }
      if @find_place(item, round) is some(drive) { @store(item, drive) }
    }
  }
}

// Finds a place that saves a move, which fills the shrunk drives with copies of their own. So a
// chain has to cost less than nothing, and can't take a copy to a zone that's new to it.
fn Placer.find_way_home(edit self, item: Size) -> Size? {
  claim is_same_job(old self, self) and has_same_counts(old self, self)

  open = @start.homes[item].first_where(drive => @placed.can_take(item, drive))
  if open is none { @make_room(item, -1, []) } else { open }
}

fn Placer.count_newcomer(edit self, item: Size, drive: Size, change: Int) {
  if edit @shrunk.drives.get(drive) is some(it) and not @start.homes[item].has(drive) {
    it.newcomers += change
  }
}

// The drive has shrunk, and is full of its own copies. So another of those can only come back in
// place of one of them, whatever room is made in the rest of the zone.
fn Placer.is_contested(self, drive: Size) -> Bool {
  @shrunk.drives.get(drive)?.newcomers == 0 and not @placed.has_room(drive)
}

// Adds a link for each copy that could give `item` its contested `home` back. That saves one move
// and costs another.
fn Placer.contest(self, edit search: Search, item: Size, home: Size, cost: Int, leaves_to: Size?) {
  (leaving, zone) = (leaves_to.map(at => search.links[at].drive), @placed.zone_of(home))
  is_allowed = if leaving is some(drive) and @placed.zone_of(drive) == zone {
    drive != home
  } else {
    not @placed.has_copy_in(item, zone) and @may_enter(item, leaving, @placed.group_of(home))
  }

  if not is_allowed or not search.enter(@placed.drives[home].id, cost - 1) { return }
  for other in @shrunk.drives[home].own_items {
    if not @placed.homes[other].has(home) { continue }
    @add_link(edit search, Link { item: other, drive: home, cost, leaves_to })
  }
}

// The copy on `drive` is in the zone of a shrunk drive that it had to leave, and could go back to.
fn Placer.is_beside_its_home(self, item: Size, drive: Size) -> Bool {
  homes = @shrunk.homes.get(item) else return false
  homes.any(home => home != drive and @placed.zone_of(home) == @placed.zone_of(drive))
}
