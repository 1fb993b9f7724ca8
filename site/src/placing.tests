import random
import ./drives { drives_of }
import ./keeping { keep }
import ./policy { Cap }
import ./reference
import ./small { Case }

fn one_drive_in_each_rack(sizes: [Int]) -> List<Drive> {
  List.filled_by(sizes.size, n => Drive {
    id: n,
    machine: 10 + n,
    rack: 20 + n,
    site: 30,
    gb: sizes[n],
  })
}

test "as many copies are placed, and as many items made whole, as there's room for" (case: Case) {
  all = drives_of(case.equipment())
  placed = place(all, case.wanted())
  count = case.item_count
  expect placed.placed_count() == min(count * case.copies, case.room_for(all, count))
  whole = placed.homes.count(held => held.size == case.copies)
  expect whole == min(count, case.whole_items(all))
}

test "no earlier arrangement costs a copy" (case: Case, earlier: List<List<small.Pick>>) {
  all = drives_of(case.equipment())
  ids = earlier.map(held => held.filter_map(drive => all.get(drive)?.id))
  expect place(all, case.wanted(), ids).placed_count() == place(all, case.wanted()).placed_count()
}

test "placing a layout again from its own record moves nothing" (case: Case) {
  placed = place(drives_of(case.equipment()), case.wanted())
  expect place(placed.drives, placed.policy, placed.home_ids()) == placed
}

test "a copy steps aside when the only free space is in a zone that has the item" {
  all = one_drive_in_each_rack([1000, 1000, 2000])
  placed = place(all, Policy { copies: 2, item_count: 2 }, [[0, 1], [2]])
  expect placed.homes == [[1, 2], [2, 0]]
}

test "two copies step aside in turn when one isn't enough" {
  all = one_drive_in_each_rack([1000, 2000, 3000])
  kept = keep(all, Policy { item_count: 3 }, [[0, 2], [1], [1, 2]])
  expect restore(kept, [2, 1, 3]).homes == [[2, 1], [2], [1, 2, 0]]
}

test "drives fill in proportion to their sizes" {
  all = one_drive_in_each_rack([100_000, 200_000, 300_000])
  expect place(all, Policy { copies: 1, item_count: 300 }).loads == [50, 100, 150]
}

// Drives 2n and 2n + 1 share a rack, and their sizes count items.
fn two_drives_in_each_rack(sizes: [Int], homes: [List<PartId>]) -> Layout {
  all = List.filled_by(sizes.size, id => {
    Drive { id, machine: 20 + id, rack: 40 + id / 2, site: 50, gb: sizes[id] }
  })

  keep(all, Policy { copies: 5, item_count: homes.size, item_gb: 1 }, homes)
}

// Each item is in most of a few racks, and only some drives have space left, so chains get long.
fn packed(edit chance: random.Rng) -> Layout {
  (rack_count, item_count) = (4 + chance.below(3), 3 + chance.below(6))
  var homes = List.filled(item_count, List<PartId>()), sizes = List<Int>()
  for edit held in homes {
    for rack in 0..rack_count {
      if chance.below(4) > 0 { held.push(2 * rack + chance.below(2)) }
    }
  }

  for id in 0..2 * rack_count {
    sizes.push(homes.count(held => held.has(id)) + if id < 4 { chance.below(2) } else { 0 })
  }

  two_drives_in_each_rack(sizes, homes)
}

fn expect_restored_as_modeled(start: Layout, targets: [Size]) {
  worths = targets.map(target => List.filled(target, 1))
  best = reference.best(start.drives, start.policy, start.home_ids(), worths)

  restored = restore(start, targets)
  expect restored.placed_count() == best.counts.sum()
  expect start.transfers_to(restored).size == start.placed_count() - best.stayed

  // It makes no difference if the full drives have shrunk, by copies that nobody wants back.
  larger = with_a_copy_more_on_each_full_drive(start)
  padded = targets + List.filled(larger.homes.size - targets.size, Size(0))
  refitted = refill(larger, larger.resized(start.drives), padded)
  expect refitted.placed_count() == best.counts.sum()
  expect start.transfers_to(refitted).size == start.placed_count() - best.stayed
}

fn with_a_copy_more_on_each_full_drive(start: Layout) -> Layout {
  var all = copy start.drives, homes = start.home_ids()
  for at, drive in start.drives {
    if start.has_room(at) { continue }
    all[at].gb += start.policy.item_gb
    homes.push([drive.id])
  }

  keep(all, Policy { ..start.policy, item_count: homes.size }, homes)
}

test "restoring places as many copies as the model, and moves as few" (seed: u32) {
  var chance = random.new(seed), targets = List<Size>()
  start = packed(edit chance)
  for held in start.homes { targets.push(min(5, held.size + chance.below(2))) }
  expect_restored_as_modeled(start, targets)
}

// The test above takes a long search to reach each of the next three cases.
test "a copy that stepped aside goes back when that saves a move" {
  start = two_drives_in_each_rack(
    [3, 4, 2, 4, 3, 3, 2, 3],
    [[1, 4, 6], [1, 3, 7], [5, 6], [0, 2, 4, 7], [1, 3, 5, 7], [0, 3, 4], [3, 5]],
  )
  expect_restored_as_modeled(start, [4, 4, 2, 5, 5, 4, 2])
}

test "a copy that goes back to its zone gets its own drive again" {
  start = two_drives_in_each_rack(
    [4, 3, 6, 2, 2, 1, 4, 2, 1, 4],
    [[1, 3, 9], [0, 2, 7, 9], [1, 2, 6, 9], [0, 2, 4, 6], [0, 2, 7, 9], [2, 5, 6, 8], [4, 6]],
  )
  expect_restored_as_modeled(start, [3, 5, 4, 5, 4, 4, 3])
}

test "three copies step aside in turn when two aren't enough" {
  start = two_drives_in_each_rack(
    [6, 1, 5, 3, 2, 2, 3, 3, 3, 2],
    [[0, 6], [0, 3, 4, 7], [0, 3, 5, 6, 9], [1, 2, 4, 7, 8], [2, 9], [0, 2, 6, 8], [0, 2, 5, 7, 8]],
  )
  expect_restored_as_modeled(start, [2, 4, 5, 5, 3, 5, 5])
}

test "in a fresh spread, the first items get their copies" (seed: u32) {
  case = small.crowded_either_way(seed)
  all = drives_of(case.equipment())
  best = reference.best_spread(all, case.wanted())
  expect place(all, case.wanted()).homes.map(held => Int(held.size)) == best.counts
}

fn expect_placed_as_modeled(all: [Drive], wanted: Policy, earlier: [List<PartId>]) {
  placed = place(all, wanted, earlier)
  best = reference.best_score(all, wanted, earlier)
  expect reference.score_of(all, wanted, earlier, placed.home_ids()) == best
  expect place(all, wanted, placed.home_ids()) == placed
}

test "from any arrangement, no copy is lost, and the fewest move to place the rest" (seed: u32) {
  case = small.crowded_either_way(seed)
  var chance = random.new(seed), start = Layout(drives_of(case.equipment()), case.wanted())
  for _ in 0..chance.below(4 * case.item_count * case.copies) {
    _ = start.add(chance.below(case.item_count), chance.below(start.drives.size))
  }

  expect_placed_as_modeled(start.drives, start.policy, start.home_ids())
}

// Each clash adds a place for itself to the other drive of a rack that has its item.
test "copies that clash are placed ahead of new ones, by the fewest moves in all" (seed: u32) {
  var chance = random.new(seed)
  start = packed(edit chance)
  var all = copy start.drives, earlier = start.home_ids()
  for edit held in earlier {
    if held.is_empty() or held.size == 5 or held[0] >= 4 or chance.below(2) == 0 { continue }
    neighbor = held[0] ^ 1
    held.push(neighbor)
    all[neighbor].gb += 1
  }

  expect_placed_as_modeled(all, start.policy, earlier)
}

// Drives 2n and 2n + 1 share a rack. Many items are whole, so they take room only by stepping
// aside.
test "the fewest move in all when the only room is in the rack where copies clash" (seed: u32) {
  var chance = random.new(seed), earlier = List<List<PartId>>()
  copies = 2 + chance.below(3)
  rack_count = copies + 1 + chance.below(2)
  for _ in 0..3 + chance.below(4) {
    var others = List.filled_by(rack_count - 1, rack => PartId(2 * rack + 2 + chance.below(2)))
    chance.shuffle(edit others)
    in_first: List<PartId> = match chance.below(3) {
      0 => []
      1 => [0]
      else => [0, 1]
    }

    earlier.push((in_first + others)[..copies - chance.below(2)])
  }

  all = List.filled_by(2 * rack_count, id => {
    gb = earlier.count(held => held.has(id)) + if id == 0 { chance.below(3) } else { 0 }
    Drive { id, machine: 20 + id, rack: 40 + id / 2, site: 50, gb }
  })

  expect_placed_as_modeled(all, Policy { copies, item_count: earlier.size, item_gb: 1 }, earlier)
}

// The first item clashes, and the second steps aside for it. For the second to get a new copy too,
// it's cheaper that the third steps aside instead.
test "a copy that stepped aside for a clash goes back, when that saves a move for a new copy" {
  all = two_drives_in_each_rack([1, 2, 1, 0, 1, 0, 1, 0], []).drives
  wanted = Policy { copies: 2, item_count: 3, item_gb: 1 }
  expect place(all, wanted, [[0, 1], [2], [4, 6]]).homes == [[0, 4], [1, 2], [6, 1]]
}

test "an idle cap changes no copy's place" (case: Case, earlier: List<List<small.Pick>>) {
  all = drives_of(case.equipment())
  cap = case.cap else return
  if Int(cap.level) < Int(case.level) and cap.copies < case.copies { return }

  ids = earlier.map(held => held.filter_map(drive => all.get(drive)?.id))
  expect place(all, case.wanted(), ids).homes == place(all, case.wanted().without_cap(), ids).homes
}

// The copies lie anywhere in a few sites, whatever the rules say, and leave little space free.
fn scattered(edit chance: random.Rng) -> (List<Drive>, Policy, List<List<PartId>>) {
  copies = 2 + chance.below(4)
  cap = Cap { level: :site, copies: 1 + chance.below(min(3, copies - 1)) }
  (site_count, rack_count) = (2 + chance.below(3), 4 + chance.below(6))
  sites = List.filled_by(rack_count, _ => PartId(60 + chance.below(site_count)))
  var earlier = List<List<PartId>>(), ids = List.filled_by(2 * rack_count, id => PartId(id))
  for _ in 0..2 + chance.below(7) {
    chance.shuffle(edit ids)
    earlier.push(ids[..copies - chance.below(2)])
  }

  all = List.filled_by(2 * rack_count, id => {
    gb = earlier.count(held => held.has(id)) + Int(chance.below(8) == 0)
    Drive { id, machine: 20 + id, rack: 40 + id / 2, site: sites[id / 2], gb }
  })

  (all, Policy { copies, cap, item_count: earlier.size, item_gb: 1 }, earlier)
}

test "the four aims decide which of the copies over the cap leave" (seed: u32) {
  var chance = random.new(seed)
  (all, wanted, earlier) = scattered(edit chance)
  expect_placed_as_modeled(all, wanted, earlier)
}

// A file can say anything about where the copies were.
test "copies that overfill their drives are placed within the cap, as fully as any" (seed: u32) {
  var chance = random.new(seed)
  (roomy, wanted, earlier) = scattered(edit chance)
  all = roomy.map(drive => Drive { ..drive, gb: max(0, drive.gb - chance.below(2)) })
  placed = place(all, wanted, earlier.map(held => held + [PartId(chance.below(20))]))
  expect placed.placed_count() == reference.best_spread(all, wanted).counts.sum()
  for held in placed.home_ids() {
    expect reference.healthy_count(all, wanted, held) == held.size
  }
}

// Drives 0 to 2 are in one site, and 3 is in another. The first item has one copy too many there,
// and the second can only use the place on drive 0 or 1, since it's on drive 2 already.
test "a copy that was there first leaves, if that makes room for another" {
  all = List.filled_by(4, id => {
    Drive { id, machine: 10 + id, rack: 20 + id, site: 30 + id / 3, gb: [1, 1, 2, 2][id] }
  })

  wanted = Policy { cap: Cap { level: :site, copies: 2 }, item_count: 1, item_gb: 1 }
  expect place(all, wanted, [[0, 1, 2]]).homes == [[0, 1, 3]]
  both = place(all, Policy { ..wanted, item_count: 2 }, [[0, 1, 2], [2, 3]])
  expect both.homes == [[1, 3, 2], [2, 3, 0]]
}

fn with_sizes(before: Layout, sizes: [Int]) -> List<Drive> {
  List.filled_by(sizes.size, at => Drive { ..before.drives[at], gb: sizes[at] })
}

fn expect_refitted_as_modeled(before: Layout, sizes: [Int]) {
  (all, earlier) = (with_sizes(before, sizes), before.home_ids())
  after = refit(before, all)
  expect reference.refit_of(earlier, after.home_ids())
    == reference.best_refit(all, before.policy, earlier)
  expect place(all, before.policy, after.home_ids()) == after
}

// Some drives shrink by a copy or two, and about as many grow.
fn nudged_sizes(before: Layout, edit chance: random.Rng) -> List<Int> {
  var sizes = List<Int>()
  odds = 1 + chance.below(4)
  for drive in before.drives {
    change = if chance.below(odds) == 0 { chance.below(5) - 2 } else { 0 }
    sizes.push(max(0, drive.gb + change * before.policy.item_gb))
  }

  sizes
}

fn tight_layout(kind: Int, seed: u32, edit chance: random.Rng) -> Layout {
  if kind == 0 { return packed(edit chance) }
  if kind == 1 {
    (all, wanted, earlier) = scattered(edit chance)
    return place(all, wanted, earlier)
  }

  case = if kind == 2 { small.crowded(seed) } else { small.capped(seed) }
  place(drives_of(case.equipment()), case.wanted())
}

test "new sizes place as many copies as the model, move as few and keep as many" (seed: u32) {
  var chance = random.new(seed)
  before = tight_layout(each(0..4), seed, edit chance)
  expect_refitted_as_modeled(before, nudged_sizes(before, edit chance))
}

// Many drives are left with one place or none, so some items lose all the drives that they were on.
test "sizes that leave about one place for each item do as well as the model" (seed: u32) {
  var chance = random.new(seed), sizes = List<Int>()
  before = tight_layout(each(0..4), seed, edit chance)
  odds = 2 + chance.below(3)
  for drive in before.drives {
    cut = min(drive.gb, chance.below(2) * before.policy.item_gb)
    sizes.push(if chance.below(odds) == 0 { drive.gb } else { cut })
  }

  expect_refitted_as_modeled(before, sizes)
}

// The tests above take a long search to reach this case.
test "a copy that left a shrunk drive for the one beside it goes back, to make room" {
  before = two_drives_in_each_rack(
    [4, 1, 4, 2, 2, 2, 3, 1],
    [[0, 2, 7], [5], [0, 3, 4, 6], [1, 2, 4], [3], [0, 2, 5, 6], [0, 6]],
  )
  expect_refitted_as_modeled(before, [1, 2, 6, 4, 3, 1, 4, 3])
}

// The only room is in the last rack, which has the second item already.
test "of the copies on a drive that shrinks, the one that has somewhere to go leaves" {
  all = one_drive_in_each_rack([2000, 1000, 2000])
  homes: List<List<PartId>> = each([[0, 1], [0, 2]], [[0, 2], [0, 1]])
  before = keep(all, Policy { copies: 2, item_count: 2 }, homes)
  after = refit(before, with_sizes(before, [1000, 1000, 2000]))
  expect before.transfers_to(after).map(it => (it.from, it.to)) == [(0, some(2))]
}

test "when every drive shrinks, each item keeps a copy before any keeps two" {
  before = place(one_drive_in_each_rack([6000, 6000, 6000]), Policy { item_count: 6 })
  after = refit(before, with_sizes(before, [2000, 2000, 3000]))
  expect after.homes.map(held => held.size) == [2, 1, 1, 1, 1, 1]
  expect before.transfers_to(after).all(it => it.to is none)
}
