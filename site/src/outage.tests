import ./drives { drives_of }
import ./examples { Example }
import ./policy { Policy }
import ./reference
import ./small { Case, Pick }

// Drive n is alone in rack 20 + n. The last of the four items is not stored.
fn three_racks(last_gb: Int) -> Layout {
  all = [
    Drive { id: 1, machine: 11, rack: 21, site: 31, gb: 3000 },
    Drive { id: 2, machine: 12, rack: 22, site: 31, gb: 3000 },
    Drive { id: 3, machine: 13, rack: 23, site: 32, gb: last_gb },
  ]
  keeping.keep(all, Policy { copies: 2, item_count: 4 }, [[1, 2], [2, 3], [1, 3]])
}

test "the copies of a failed rack are rebuilt if there's room" {
  found = assess(three_racks(3000), [21])
  expect found.fates == [:rebuilt, :untouched, :rebuilt, :untouched]
  expect (found.to_rebuild, found.no_room, found.displaced) == (2, 0, 0)
}

test "free space in a zone that has the item already is no help to a rebuild" {
  found = assess(three_racks(2000), [21])
  expect found.fates == [:stuck, :untouched, :rebuilt, :untouched]
  expect (found.to_rebuild, found.no_room) == (2, 1)
}

test "an item is lost to one site, or to branches of different levels, and isn't rebuilt" {
  failed: List<PartId> = each([31], [1, 22], [11, 2, 31])
  found = assess(three_racks(9000), failed)
  expect found.fates == [:lost, :stuck, :stuck, :untouched]
  expect found.recovered.homes[0].is_empty() and found.to_rebuild == 2
}

test "recovery succeeds just when what survives would fit on what's left" (
  case: Case,
  picks: [Pick],
) {
  placed = placing.place(drives_of(case.equipment()), case.wanted())
  if not placed.unplaced().is_empty() { return }

  failed = picks.map(small.machine_id)
  found = assess(placed, failed)
  working = placed.drives.filter(drive => not failed.has(drive.machine))
  surviving = case.item_count - found.count(:lost)
  expect (found.no_room == 0) == (surviving <= case.whole_items(working))
  expect (found.no_room == 0) == (found.count(:stuck) == 0)
}

test "no healthy copy moves if the rebuilt ones can be arranged around them" {
  even = Example.even.plan()
  placed = placing.place(drives_of(even.equipment), Policy { ..even.policy, item_count: 96 })
  found = assess(placed, [even.equipment.at_level(:rack)[2].id])
  expect (found.to_rebuild, found.no_room, found.displaced) == (38, 0, 0)
}

fn expect_as_modeled(case: Case, failed: [PartId]) {
  equipment = case.equipment()
  placed = placing.place(drives_of(equipment), case.wanted())
  working =
    placed.drives.filter(it => equipment.path_to(it.id).all(part => not failed.has(part.id)))
  left = placed.home_ids().map(held => held.filter(id => working.any(drive => drive.id == id)))
  worths = List.filled_by(left.size, item => {
    List.filled(if left[item].is_empty() { 0 } else { placed.homes[item].size }, 1)
  })

  best = reference.best(working, placed.policy, left, worths)

  found = assess(placed, failed)
  (wanted, healthy) = (worths.sum(it => it.size), left.sum(it => it.size))
  expect found.to_rebuild == wanted - healthy
  expect found.no_room == wanted - best.counts.sum()
  expect found.displaced == healthy - best.stayed
  expect found.recovered.drives == working
  for item, held in found.recovered.homes {
    expect held.is_empty() == left[item].is_empty()
    expect (found.fates[item] == :stuck) == (held.size < worths[item].size)
  }
}

// These are the ids of every site, rack and machine, and of the first few drives.
type Branch = Int where 1 <= it <= 22

test "the drill's three counts are the model's, whatever fails" (case: Case, failed: [Branch]) {
  expect_as_modeled(case, failed.map(id => PartId(id)))
}

test "the drill's three counts are the model's in a crowded cluster" (seed: u32, failed: Branch) {
  expect_as_modeled(small.crowded_either_way(seed), [failed])
}

test "with no cap, full zones are blamed just when larger drives would help, else too few" (
  seed: u32,
  failed: [Branch],
) {
  case = small.crowded(seed)
  off = failed.map(id => PartId(id))
  placed = placing.place(drives_of(case.equipment()), case.wanted())
  larger = placed.drives.map(drive => Drive { ..drive, gb: 1000 })
  still_short = assess(keeping.keep(larger, placed.policy, placed.home_ids()), off).no_room

  found = assess(placed, off)
  expect found.obstacles(placed).has(:full_zones) == (still_short < found.no_room)
  expect found.obstacles(placed).has(:too_few_zones) == (still_short > 0)
}

test "the cap is blamed just when lifting it would let a copy straight in" (
  seed: u32,
  failed: [Branch],
) {
  case = small.capped(seed)
  off = failed.map(id => PartId(id))
  placed = placing.place(drives_of(case.equipment()), case.wanted())
  found = assess(placed, off)
  (working, rebuilt) = (found.recovered.drives, found.recovered.home_ids())
  var lifted = keeping.keep(working, placed.policy.without_cap(), rebuilt), gains = false
  for item, told in found.fates {
    for drive in 0..working.size {
      if told == :stuck and lifted.add(item, drive) { gains = true }
    }
  }

  obstacles = found.obstacles(placed)
  expect obstacles.has(:cap) == gains
  expect obstacles.is_empty() == (found.no_room == 0)

  larger = placed.drives.map(drive => Drive { ..drive, gb: 1000 })
  still_short = assess(keeping.keep(larger, placed.policy, placed.home_ids()), off).no_room
  if gains or still_short < found.no_room {
    expect obstacles.has(:full_zones) == (still_short < found.no_room)
  }
}
