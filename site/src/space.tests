import ./drives { drives_of }
import ./example_ids { bergen, oslo }
import ./examples { Example }
import ./moves
import ./outage
import ./placing
import ./plan { Plan }
import ./policy { Cap }
import ./reference
import ./small { Case }

fn lopsided(level: Level, copies: Copies) -> Space {
  measure(drives_of(Example.lopsided.plan().equipment), Policy { level, copies })
}

// The big rack has one copy of everything, so the other 136 TB have to hold two.
test "a rack that outweighs the rest strands its excess" {
  found = lopsided(:rack, 3)
  expect found.zones.values() == [224_000, 48_000, 64_000, 24_000]
  expect (found.usable, found.extra_copies(), found.stranded()) == (68_000, 136_000, 156_000)
  expect (found.safe_to_fill, found.to_balance) == (24_000, 312_000)
}

test "a lopsided rack strands nothing when only the machines have to differ" {
  found = lopsided(:machine, 3)
  expect (found.usable, found.stranded()) == (120_000, 0)
}

test "with fewer zones than copies, everything is stranded" {
  found = lopsided(:site, 3)
  expect (found.usable, found.stranded()) == (0, 360_000)
}

test "adding what's advised leaves nothing stranded, and adding less doesn't" (case: Case) {
  // The page gives no such advice under a cap.
  wanted = case.wanted().without_cap()
  var all = drives_of(case.equipment())
  before = measure(all, wanted)
  if before.stranded() == 0 { return }

  largest = before.zones.values().max() else 0
  shortage = each(0, 1)
  var to_buy = before.to_balance - shortage
  while to_buy > 0 {
    (id, gb) = (5000 + all.size, min(to_buy, largest))
    all.push(Drive { id, machine: id, rack: id, site: id, gb })
    to_buy -= gb
  }

  expect (measure(all, wanted).stranded() == 0) == (shortage == 0)
}

test "what's safe to store is rebuilt after any one zone fails, and no more is" (case: Case) {
  all = drives_of(case.equipment())
  found = measure(all, case.wanted())
  excess = each(0, 1)
  if case.copies == 1 or found.safe_to_fill + excess > min(found.usable, 100) { return }

  wanted = Policy { ..case.wanted(), item_count: found.safe_to_fill + excess, item_gb: 1 }
  placed = placing.place(all, wanted)
  expect found.zones.all((zone, _) => outage.assess(placed, [zone]).no_room == 0) == (excess == 0)
}

// After a move, the copies are no longer where a fresh spread would put them.
test "a sample within the safe count recovers from any one zone, even after a move" (
  seed: u32,
  machine: small.Pick,
  rack: small.Pick,
) {
  case = small.crowded_either_way(seed)
  var equipment = case.equipment()
  expect equipment.move(small.machine_id(machine), small.rack_id(rack))
  all = drives_of(equipment)
  safe = measure_in_items(all, case.wanted()).safe_to_fill
  for item_count in 0..=safe + 1 {
    wanted = Policy { ..case.wanted(), item_count }
    before = Plan { equipment: case.equipment(), policy: wanted }
    spread = placing.place(drives_of(before.equipment), wanted)
    move = moves.consider(before, spread, small.machine_id(machine), small.rack_id(rack))
    placed = placing.place(all, wanted, move?.outcome.pinned else panic("refused"))
    recovers = placed.unplaced().is_empty()
      and all.all(drive => outage.assess(placed, [drive.zone(case.level)]).no_room == 0)
    expect recovers == (item_count <= safe)
  }
}

test "the items that there's room for are all placed, and one more isn't" (case: Case) {
  all = drives_of(case.equipment())
  excess = each(0, 1)
  item_count = items_that_fit(all, case.wanted()) + excess
  placed = placing.place(all, Policy { ..case.wanted(), item_count })
  expect placed.unplaced().is_empty() == (excess == 0)
}

fn lopsided_with(level: Level, cap: Cap) -> Space {
  measure(drives_of(Example.lopsided.plan().equipment), Policy { level, cap })
}

// Bergen's 88 TB have to hold one copy of everything.
test "a group that outweighs the rest strands what it has beyond the cap" {
  found = lopsided_with(:machine, Cap { level: :site, copies: 2 })
  expect (found.usable, found.extra_copies(), found.stranded()) == (88_000, 176_000, 96_000)
  expect (found.stranded_in_group(oslo), found.stranded_in_group(bergen)) == (96_000, 0)
  expect found.safe_to_fill == 56_000
}

// Oslo's racks can hold 68 and 48 TB, which is within the cap.
test "a group strands what its zones do, even if the cap strands nothing" {
  found = lopsided_with(:rack, Cap { level: :site, copies: 2 })
  expect (found.usable, found.stranded_in_group(oslo), found.beyond_cap(oslo))
    == (68_000, 156_000, 0)
}

test "an idle cap changes no size" {
  cap = each(
    Cap { level: :site, copies: 3 },
    Cap { level: :rack, copies: 1 },
    Cap { level: :machine, copies: 1 },
  )
  expect lopsided_with(:rack, cap) == lopsided(:rack, 3)
}

test "under a cap, the sizes are the model's, and the groups strand all that's stranded" (
  seed: u32,
) {
  case = small.capped(seed)
  (all, wanted) = (drives_of(case.equipment()), case.wanted())
  found = measure(all, wanted)
  expect found.usable == reference.usable(all, wanted)
  expect found.safe_to_fill
    == found.zones.keys()
      .map(lost => {
        reference.usable(all.filter(drive => not drive.is_under(lost)), wanted)
      })
      .min()

  groups = found.groups.keys().filter_map(group => group)
  expect groups.sum(group => found.stranded_by(group)) == found.stranded()
  expect found.places() == reference.healthy_count(all, wanted, all.map(drive => drive.id))
}
