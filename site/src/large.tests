// Clusters near the page's limits, in which no change may keep the page busy for long.
import random
import tasks
import ./cluster { Cluster, Level }
import ./drives { drives_of }
import ./moves
import ./naming
import ./outage
import ./placing
import ./plan { Plan }
import ./policy { Cap, Policy }
import ./resizes
import ./space

// A test counts this time in steps, so it's the same on any machine.
fn quickly<T: Owned + Copy>(work: fn() -> T) -> T {
  tasks.isolated(limits: tasks.Limits { cpu: :total(2s) }, work)
}

// A change may take longer under a cap.
fn in_a_few_seconds<T: Owned + Copy>(work: fn() -> T) -> T {
  tasks.isolated(limits: tasks.Limits { cpu: :total(5s) }, work)
}

// Each rack is its number of machines, the drives in each of those, and the size of each drive.
fn site_of(racks: [(Int, Int, Int)]) -> Cluster {
  var built = Cluster()
  site = built.add(none, :site, "site")
  for (machines, drives, gb) in racks {
    rack = built.add(site, :rack, "rack")
    for _ in 0..machines {
      machine = built.add(rack, :machine, "machine")
      for _ in 0..drives { _ = built.add(machine, :drive, "drive", gb: gb) }
    }
  }

  built
}

test "a move is quick when the only free space is on hundreds of drives in two big racks" {
  equipment = site_of([
    (3, 24, 1000),
    (3, 4, 8000),
    (6, 24, 1000),
    (34, 12, 2000),
    (3, 8, 16_000),
    (1, 4, 8000),
    (53, 12, 1000),
  ])
  policy = Policy { copies: 5, item_count: 2000, item_gb: 250 }
  placed = placing.place(drives_of(equipment), policy)
  racks = equipment.at_level(:rack)
  machine = equipment.children(racks[4].id)[1]
  start = Plan { equipment, policy }
  change = quickly(() => moves.consider(start, placed, machine.id, racks[0].id))
  expect change?.kind is some(:move(move)) and (move.carried, move.clashes) == (512, 98)
}

// Two racks have most of the drives, and the small ones leave the sample short of room.
fn lopsided(edit chance: random.Rng) -> Plan {
  var racks = List<(Int, Int, Int)>()
  for _ in 0..2 {
    racks.push((20 + chance.below(25), 12, 1000 * (1 + chance.below(4))))
  }

  for _ in 0..2 + chance.below(4) {
    racks.push((2 + chance.below(4), 8, 1000 * (1 + chance.below(8))))
  }

  level = if chance.below(4) > 0 { Level.rack } else { Level.all[chance.below(4)] }
  policy = Policy { copies: 3 + chance.below(3), level, item_count: 2000, item_gb: 250 }
  Plan { equipment: site_of(racks), policy }
}

test "spreading, moving and rebuilding are quick in a large lopsided cluster" (seed: u32) {
  var chance = random.new(seed)
  start = lopsided(edit chance)
  (machines, racks) = (start.equipment.at_level(:machine), start.equipment.at_level(:rack))
  (machine, rack) = (machines[chance.below(machines.size)], racks[chance.below(racks.size)])

  placed = quickly(() => placing.place(drives_of(start.equipment), start.policy))
  expect quickly(() => moves.consider(start, placed, machine.id, rack.id)) is not none
  expect quickly(() => outage.assess(placed, [rack.id])).fates.size == 2000
}

// The racks are shared out among a few sites, and the sample about fills what the cap allows.
fn lopsided_under_a_cap(edit chance: random.Rng) -> Plan {
  var equipment = lopsided(edit chance).equipment
  for _ in 0..1 + chance.below(2) { _ = equipment.add(none, :site, "site") }
  sites = equipment.at_level(:site)
  for rack in equipment.at_level(:rack) {
    _ = equipment.move(rack.id, sites[chance.below(sites.size)].id)
  }

  (copies, level) = (3 + chance.below(3), Level.all[1 + chance.below(3)])
  cap = Cap { level: Level.all[chance.below(Int(level))], copies: 1 + chance.below(copies - 1) }
  policy = Policy { copies, level, cap, item_count: 2000 }
  usable = space.measure(drives_of(equipment), policy).usable
  Plan { equipment, policy: Policy { ..policy, item_gb: max(100, usable / 2000) } }
}

test "spreading, moving and rebuilding take a few seconds at most under a cap" (seed: u32) {
  var chance = random.new(seed)
  start = lopsided_under_a_cap(edit chance)
  (racks, sites) = (start.equipment.at_level(:rack), start.equipment.at_level(:site))
  (rack, site) = (racks[chance.below(racks.size)], sites[chance.below(sites.size)])

  placed = in_a_few_seconds(() => placing.place(drives_of(start.equipment), start.policy))
  expect in_a_few_seconds(() => moves.consider(start, placed, rack.id, site.id)) is not none
  expect in_a_few_seconds(() => outage.assess(placed, [rack.id])).fates.size == 2000
}

// The new size is from half of what the part's drives hold on average, to twice that.
test "a change of size takes a few seconds at most, with or without a cap" (seed: u32) {
  var chance = random.new(seed)
  start = if seed % 2 == 0 { lopsided(edit chance) } else { lopsided_under_a_cap(edit chance) }
  placed = placing.place(drives_of(start.equipment), start.policy)
  part = placed.drives[chance.below(placed.drives.size)].zone(Level.all[chance.below(2)])
  held = placed.copies_under(part) * start.policy.item_gb
  gb = held / placed.drives.count(drive => drive.is_under(part)) * (5 + chance.below(16)) / 10
  expect in_a_few_seconds(() => resizes.consider(start, placed, part, gb)) succeeds
}

test "a change of size is quick when hundreds of copies on a few huge drives step aside" {
  equipment = site_of([9, 9, 9, 15, 6, 9, 13, 11, 7, 11].map(size => (1, 1, 1000 * size)))
  policy = Policy { copies: 5, item_count: 2000, item_gb: 11 }
  placed = placing.place(drives_of(equipment), policy)
  start = Plan { equipment, policy }
  change = quickly(() => resizes.consider(start, placed, placed.drives[6].id, 23_000))
  expect change?.kind is some(:resize(resize)) and resize.gained == 2000 - 1181
}

test "a change of size is quick when 1,600 items each take the place of a spare copy" {
  equipment = site_of([(25, 4, 80_000), (25, 4, 20_000)])
  (all, policy) = (drives_of(equipment), Policy { copies: 5, level: :machine, item_count: 2000 })

  // Each item has all five of its copies in one rack.
  pinned = List.filled_by(2000, item => List.filled_by(5, n => {
    all[100 * Int(item >= 1600) + (item + 20 * n) % 100].id
  }))

  placed = placing.place(all, policy, pinned)
  change = quickly(() => resizes.consider(Plan { equipment, policy }, placed, all[0].rack, 10))
  expect change?.transfers.size == 8000 + 1600
  expect change?.kind is some(:resize(resize)) and resize.emptied == 0
}

test "naming is quick when the outline is full of namesakes" {
  equipment = site_of([each((1, 1497, 1000), (749, 1, 1000))])
  expect quickly(() => naming.distinct_names(equipment, :machine)).size == 1500
}
