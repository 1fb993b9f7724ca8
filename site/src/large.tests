// Clusters near the page's limits, in which no change may keep the page busy for long.
import tasks
import ./cluster { Cluster }
import ./drives { drives_of }
import ./moves
import ./placing
import ./plan { Plan }
import ./policy { Policy }

// A test counts this in steps, so it's the same on any machine.
const patience = tasks.Limits { cpu: :total(2s) }

// Each rack is its number of machines, the drives in each of those, and the size of each drive.
fn site_of(racks: [(Int, Int, Int)]) -> Cluster {
  var built = Cluster()
  site = built.add(none, :site, "site")
  for (machines, drives, gb) in racks {
    rack = built.add(site, :rack, "rack")
    for _ in 0..machines {
      machine = built.add(rack, :machine, "machine")
      for _ in 0..drives { _ = built.add(machine, :drive, "drive", gb: gb) }
    }
  }

  built
}

test "a move is quick when the only free space is on hundreds of drives in two big racks" {
  equipment = site_of([
    (3, 24, 1000),
    (3, 4, 8000),
    (6, 24, 1000),
    (34, 12, 2000),
    (3, 8, 16_000),
    (1, 4, 8000),
    (53, 12, 1000),
  ])
  policy = Policy { copies: 5, item_count: 2000, item_gb: 250 }
  placed = placing.place(drives_of(equipment), policy)
  racks = equipment.at_level(:rack)
  machine = equipment.children(racks[4].id)[1]
  start = Plan { equipment, policy }
  move =
    tasks.isolated(limits: patience, () => moves.consider(start, placed, machine.id, racks[0].id))
  expect (move?.carried, move?.clashes) == (512, 98)
}
