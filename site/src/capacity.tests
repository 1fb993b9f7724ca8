import ./drives { Drive }
import ./policy { Cap, CapCopies, Policy }
import ./reference

type Room = Int where 0 <= it <= 12

expect usable([[10, 10, 10]], none, 3) == 10
expect usable([[100, 10, 10]], none, 3) == 10
expect usable([[100, 10, 10]], none, 2) == 20
expect usable([[100, 90, 10, 5]], none, 3) == 15
expect usable([[10, 10, 10, 10]], none, 3) == 13
expect usable([[100, 100]], none, 3) == 0
expect usable([[]], none, 1) == 0

expect usable_after_worst_loss([[10, 100, 20, 30]], none, 2) == 30
expect usable_after_worst_loss([[10, 10, 10]], none, 3) == 0
expect usable_after_worst_loss([[]], none, 1) == 0

expect needed_to_balance([100, 10, 10], 2) == 80
expect needed_to_balance([10, 10, 10], 2) == 0

// Stores one item after another in the emptiest zones, which is known to be the best way.
fn count_by_filling(rooms: [Room], copies: Copies) -> Int {
  var left: List<Int> = rooms.map(room => Int(room)), stored = 0
  loop {
    left.sort_by(room => -room)
    if left.size < copies or left[copies - 1] == 0 { return stored }
    for zone in 0..copies { left[zone] -= 1 }
    stored += 1
  }
}

test "the usable amount is what filling the zones reaches" (rooms: List<Room>, copies: Copies) {
  expect usable([rooms.map(room => Size(room))], none, copies) == count_by_filling(rooms, copies)
}

expect usable([[10, 10, 10], [10, 10, 10]], 2, 3) == 20
expect usable([[10, 10, 10], [4]], 2, 3) == 4
expect usable([[10, 10, 10], [10, 10, 10]], 1, 3) == 0

// The worst loss is in the small group.
expect usable_after_worst_loss([[10, 10, 10, 10], [5, 5]], 2, 3) == 5

// Lays a drive out for each zone, and has the slow model place one more item until one isn't whole.
fn count_by_placing(groups: [List<Size>], cap: CapCopies, copies: Copies) -> Int {
  var all = List<Drive>()
  for site, rooms in groups {
    for gb in rooms {
      id = 10 + all.size
      all.push(Drive { id, machine: id, rack: id, site, gb })
    }
  }

  var wanted = Policy { copies, cap: Cap { level: :site, copies: cap }, item_count: 1, item_gb: 1 }
  while reference.best_spread(all, wanted).counts.all(count => count == copies) {
    wanted.item_count += 1
  }

  wanted.item_count - 1
}

type FewRooms = List<Few> where it.size <= 3
type Few = Int where 0 <= it <= 4

test "under a cap, the usable amount is what the slow model can place" (
  rooms: (FewRooms, FewRooms, FewRooms),
  cap: CapCopies,
  copies: Copies,
) {
  groups = [rooms.0, rooms.1, rooms.2].map(group => group.map(room => Size(room)))
  expect usable(groups, Copies(cap), copies) == count_by_placing(groups, cap, copies)
}
