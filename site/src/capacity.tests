type Room = Int where 0 <= it <= 12

expect usable([10, 10, 10], 3) == 10
expect usable([100, 10, 10], 3) == 10
expect usable([100, 10, 10], 2) == 20
expect usable([100, 90, 10, 5], 3) == 15
expect usable([10, 10, 10, 10], 3) == 13
expect usable([100, 100], 3) == 0
expect usable([], 1) == 0

expect usable_after_worst_loss([10, 100, 20, 30], 2) == 30
expect usable_after_worst_loss([10, 10, 10], 3) == 0
expect usable_after_worst_loss([], 1) == 0

expect needed_to_balance([100, 10, 10], 2) == 80
expect needed_to_balance([10, 10, 10], 2) == 0

// Stores one item after another in the emptiest zones, which is known to be the best way.
fn count_by_filling(rooms: [Room], copies: Copies) -> Int {
  var left: List<Int> = rooms.map(room => Int(room)), stored = 0
  loop {
    left.sort_by(room => -room)
    if left.size < copies or left[copies - 1] == 0 { return stored }
    for zone in 0..copies { left[zone] -= 1 }
    stored += 1
  }
}

test "the usable amount is what filling the zones reaches" (rooms: List<Room>, copies: Copies) {
  expect usable(rooms.map(room => Size(room)), copies) == count_by_filling(rooms, copies)
}
