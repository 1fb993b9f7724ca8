import ./capacity { usable }
import ./drives { drives_of }
import ./small { Case }

fn one_drive_in_each_rack(sizes: [Int]) -> List<Drive> {
  List.filled_by(sizes.size, n => Drive {
    id: n,
    machine: 10 + n,
    rack: 20 + n,
    site: 30,
    gb: sizes[n],
  })
}

test "as many copies are placed, and as many items made whole, as there's room for" (case: Case) {
  all = drives_of(case.equipment())
  placed = place(all, case.wanted())
  (rooms, count) = (case.rooms(all), case.item_count)
  expect placed.placed_count() == min(count * case.copies, rooms.sum(room => min(room, count)))
  whole = placed.homes.count(held => held.size == case.copies)
  expect whole == min(count, usable(rooms, case.copies))
}

test "no earlier arrangement costs a copy" (case: Case, earlier: List<List<small.Pick>>) {
  all = drives_of(case.equipment())
  ids = earlier.map(held => held.filter_map(drive => all.get(drive)?.id))
  expect place(all, case.wanted(), ids).placed_count() == place(all, case.wanted()).placed_count()
}

test "nothing moves if nothing has changed" (case: Case) {
  placed = place(drives_of(case.equipment()), case.wanted())
  expect place(placed.drives, placed.policy, placed.home_ids()) == placed
}

test "a copy steps aside when the only free space is in a zone that has the item" {
  all = one_drive_in_each_rack([1000, 1000, 2000])
  placed = place(all, Policy { copies: 2, item_count: 2 }, [[0, 1], [2]])
  expect placed.homes == [[1, 2], [2, 0]]
}

test "two copies step aside in turn when one isn't enough" {
  all = one_drive_in_each_rack([1000, 2000, 3000])
  kept = keep(all, Policy { item_count: 3 }, [[0, 2], [1], [1, 2]])
  expect restore(kept, [2, 1, 3]).homes == [[2, 1], [2], [1, 2, 0]]
}

test "drives fill in proportion to their sizes" {
  all = one_drive_in_each_rack([100_000, 200_000, 300_000])
  expect place(all, Policy { copies: 1, item_count: 300 }).loads == [50, 100, 150]
}
