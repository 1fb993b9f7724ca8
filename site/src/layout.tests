import ./policy { Cap }

// Drives 0 and 1 are in different machines of one rack, and drive 2 is in another rack.
const three_drives: List<Drive> = [
  Drive { id: 1, machine: 11, rack: 21, site: 31, gb: 2500 },
  Drive { id: 2, machine: 12, rack: 21, site: 31, gb: 2000 },
  Drive { id: 3, machine: 13, rack: 22, site: 31, gb: 2000 },
]

test "a second copy is refused in the same zone, whatever the level makes that" {
  var by_rack = Layout(three_drives, Policy { level: :rack })
  expect by_rack.add(0, 0) and not by_rack.add(0, 1) and by_rack.add(0, 2)

  var by_machine = Layout(three_drives, Policy { level: :machine })
  expect by_machine.add(0, 0) and not by_machine.add(0, 0) and by_machine.add(0, 1)

  var by_site = Layout(three_drives, Policy { level: :site })
  expect by_site.add(0, 0) and not by_site.add(0, 2)
}

test "a drive takes only whole items, and has room again once one is removed" {
  var placed = Layout(three_drives, Policy {})
  expect placed.add(0, 0) and placed.add(1, 0) and not placed.add(2, 0)
  placed.remove(0, 0)
  expect placed.add(2, 0)
}

test "the copies that have no place are listed" {
  var placed = Layout(three_drives, Policy { copies: 2, item_count: 3 })
  expect placed.add(0, 0) and placed.add(1, 0) and placed.add(1, 2)
  expect placed.unplaced() == [Shortfall { item: 0, missing: 1 }, Shortfall { item: 2, missing: 2 }]
}

test "a copy is refused in a group that's at the cap" {
  var placed = Layout(three_drives, Policy { level: :drive, cap: Cap { level: :rack, copies: 1 } })
  expect placed.add(0, 0) and not placed.add(0, 1) and placed.add(0, 2) and placed.add(1, 1)
}
