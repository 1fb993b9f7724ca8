import ./drives { drives_of }
import ./examples { Example }

fn lopsided(level: Level, copies: Copies) -> Space {
  measure(drives_of(Example.lopsided.plan().equipment), level, copies)
}

// The big rack has one copy of everything, so the other 136 TB have to hold two.
test "a rack that outweighs the rest strands its excess" {
  found = lopsided(:rack, 3)
  expect found.zones.values() == [224_000, 48_000, 64_000, 24_000]
  expect (found.usable, found.extra_copies(), found.stranded()) == (68_000, 136_000, 156_000)
  expect (found.safe_to_fill, found.to_balance) == (24_000, 312_000)
}

test "the same drives strand nothing when only the machines have to differ" {
  found = lopsided(:machine, 3)
  expect (found.usable, found.stranded()) == (120_000, 0)
}

test "with fewer zones than copies, everything is stranded" {
  found = lopsided(:site, 3)
  expect (found.usable, found.stranded()) == (0, 360_000)
}
