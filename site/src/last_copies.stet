// When drives shrink, an item that's left with no copy takes the place of another item's spare.
import ./drives { Drive }
import ./layout { Layout }
import ./openings { has_nowhere_to_go, lacking }

part proofs/last_copies

// Each item that `needs` a copy and has none takes the place of a spare one, from the item that has
// the most to spare. That costs one move, and the search has already saved those that cost none.
pub fn keep_last_copies(placed: Layout, needs: [Size]) -> Layout {
  require needs.size == placed.homes.size, every need in needs { need <= 1 }
  claim is_shared_out(placed, result, needs)
  claim if every held in placed.homes { not held.is_empty() } { result.homes == placed.homes }
  claim (every item, need in needs { result.homes[item].size >= need })
    or every item, need in needs { result.homes[item].size <= need }

  var shared = placed
  for item, need in needs {
    invariant is_shared_out(placed, shared, needs)
    invariant every done in 0..item { shared.homes[done].size >= needs[done] }

    if shared.homes[item].size >= need { continue }
    donor = most_to_spare(shared, needs) else break
    shared.hand_over(donor, item)
  }

  shared
}

// Of the items that tie, the last is chosen, as in a fresh spread that doesn't fit.
fn most_to_spare(placed: Layout, needs: [Size]) -> Size? {
  claim if result is some(item) {
    item < needs.size and placed.homes[item].size > needs[item]
  } else {
    every item, need in needs { placed.homes[item].size <= need }
  }

  var found: Size? = none, most = 1
  for item, need in needs {
    invariant if found is some(it) {
      it < item and placed.homes[it].size > needs[it]
    } else {
      most == 1 and every done in 0..item { placed.homes[done].size <= needs[done] }
    }

    spare = Int(placed.homes[item].size) - need
    if spare >= most { (found, most) = (item, spare) }
  }

  found
}

// The items are left with `counts` copies. One that had a copy on a drive that isn't too small
// keeps one, and for each such spare that's given up, an item that had none is saved.
pub spec fn spares_only_for_last_copies(before: Layout, all: [Drive], counts: [Size]) -> Bool {
  intact = before.homes.map(held => held.count(drive => before.fits_on(drive, all)))
  needs: [Size] = before.homes.map(held => min(held.size, 1))
  counts.size == intact.size
    and (every item, count in counts { count >= min(intact[item], 1) })
    and lacking(counts, intact) <= lacking(intact, needs) - lacking(counts, needs)
}
