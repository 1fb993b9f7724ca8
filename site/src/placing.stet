// The three ways to get a layout: `place` for a plan, `restore` after a failure, and `refit` after
// a change of size. Each works out which copies stay and how many each item should have, and leaves
// it to filling.stet to choose drives for the rest.
import ./cluster { PartId }
import ./drives { Drive }
import ./filling { fill, is_on_the_way, refill }
import ./keeping { could_hold, unclashing }
import ./last_copies { keep_last_copies, spares_only_for_last_copies }
import ./layout { Layout }
import ./openings { has_nowhere_to_go, is_unbeatable }
import ./policy { Policy }
import ./shares { share_out }

// Places the sample data. `earlier` has each item's drives before a move. Without it, the spread is
// a fresh one, in which the first items get all their copies and the later ones get what's left.
pub fn place(all: [Drive], wanted: Policy, earlier: [List<PartId>] = []) -> Layout {
  claim result.drives == all and result.policy == wanted

  // A copy is left out only if it has nowhere to go, and no arrangement places more of them.
  claim every held in result.homes {
    held.size == wanted.copies or has_nowhere_to_go(result, held)
  }

  claim openings.is_fullest(result)

  // Only a clash costs a copy.
  claim if could_hold(all, wanted, earlier) and wanted.has_whole_zones(all) {
    every item, held in earlier { result.homes[item].size >= unclashing(all, wanted, held) }
  }

  // No arrangement gives the items back more of the copies that they had.
  claim if could_hold(all, wanted, earlier) and earlier.size == wanted.item_count {
    is_unbeatable(result, earlier.map(held => held.size))
  }

  sampled = earlier[..min(earlier.size, wanted.item_count)]
  kept = keeping.keep(all, wanted, sampled)
  start = keeping.with_those_over_the_cap(kept, sampled)
  every_copy = List.filled(wanted.item_count, Size(wanted.copies))

  // After a move, the copies that clashed come first, and any room that's left goes to new ones.
  first_targets: List<Size> = if earlier.is_empty() {
    share_out(all, wanted)
  } else {
    List.filled_by(wanted.item_count, item => min(earlier.get(item)?.size else 0, wanted.copies))
  }

  restored = fill(start, kept, first_targets)
  placed = fill(start, restored, every_copy)

  proof keeping.only_clashes_are_left_out(kept, earlier)
  proof openings.more_copies_lack_no_more(restored.counts(), placed.counts(), first_targets)
  prove if could_hold(all, wanted, earlier) and earlier.size == wanted.item_count {
    first_targets == earlier.map(held => held.size)
  }

  proof openings.fewest_lacking_is_most_placed(placed, every_copy)
  placed
}

// Brings each item up to its target number of copies, as far as any arrangement could, and moves
// the fewest copies of `start` that it can.
pub fn restore(start: Layout, targets: [Size]) -> Layout {
  require targets.size == start.homes.size
  require every item, held in start.homes { held.size <= targets[item] }
  claim result.drives == start.drives and result.policy == start.policy
  claim is_on_the_way(start, result, targets)
  claim is_unbeatable(result, targets)

  fill(start, start, targets)
}

// Places as many copies as there's room for, now that the drives have the sizes in `all`. It leaves
// as many items a copy as it can, and within that takes the fewest copies off their drives.
pub fn refit(before: Layout, all: [Drive]) -> Layout {
  claim result.drives == all and result.policy == before.policy
  claim openings.is_fullest(result)

  // No item is destroyed while the drives have a place for each.
  claim if before.has_a_place_for_each_on(all) {
    every item, held in before.homes { held.is_empty() or not result.homes[item].is_empty() }
  }

  // Only a drive that's too small costs a copy, unless a spare gives way to another item's last.
  claim spares_only_for_last_copies(before, all, result.counts())

  // If every copy has a place, and still fits there, nothing moves.
  claim if before.is_settled_on(all) { result.homes == before.homes }

  every_copy = List.filled(before.policy.item_count, Size(before.policy.copies))
  kept = before.resized(all)
  prove every item, held in before.homes {
    kept.homes[item].size == held.count(drive => before.fits_on(drive, all))
  }

  prove if before.is_settled_on(all) { kept.homes == before.homes } by {
    prove every item, held in before.homes { kept.homes[item] == held }
  }

  placed = refill(before, kept, every_copy)
  proof openings.fewest_lacking_is_most_placed(placed, every_copy)
  needs: List<Size> = before.homes.map(held => min(held.size, 1))
  shared = keep_last_copies(placed, needs)
  proof last_copies.none_lacks_while_there_are_places(placed, shared, needs)
  proof last_copies.spares_save_items(before, placed, shared, needs)
  shared
}
