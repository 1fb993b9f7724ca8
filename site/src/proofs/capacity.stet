part of capacity

proof fn none_holds_more_than_it_has(groups: [List<Size>], cap: Copies?, amount: Int) {
  require amount >= 0
  claim groups.sum(zones => can_hold(zones, cap, amount)) <= groups.sum(zones => zones.sum())

  if groups.size > 0 { none_holds_more_than_it_has(groups[1..], cap, amount) }
}

proof fn more_fits_no_better(groups: [List<Size>], cap: Copies?, copies: Copies, amount: Int) {
  require amount > 0 and not fits(groups, cap, copies, amount)
  claim every more: Int { more < amount or not fits(groups, cap, copies, more) } by {
    if more >= amount { less_fits_too(groups, cap, copies, amount, more) }
  }
}

proof fn less_fits_too(groups: [List<Size>], cap: Copies?, copies: Copies, less: Int, more: Int) {
  require 0 <= less <= more
  claim if fits(groups, cap, copies, more) { fits(groups, cap, copies, less) }

  groups_shrink_in_proportion(groups, cap, less, more)
}

proof fn groups_shrink_in_proportion(groups: [List<Size>], cap: Copies?, less: Int, more: Int) {
  require 0 <= less <= more
  claim groups.sum(zones => can_hold(zones, cap, less)) * more
    >= groups.sum(zones => can_hold(zones, cap, more)) * less

  if groups.size > 0 {
    groups_shrink_in_proportion(groups[1..], cap, less, more)
    shrinks_in_proportion(groups[0], less, more)
    prove can_hold(groups[0], cap, less) * more >= can_hold(groups[0], cap, more) * less
  }
}

// With half of the data, at least half of the room that was of use still is.
proof fn shrinks_in_proportion(zones: [Size], less: Int, more: Int) {
  require 0 <= less <= more
  claim zones.sum(room => min(room, less)) * more >= zones.sum(room => min(room, more)) * less

  if zones.size > 0 { shrinks_in_proportion(zones[1..], less, more) }
}

// `safe` is the most that survives the loss of any zone in the groups before `end`.
spec fn is_safe_so_far(
  groups: [List<Size>],
  cap: Copies?,
  copies: Int,
  end: Int,
  safe: Size?,
) -> Bool {
  amount = safe else return every at, zones in groups { at >= end or zones.is_empty() }
  (every at, zones in groups {
    every lost in 0..zones.size {
      at >= end or fits(after_loss(groups, at, lost), cap, copies, amount)
    }
  })
    and any at, zones in groups {
      any lost in 0..zones.size {
        is_most_that_fits(after_loss(groups, at, lost), cap, copies, amount)
      }
    }
}

proof fn one_more_group(
  groups: [List<Size>],
  cap: Copies?,
  copies: Copies,
  end: Size,
  worst: Size,
  earlier: Size?,
  safe: Size,
) {
  require end < groups.size,
    worst < groups[end].size,
    every room in groups[end] { room <= groups[end][worst] }
  require is_safe_so_far(groups, cap, copies, end, earlier)
  require if earlier is some(amount) and fits(after_loss(groups, end, worst), cap, copies, amount) {
    safe == amount
  } else {
    is_most_that_fits(after_loss(groups, end, worst), cap, copies, safe)
  }

  claim is_safe_so_far(groups, cap, copies, end + 1, safe)

  if earlier is some(amount) {
    if safe > amount {
      less_fits_too(after_loss(groups, end, worst), cap, copies, amount, safe)
    }
  }
}
