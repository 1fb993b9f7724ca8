part of capacity

proof fn none_holds_more_than_it_has(groups: [List<Size>], cap: Copies?, amount: Int) {
  require amount >= 0
  claim groups.sum(zones => can_hold(zones, cap, amount)) <= groups.sum(zones => zones.sum())

  if groups.size > 0 { none_holds_more_than_it_has(groups[1..], cap, amount) }
}

proof fn more_data_uses_more(groups: [List<Size>], cap: Copies?, less: Int, more: Int) {
  require 0 <= less <= more
  claim groups.sum(zones => can_hold(zones, cap, less))
    <= groups.sum(zones => can_hold(zones, cap, more))

  if groups.size > 0 { more_data_uses_more(groups[1..], cap, less, more) }
}

proof fn shares_are_of_use(groups: [List<Size>], cap: Copies?, amount: Size, held: [List<Size>]) {
  require held.size == groups.size
  require every g, shares in held {
    shares.size == groups[g].size
      and (every z, share in shares { share <= groups[g][z] and share <= amount })
      and if cap is some(most) { shares.sum() <= most * amount }
  }

  claim held.sum(shares => shares.sum()) <= groups.sum(zones => can_hold(zones, cap, amount))

  if groups.size > 0 {
    shares_are_of_use(groups[1..], cap, amount, held[1..])
    zone_shares_are_of_use(groups[0], amount, held[0])
  }
}

proof fn zone_shares_are_of_use(zones: [Size], amount: Size, held: [Size]) {
  require held.size == zones.size, every z, share in held { share <= zones[z] and share <= amount }
  claim held.sum() <= zones.sum(room => min(room, amount))
}

proof fn more_fits_no_better(groups: [List<Size>], cap: Copies?, copies: Copies, amount: Int) {
  require amount > 0 and not fits(groups, cap, copies, amount)
  claim every more: Int { more < amount or not fits(groups, cap, copies, more) } by {
    if more >= amount { less_fits_too(groups, cap, copies, amount, more) }
  }
}

proof fn less_fits_too(groups: [List<Size>], cap: Copies?, copies: Copies, less: Int, more: Int) {
  require 0 <= less <= more
  claim if fits(groups, cap, copies, more) { fits(groups, cap, copies, less) }

  groups_shrink_in_proportion(groups, cap, less, more)
}

proof fn groups_shrink_in_proportion(groups: [List<Size>], cap: Copies?, less: Int, more: Int) {
  require 0 <= less <= more
  claim groups.sum(zones => can_hold(zones, cap, less)) * more
    >= groups.sum(zones => can_hold(zones, cap, more)) * less

  if groups.size > 0 {
    groups_shrink_in_proportion(groups[1..], cap, less, more)
    shrinks_in_proportion(groups[0], less, more)
    prove can_hold(groups[0], cap, less) * more >= can_hold(groups[0], cap, more) * less
  }
}

// With half of the data, at least half of the room that was of use still is.
proof fn shrinks_in_proportion(zones: [Size], less: Int, more: Int) {
  require 0 <= less <= more
  claim zones.sum(room => min(room, less)) * more >= zones.sum(room => min(room, more)) * less

  if zones.size > 0 { shrinks_in_proportion(zones[1..], less, more) }
}

// `safe` is the most that survives the loss of any zone in the groups before `end`.
spec fn is_safe_so_far(
  groups: [List<Size>],
  cap: Copies?,
  copies: Int,
  end: Int,
  safe: Size?,
) -> Bool {
  amount = safe else return every at, zones in groups { at >= end or zones.is_empty() }
  (every at, zones in groups {
    every lost in 0..zones.size {
      at >= end or fits(after_loss(groups, at, lost), cap, copies, amount)
    }
  })
    and any at, zones in groups {
      any lost in 0..zones.size {
        is_most_that_fits(after_loss(groups, at, lost), cap, copies, amount)
      }
    }
}

proof fn one_more_group(
  groups: [List<Size>],
  cap: Copies?,
  copies: Copies,
  end: Size,
  worst: Size,
  earlier: Size?,
  safe: Size,
) {
  require end < groups.size,
    worst < groups[end].size,
    every room in groups[end] { room <= groups[end][worst] }
  require is_safe_so_far(groups, cap, copies, end, earlier)
  require if earlier is some(amount) and fits(after_loss(groups, end, worst), cap, copies, amount) {
    safe == amount
  } else {
    is_most_that_fits(after_loss(groups, end, worst), cap, copies, safe)
  }

  claim is_safe_so_far(groups, cap, copies, end + 1, safe)

  if earlier is some(amount) {
    if safe > amount {
      less_fits_too(after_loss(groups, end, worst), cap, copies, amount, safe)
    }

    prove safe <= amount
  }

  prove every at, zones in groups {
    every lost in 0..zones.size {
      at > end or fits(after_loss(groups, at, lost), cap, copies, safe)
    }
  } by {
    if at == end {
      smaller_loss_leaves_more(groups, cap, safe, at, lost, worst)
    } else if earlier is some(amount) {
      less_fits_too(after_loss(groups, at, lost), cap, copies, safe, amount)
    }
  }
}

proof fn smaller_loss_leaves_more(
  groups: [List<Size>],
  cap: Copies?,
  amount: Size,
  at: Size,
  lost: Size,
  worst: Size,
) {
  require at < groups.size,
    lost < groups[at].size,
    worst < groups[at].size,
    groups[at][lost] <= groups[at][worst]
  claim after_loss(groups, at, lost).sum(zones => can_hold(zones, cap, amount))
    >= after_loss(groups, at, worst).sum(zones => can_hold(zones, cap, amount))

  prove can_hold(groups[at].without(lost), cap, amount)
    >= can_hold(groups[at].without(worst), cap, amount)
}
