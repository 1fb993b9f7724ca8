// How much data fits in a set of zones, when no zone may hold two copies of anything. The zones
// come in groups, and no group may hold more copies of anything than the `cap`, if there is one.
// Sizes may be in any one unit, such as gigabytes or whole items.

part proofs/capacity

pub const max_copies = 5

pub type Copies = Int where 1 <= it <= max_copies

// A zone can hold one copy of all the data at most, and a group only as many as the cap. Any room
// beyond that is of no use.
pub fn room_of_use(zones: [Size], cap: Copies?, amount: Size) -> Int {
  claim result == can_hold(zones, cap, amount)

  in_zones = zones.sum(room => min(room, amount))
  if cap is some(most) { min(in_zones, most * amount) } else { in_zones }
}

pub fn total_of_use(groups: [List<Size>], cap: Copies?, amount: Size) -> Int {
  claim result == groups.sum(zones => can_hold(zones, cap, amount))

  var total = 0
  for zones in groups { total += room_of_use(zones, cap, amount) }

  total
}

fn has_room(groups: [List<Size>], cap: Copies?, copies: Copies, amount: Size) -> Bool {
  total_of_use(groups, cap, amount) >= copies * amount
}

// The most data that can be stored with every copy in a different zone, and within the cap.
pub fn usable(groups: [List<Size>], cap: Copies?, copies: Copies) -> Size {
  claim is_most_that_fits(groups, cap, copies, result)

  // Nobody is promised more than they bought.
  claim result * copies <= groups.sum(zones => zones.sum())

  var enough = 0, too_much = groups.sum(zones => zones.sum()) / copies + 1
  while too_much - enough > 1 {
    invariant fits(groups, cap, copies, enough) and not fits(groups, cap, copies, too_much)

    middle = (enough + too_much) / 2
    if has_room(groups, cap, copies, middle) { enough = middle } else { too_much = middle }
  }

  proof none_holds_more_than_it_has(groups, cap, enough)
  proof more_fits_no_better(groups, cap, copies, too_much)
  enough
}

// The most data that could get all of its copies back after the loss of any one zone. The worst
// loss is the largest zone of some group, but a small group may be needed more than a large one.
pub fn usable_after_worst_loss(groups: [List<Size>], cap: Copies?, copies: Copies) -> Size {
  claim is_most_that_survives(groups, cap, copies, result)

  var safe: Size? = none, rest = groups.list()
  for at, zones in groups {
    invariant is_safe_so_far(groups, cap, copies, at, safe)

    spec earlier = safe
    largest = zones.max() else continue
    worst = zones.find(largest) else panic("the largest zone isn't among the zones")
    _ = rest[at].remove(worst)
    if not (safe is some(amount) and has_room(rest, cap, copies, amount)) {
      safe = usable(rest, cap, copies)
    }

    proof one_more_group(groups, cap, copies, at, worst, earlier, safe else 0)
    rest[at] = zones
  }

  safe else 0
}

// How much has to be added outside the largest zone before none of that one is stranded.
pub fn needed_to_balance(zones: [Size], copies: Copies) -> Size {
  claim is_least_that_balances(zones, copies, result)

  largest = zones.max() else return 0
  max(0, largest * copies - zones.sum())
}

pub spec fn can_hold(zones: [Size], cap: Copies?, amount: Int) -> Int {
  in_zones = zones.sum(room => min(room, amount))
  if cap is some(most) { min(in_zones, most * amount) } else { in_zones }
}

pub spec fn fits(groups: [List<Size>], cap: Copies?, copies: Int, amount: Int) -> Bool {
  groups.sum(zones => can_hold(zones, cap, amount)) >= copies * amount
}

pub spec fn is_most_that_fits(
  groups: [List<Size>],
  cap: Copies?,
  copies: Int,
  amount: Int,
) -> Bool {
  fits(groups, cap, copies, amount)
    and every more: Int { more <= amount or not fits(groups, cap, copies, more) }
}

// It fits whichever zone is lost, and there's a zone without which no more does.
pub spec fn is_most_that_survives(
  groups: [List<Size>],
  cap: Copies?,
  copies: Int,
  amount: Int,
) -> Bool {
  if groups.all(zones => zones.is_empty()) { return amount == 0 }
  (every at, zones in groups {
    every lost in 0..zones.size { fits(after_loss(groups, at, lost), cap, copies, amount) }
  })
    and any at, zones in groups {
      any lost in 0..zones.size {
        is_most_that_fits(after_loss(groups, at, lost), cap, copies, amount)
      }
    }
}

pub spec fn after_loss(groups: [List<Size>], at: Int, lost: Int) -> [List<Size>] {
  groups.with_item_at(at, groups[at].without(lost))
}

// With no cap, nothing is stranded once the data that fits can fill the largest zone. Adding
// `extra` does that, however it's shared out, so long as no zone outgrows the largest. Adding less
// doesn't.
pub spec fn is_least_that_balances(zones: [Size], copies: Int, extra: Int) -> Bool {
  largest = zones.max() else return extra == 0
  every grown: List<Size> {
    if grown.sum() >= zones.sum() and every room in grown { room <= largest } {
      (can_hold(grown, none, largest) >= copies * largest) == (grown.sum() >= zones.sum() + extra)
    }
  }
}

// However the copies are shared out, with `held[g][z]` of them in zone z of group g, the amount
// `fits`. So no arrangement stores more than `usable` says.
pub proof fn whatever_is_stored_fits(
  groups: [List<Size>],
  cap: Copies?,
  copies: Copies,
  amount: Size,
  held: [List<Size>],
) {
  require held.size == groups.size and held.sum(shares => shares.sum()) == copies * amount
  require every g, shares in held {
    shares.size == groups[g].size
      and (every z, share in shares { share <= groups[g][z] and share <= amount })
      and if cap is some(most) { shares.sum() <= most * amount }
  }

  claim fits(groups, cap, copies, amount)
}

// Fewer than `copies` units are lost to rounding.
pub proof fn little_goes_unused(groups: [List<Size>], cap: Copies?, copies: Copies, amount: Size) {
  require is_most_that_fits(groups, cap, copies, amount)
  claim 0 <= groups.sum(zones => can_hold(zones, cap, amount)) - copies * amount < copies

  prove not fits(groups, cap, copies, amount + 1)
}

// With no cap, some space is stranded just when there's an imbalance.
pub proof fn imbalance_strands(zones: List<Size>, copies: Copies, amount: Size, extra: Size) {
  require is_most_that_fits([zones], none, copies, amount),
    is_least_that_balances(zones, copies, extra)
  claim (extra > 0) == (can_hold(zones, none, amount) < zones.sum())

  if zones.max() is some(largest) { prove fits([zones], none, copies, largest) == (extra == 0) }
}
