// How much data fits in a set of zones, when no zone may hold two copies of anything.
// Sizes may be in any one unit, such as gigabytes or whole items.

pub const max_copies = 5

pub type Copies = Int where 1 <= it <= max_copies

// A zone can hold one copy of all the data at most, so any room beyond that is of no use.
fn has_room(zones: [Size], copies: Copies, amount: Int) -> Bool {
  zones.sum(room => min(room, amount)) >= copies * amount
}

// The most data that can be stored with every copy in a different zone.
pub fn usable(zones: [Size], copies: Copies) -> Size {
  claim is_most_that_fits(zones, copies, result)

  // Nobody is promised more than they bought.
  claim result * copies <= zones.sum()

  var enough = 0, too_much = zones.sum() / copies + 1
  while too_much - enough > 1 {
    middle = (enough + too_much) / 2
    if has_room(zones, copies, middle) { enough = middle } else { too_much = middle }
  }

  proof more_fits_no_better(zones, copies, too_much)
  enough
}

// The most data that could get all of its copies back after the loss of any one zone.
pub fn usable_after_worst_loss(zones: [Size], copies: Copies) -> Size {
  claim is_most_that_survives(zones, copies, result)

  largest = zones.max() else return 0
  worst = zones.find(largest) else panic("the largest zone isn't among the zones")
  var rest = zones.list()
  _ = rest.remove(worst)
  usable(rest, copies)
}

// How much has to be added outside the largest zone before none of that one is stranded.
pub fn needed_to_balance(zones: [Size], copies: Copies) -> Size {
  claim is_least_that_balances(zones, copies, result)

  largest = zones.max() else return 0
  max(0, largest * copies - zones.sum())
}

pub spec fn fits(zones: [Size], copies: Int, amount: Int) -> Bool {
  zones.sum(room => min(room, amount)) >= copies * amount
}

pub spec fn is_most_that_fits(zones: [Size], copies: Int, amount: Int) -> Bool {
  fits(zones, copies, amount)
    and every more: Int { more <= amount or not fits(zones, copies, more) }
}

// It fits whichever zone is lost, and there's a zone without which no more does.
pub spec fn is_most_that_survives(zones: [Size], copies: Int, amount: Int) -> Bool {
  if zones.is_empty() { return amount == 0 }
  (every lost in 0..zones.size { fits(zones.without(lost), copies, amount) })
    and any lost in 0..zones.size { is_most_that_fits(zones.without(lost), copies, amount) }
}

// Nothing is stranded once the data that fits can fill the largest zone. Adding `extra` does that,
// however it's shared out, so long as no zone outgrows the largest. Adding any less doesn't.
pub spec fn is_least_that_balances(zones: [Size], copies: Int, extra: Int) -> Bool {
  largest = zones.max() else return extra == 0
  every grown: List<Size> {
    if grown.sum() >= zones.sum() and every room in grown { room <= largest } {
      fits(grown, copies, largest) == (grown.sum() >= zones.sum() + extra)
    }
  }
}

// However the copies are shared out, with `held[z]` of them in zone z, the amount `fits`. So no
// arrangement stores more than `usable` says.
pub proof fn whatever_is_stored_fits(zones: [Size], copies: Copies, amount: Size, held: [Size]) {
  require held.size == zones.size and held.sum() == copies * amount
  require every z in 0..zones.size { held[z] <= zones[z] and held[z] <= amount }
  claim fits(zones, copies, amount)
}

// Fewer than `copies` units are lost to rounding, and more is stranded just when there's an
// imbalance.
pub proof fn what_goes_unused(zones: [Size], copies: Copies, amount: Size, extra: Size) {
  require is_most_that_fits(zones, copies, amount), is_least_that_balances(zones, copies, extra)
  claim 0 <= zones.sum(room => min(room, amount)) - copies * amount < copies
  claim (extra > 0) == (zones.sum(room => min(room, amount)) < zones.sum())

  prove not fits(zones, copies, amount + 1)
}

proof fn more_fits_no_better(zones: [Size], copies: Copies, amount: Int) {
  require amount > 0 and not fits(zones, copies, amount)
  claim every more: Int { more < amount or not fits(zones, copies, more) } by {
    if more >= amount { shrinks_in_proportion(zones, amount, more) }
  }
}

// With half of the data, at least half of the room that was of use still is.
proof fn shrinks_in_proportion(zones: [Size], less: Int, more: Int) {
  require 0 <= less <= more
  claim zones.sum(room => min(room, less)) * more >= zones.sum(room => min(room, more)) * less

  if zones.size > 0 { shrinks_in_proportion(zones[1..], less, more) }
}
