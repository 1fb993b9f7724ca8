// How many copies each item gets, when there may not be room for them all.
import ./layout { Layout }
import ./space { measure_in_items }

// Each item in turn gets all that it can, but an item that has a copy in `kept` keeps at least one.
pub fn share_out(kept: Layout) -> List<Size> {
  claim result.size == kept.homes.size
  claim every item, held in kept.homes { held.is_empty() or result[item] > 0 }

  rooms = measure_in_items(kept.drives, kept.policy).zones.values().sorted()
  var unpromised =
    rooms.sum(room => min(room, kept.homes.size)) - kept.homes.count(held => not held.is_empty())

  // The first n items can use n places in each zone, or all of a smaller one.
  var within_reach = 0, shares = List<Size>()
  for item, held in kept.homes {
    within_reach += rooms.size - rooms.partition_point(room => room <= item)
    promised = min(held.size, 1)
    extra = min(unpromised, min(within_reach, kept.policy.copies) - promised)
    shares.push(promised + Size(extra))
    within_reach -= promised + extra
    unpromised -= extra
  }

  shares
}
