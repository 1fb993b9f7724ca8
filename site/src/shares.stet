// How many copies each item gets in a fresh spread, when there may not be room for them all.
import ./drives { Drive }
import ./policy { Policy }
import ./space { measure_in_items }

// Each item in turn gets all that it can.
pub fn share_out(all: [Drive], wanted: Policy) -> List<Size> {
  claim result.size == wanted.item_count

  groups = measure_in_items(all, wanted).groups.values().map(rooms => rooms.sorted())
  cap = wanted.group_limit()

  // The first n items can use n places in each zone, or all of a smaller one, and n times the cap
  // in each group.
  var in_zones = List.filled(groups.size, 0), given = 0, shares = List<Size>()
  for item in 0..wanted.item_count {
    var within_reach = 0
    for at, rooms in groups {
      in_zones[at] += rooms.size - rooms.partition_point(room => room <= item)
      within_reach += if cap is some(most) {
        min(in_zones[at], most * (item + 1))
      } else {
        in_zones[at]
      }
    }

    share = min(within_reach - given, wanted.copies)
    shares.push(share)
    given += share
  }

  shares
}
