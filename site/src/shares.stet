// How many copies each item gets in a fresh spread, when there may not be room for them all.
import ./drives { Drive }
import ./policy { Policy }
import ./space { measure_in_items }

// Each item in turn gets all that it can.
pub fn share_out(all: [Drive], wanted: Policy) -> List<Size> {
  claim result.size == wanted.item_count

  rooms = measure_in_items(all, wanted).zones.values().sorted()

  // The first n items can use n places in each zone, or all of a smaller one.
  var within_reach: Size = 0, shares = List<Size>()
  for item in 0..wanted.item_count {
    within_reach += rooms.size - rooms.partition_point(room => room <= item)
    share = min(within_reach, wanted.copies)
    shares.push(share)
    within_reach -= share
  }

  shares
}
