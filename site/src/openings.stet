// Decides whether any rearrangement would place more copies. The search for one is in placing.
import ./cluster { PartId }
import ./layout { Layout }

// Whether the items could be brought any closer to their target numbers of copies.
pub fn can_place_more(placed: Layout, targets: [Size]) -> Bool {
  // A zone is open if it has room, or has a copy that's spare or could go to another open zone.
  var open = Set<PartId>()
  for drive in 0..placed.drives.size {
    if placed.has_room(drive) { open.add(placed.zone_of(drive)) }
  }

  loop {
    known = copy open
    for item, held in placed.homes {
      is_spare = held.size > targets[item]
      if not is_spare and known.all(zone => placed.has_copy_in(item, zone)) { continue }
      if held.size < targets[item] { return true }
      for drive in held { open.add(placed.zone_of(drive)) }
    }

    if open == known { return false }
  }
}
