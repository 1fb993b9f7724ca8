// Decides whether any rearrangement would place more copies. The search for one is in filling.
import ./cluster { PartId }
import ./layout { Layout, copies_on, has_reached_cap, is_ruled_out, zone_at }

part proofs/openings

// How many copies the items are short of their targets, when they have `counts`.
pub spec fn lacking(counts: [Size], targets: [Size]) -> Int {
  claim result >= 0
  claim (result == 0) == every at, it in counts { it >= (targets.get(at) else 0) }

  count = counts.last() else return 0
  item = counts.size - 1
  lacking(counts[..item], targets) + max(0, (targets.get(item) else 0) - count)
}

// No arrangement on the same drives that keeps the rules comes closer to the targets.
pub spec fn is_unbeatable(placed: Layout, targets: [Size]) -> Bool {
  every other: Layout {
    if other.drives == placed.drives and other.policy == placed.policy {
      lacking(other.counts(), targets) >= lacking(placed.counts(), targets)
    }
  }
}

pub spec fn is_fullest(placed: Layout) -> Bool {
  every other: Layout {
    if other.drives == placed.drives and other.policy == placed.policy {
      other.homes.sum(held => held.size) <= placed.homes.sum(held => held.size)
    }
  }
}

// Each drive is full, or is ruled out by the copies that the item has.
pub spec fn has_nowhere_to_go(placed: Layout, held: [Size]) -> Bool {
  every at, drive in placed.drives {
    (copies_on(at, placed.homes) + 1) * placed.policy.item_gb > drive.gb
      or is_ruled_out(drive, held, placed.drives, placed.policy)
  }
}

// Whether the items could be brought any closer to their target numbers of copies.
pub fn can_place_more(placed: Layout, targets: [Size]) -> Bool {
  require targets.size == placed.homes.size
  claim result or is_unbeatable(placed, targets)
  claim if result { lacking(placed.counts(), targets) > 0 }
  claim result or every item, held in placed.homes {
    held.size >= targets[item] or has_nowhere_to_go(placed, held)
  }

  // A zone is open if it has room, or has a copy that's spare or could go to another open zone.
  var open = Openings()
  for drive in 0..placed.drives.size {
    if placed.has_room(drive) { open_zone(edit open, placed, drive) }
  }

  loop {
    invariant has_all_the_room(placed, open)

    known = copy open
    for item, held in placed.homes {
      // A pass that opens nothing new has settled every item, which is what the proof needs.
      invariant every done in 0..item { is_settled(placed, done, targets[done], known, open) }

      can_gain = known.any((group, _) => {
        not placed.is_at_cap(item, group) and has_opening(placed, known, item, group)
      })

      if can_gain and held.size < targets[item] { return true }
      spec before = open
      open_zones(edit open, placed, known, item, can_gain or held.size > targets[item])
      prove every done in 0..item { is_settled(placed, done, targets[done], known, open) } by {
        stays_settled(placed, done, targets[done], known, before, open)
      }

      proof is_now_settled(placed, item, targets[item], known, open, can_gain)
    }

    if open == known {
      proof closed_zones_are_the_limit(placed, targets, open)
      return false
    }
  }
}

// The open zones, by group.
type Openings = Map<PartId?, Set<PartId>>

// Whether the group has an open zone that the item isn't in.
fn has_opening(placed: Layout, open: Openings, item: Size, group: PartId?) -> Bool {
  require item < placed.homes.size
  claim result == lacks_a_zone(placed, open, placed.homes[item], group)

  zones = open.get(group) else return false
  zones.any(zone => {
    not placed.homes[item].any(it => placed.zone_of(it) == zone and placed.group_of(it) == group)
  })
}

// Even in a group that's at the cap, a copy can go to another of the group's zones.
fn open_zones(edit open: Openings, placed: Layout, known: Openings, item: Size, can_leave: Bool) {
  require item < placed.homes.size
  claim is_among(old open, open)
  claim has_opened(placed, known, open, placed.homes[item], can_leave, placed.homes[item].size)

  for done, drive in placed.homes[item] {
    invariant has_opened(placed, known, open, placed.homes[item], can_leave, done)

    if can_leave or has_opening(placed, known, item, placed.group_of(drive)) {
      open_zone(edit open, placed, drive)
    }
  }
}

fn open_zone(edit open: Openings, placed: Layout, drive: Size) {
  claim is_among(old open, open) and is_open(placed, open, drive)

  open.get_or_insert(placed.group_of(drive), Set()).add(placed.zone_of(drive))
}
