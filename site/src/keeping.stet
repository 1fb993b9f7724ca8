// Which copies can stay on their drives once parts have moved or failed. The others clash: they're
// beyond one in a zone, or beyond the cap in a group.
import ./cluster { PartId }
import ./drives { Drive }
import ./layout { Layout, is_ruled_out }
import ./policy { Policy }

part proofs/keeping

// The copies that can stay where they were. Of those that now clash, the first ones stay.
pub fn keep(all: [Drive], wanted: Policy, earlier: [List<PartId>]) -> Layout {
  require earlier.size <= wanted.item_count
  claim result.drives == all and result.policy == wanted
  claim if could_hold(all, wanted, earlier) {
    every item, held in earlier {
      item < result.homes.size and is_kept(all, wanted, held, result.homes[item])
    }
  }

  positions = positions_of(all)
  var kept = Layout(all, wanted)
  for item, held in earlier {
    invariant every later in item..kept.homes.size { kept.homes[later].is_empty() }
    invariant every at, drive in all { kept.loads[at] <= mentions(drive.id, earlier[..item]) }
    invariant if could_hold(all, wanted, earlier) {
      every done in 0..item { is_kept(all, wanted, earlier[done], kept.homes[done]) }
    }

    prove every drive in all {
      mentions(drive.id, earlier[..item]) + held.count_of(drive.id) <= mentions(drive.id, earlier)
    }

    keep_item(edit kept, positions, item, held)
  }

  kept
}

// Any of an item's copies in a group may turn out to be the best one to leave, so the search has to
// know where they all were.
pub fn with_those_over_the_cap(kept: Layout, earlier: [List<PartId>]) -> Layout {
  if kept.policy.active_cap() is none { return kept }

  positions = positions_of(kept.drives)
  var start = keep(kept.drives, kept.policy.without_cap(), kept.home_ids())
  for item, held in earlier { keep_item(edit start, positions, item, held) }
  start
}

fn keep_item(edit kept: Layout, positions: Map<PartId, Size>, item: Size, held: [PartId]) {
  proved require are_positions(positions, kept.drives)
  claim kept.drives == old kept.drives and kept.policy == old kept.policy
  claim adds_only(old kept, kept, item, held)
  claim if has_room_for(old kept, item, held) {
    is_kept(kept.drives, kept.policy, held, kept.homes[item])
  }

  for done, id in held {
    invariant adds_only(old kept, kept, item, held[..done])
    invariant if has_room_for(old kept, item, held) {
      kept.homes[item].size <= done
        and is_kept(kept.drives, kept.policy, held[..done], kept.homes[item])
    }

    prove held[..done].count_of(id) < held.count_of(id)
    if positions.get(id) is some(drive) { _ = kept.add(item, drive) }
    prove if has_room_for(old kept, item, held) {
      is_kept(kept.drives, kept.policy, held[..done + 1], kept.homes[item])
    } by {
      prove if positions.get(id) is some(drive) {
        is_ruled_out(kept.drives[drive], kept.homes[item], kept.drives, kept.policy)
      }
    }
  }
}

fn positions_of(all: [Drive]) -> Map<PartId, Size> {
  claim are_positions(result, all)

  var positions = Map<PartId, Size>()
  for position, drive in all { positions[drive.id] = position }
  positions
}

// The copies in `earlier` break no rule on these drives, unless it's by clashing.
pub spec fn could_hold(all: [Drive], wanted: Policy, earlier: [List<PartId>]) -> Bool {
  all.all_distinct(drive => drive.id)
    and earlier.size <= wanted.item_count
    and (every held in earlier { held.size <= wanted.copies })
    and every drive in all { mentions(drive.id, earlier) * wanted.item_gb <= drive.gb }
}

pub spec fn mentions(id: PartId, earlier: [List<PartId>]) -> Int {
  earlier.sum(held => held.count_of(id))
}

// The `homes` are among the drives that `held` names. Each of those is in a zone that has one of
// them, or in a group that has as many as the cap allows.
pub spec fn is_kept(all: [Drive], wanted: Policy, held: [PartId], homes: [Size]) -> Bool {
  (every home in homes { home < all.size and held.has(all[home].id) }) and every drive in all {
    if held.has(drive.id) { is_ruled_out(drive, homes, all, wanted) }
  }
}

// How many of the copies on some drives don't clash: one in each zone, up to the cap in each group.
pub spec fn unclashing(all: [Drive], wanted: Policy, held: [PartId]) -> Int {
  first_to_fit(all, wanted, held, all.size).size
}

// Goes through the drives before `end`, and takes each of the `held` that breaks neither rule.
pub spec fn first_to_fit(all: [Drive], wanted: Policy, held: [PartId], end: Size) -> [Size] {
  claim layout.are_apart(result, all, wanted) and layout.is_within_cap(result, all, wanted)
  claim every home in result { home < all.size and held.has(all[home].id) }
  claim every at, drive in all {
    if at < end and held.has(drive.id) { is_ruled_out(drive, result, all, wanted) }
  }

  if end == 0 { return [] }
  others = first_to_fit(all, wanted, held, end - 1)
  if end <= all.size
      and held.has(all[end - 1].id)
      and not is_ruled_out(all[end - 1], others, all, wanted) {
    others + [Size(end - 1)]
  } else {
    others
  }
}
