part of moves

spec fn have_same_sizes(before: [Drive], after: [Drive]) -> Bool {
  (every drive in after {
    any was in before { was.id == drive.id and was.gb == drive.gb }
  })
    and every was in before {
      any drive in after { was.id == drive.id }
    }
}

spec fn are_all_known(all: [Drive], earlier: [List<PartId>]) -> Bool {
  every held in earlier {
    held.is_empty() or any drive in all { held.has(drive.id) }
  }
}

proof fn no_drive_goes_missing(placed: Layout, all: [Drive], earlier: [List<PartId>]) {
  require have_same_sizes(placed.drives, all), earlier.size == placed.homes.size
  require every item, held in placed.homes {
    is_permutation(earlier[item], layout.ids_of(placed.drives, held))
  }

  claim are_all_known(all, earlier)
}

proof fn clashes_are_not_kept(
  placed: Layout,
  kept: Layout,
  earlier: [List<PartId>],
  ids: [List<PartId>],
  end: Size,
) {
  require kept.policy == placed.policy,
    end <= ids.size,
    ids.size == placed.homes.size,
    earlier.size == ids.size
  require every item, held in ids {
    held.size == placed.homes[item].size
      and is_permutation(earlier[item], held)
      and placing.is_kept(kept.drives, kept.policy, earlier[item], kept.homes[item])
  }

  claim placed.homes[..end].sum(held => held.size) - kept.homes[..end].sum(held => held.size)
    == clash_count(kept.drives, kept.policy.level, ids[..end])

  if end > 0 {
    clashes_are_not_kept(placed, kept, earlier, ids, end - 1)
    placing.one_copy_is_kept_in_each_zone(kept, end - 1, ids[end - 1])
  }
}

proof fn zones_ignore_order(all: [Drive], level: Level, held: [PartId], reordered: [PartId]) {
  require is_permutation(reordered, held)
  claim zones_with(all, level, reordered) == zones_with(all, level, held)

  if all.size > 0 {
    zones_ignore_order(all[..all.size - 1], level, held, reordered)
  }
}
