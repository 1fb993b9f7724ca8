part of moves

spec fn have_same_sizes(before: [Drive], after: [Drive]) -> Bool {
  (every drive in after {
    any was in before { was.id == drive.id and was.gb == drive.gb }
  })
    and every was in before {
      any drive in after { was.id == drive.id }
    }
}

spec fn are_all_known(all: [Drive], earlier: [List<PartId>]) -> Bool {
  every held in earlier {
    held.is_empty() or any drive in all { held.has(drive.id) }
  }
}

spec fn is_countable(
  placed: Layout,
  all: [Drive],
  wanted: Policy,
  earlier: [List<PartId>],
) -> Bool {
  keeping.could_hold(all, wanted, earlier)
    and wanted.has_whole_zones(all)
    and wanted.item_count == placed.policy.item_count
    and earlier.size == placed.homes.size
    and every item, held in placed.homes {
      is_permutation(earlier[item], layout.ids_of(placed.drives, held))
    }
}

proof fn one_copy_always_fits(all: [Drive], wanted: Policy, held: [PartId]) {
  claim if any drive in all { held.has(drive.id) } { unclashing(all, wanted, held) > 0 }
}

proof fn no_drive_goes_missing(placed: Layout, all: [Drive], earlier: [List<PartId>]) {
  require have_same_sizes(placed.drives, all), earlier.size == placed.homes.size
  require every item, held in placed.homes {
    is_permutation(earlier[item], layout.ids_of(placed.drives, held))
  }

  claim are_all_known(all, earlier)
}

proof fn clashes_are_not_kept(
  placed: Layout,
  kept: Layout,
  earlier: [List<PartId>],
  ids: [List<PartId>],
  end: Size,
) {
  require kept.policy.item_count == placed.policy.item_count,
    kept.policy.has_whole_zones(kept.drives),
    end <= ids.size,
    ids.size == placed.homes.size,
    earlier.size == ids.size
  require every item, held in ids {
    held.size == placed.homes[item].size
      and is_permutation(earlier[item], held)
      and keeping.is_kept(kept.drives, kept.policy, earlier[item], kept.homes[item])
  }

  claim placed.homes[..end].sum(held => held.size) - kept.homes[..end].sum(held => held.size)
    == clash_count(kept.drives, kept.policy, ids[..end])

  if end > 0 {
    clashes_are_not_kept(placed, kept, earlier, ids, end - 1)
    keeping.all_that_fit_are_kept(kept, end - 1, ids[end - 1])
  }
}

proof fn clashes_ignore_order(
  all: [Drive],
  wanted: Policy,
  held: [PartId],
  reordered: [PartId],
  end: Size,
) {
  require is_permutation(reordered, held)
  claim keeping.first_to_fit(all, wanted, reordered, end)
    == keeping.first_to_fit(all, wanted, held, end)

  if end > 0 { clashes_ignore_order(all, wanted, held, reordered, end - 1) }
}
