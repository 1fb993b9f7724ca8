part of placing

spec fn is_same_job(before: Placer, after: Placer) -> Bool {
  after.targets == before.targets
    and after.placed.drives == before.placed.drives
    and after.placed.policy == before.placed.policy
}

spec fn has_same_counts(before: Placer, after: Placer) -> Bool {
  every item, held in before.placed.homes { after.placed.homes.get(item)?.size == held.size }
}

spec fn are_positions(positions: Map<PartId, Size>, all: [Drive]) -> Bool {
  (every id, at in positions { at < all.size and all[at].id == id })
    and every drive in all { positions.has(drive.id) }
}

spec fn adds_only(before: Layout, after: Layout, item: Size, held: [PartId]) -> Bool {
  after.drives == before.drives
    and after.policy == before.policy
    and (every other, homes in before.homes { other == item or after.homes[other] == homes })
    and every at, drive in before.drives {
      after.loads[at] <= before.loads[at] + held.count_of(drive.id)
    }
}

spec fn has_room_for(kept: Layout, item: Size, held: [PartId]) -> Bool {
  kept.drives.all_distinct(drive => drive.id)
    and item < kept.homes.size
    and kept.homes[item].is_empty()
    and held.size <= kept.policy.copies
    and every at, drive in kept.drives {
      (kept.loads[at] + held.count_of(drive.id)) * kept.policy.item_gb <= drive.gb
    }
}

// A layout's copies still fit on its drives, whichever of them are left and wherever they've gone.
pub proof fn still_fits(placed: Layout, all: [Drive], earlier: [List<PartId>]) {
  require placed.drives.all_distinct(drive => drive.id), all.all_distinct(drive => drive.id)
  require every drive in all {
    any was in placed.drives { was.id == drive.id and was.gb == drive.gb }
  }

  require earlier.size == placed.homes.size
  require every item, held in placed.homes {
    is_permutation(earlier[item], layout.ids_of(placed.drives, held))
  }

  claim could_hold(all, placed.policy, earlier)

  prove every at, was in placed.drives { mentions(was.id, earlier) == placed.loads[at] } by {
    mentions_are_copies(placed.drives, at, placed.homes, earlier)
  }
}

proof fn mentions_are_copies(all: [Drive], at: Size, homes: [List<Size>], earlier: [List<PartId>]) {
  require all.all_distinct(drive => drive.id), at < all.size, earlier.size == homes.size
  require every held in homes {
    every home in held { home < all.size }
  }

  require every item, held in homes { is_permutation(earlier[item], layout.ids_of(all, held)) }
  claim mentions(all[at].id, earlier) == layout.copies_on(at, homes)

  if homes.size > 0 {
    last = homes.size - 1
    mentions_are_copies(all, at, homes[..last], earlier[..last])
    an_id_is_one_drive(all, at, homes[last])
  }
}

proof fn an_id_is_one_drive(all: [Drive], at: Size, held: [Size]) {
  require all.all_distinct(drive => drive.id), at < all.size, every home in held { home < all.size }
  claim layout.ids_of(all, held).count_of(all[at].id) == held.count(home => home == at)

  if held.size > 0 { an_id_is_one_drive(all, at, held[..held.size - 1]) }
}

// Whichever copies stay, as many do.
pub proof fn all_that_fit_are_kept(kept: Layout, item: Size, held: [PartId]) {
  require item < kept.homes.size, is_kept(kept.drives, kept.policy, held, kept.homes[item])
  require kept.policy.has_whole_zones(kept.drives)
  claim kept.homes[item].size == unclashing(kept.drives, kept.policy, held)

  (all, wanted, homes) = (kept.drives, kept.policy, kept.homes[item])
  first = first_to_fit(all, wanted, held, all.size)
  prove every drive in homes { layout.is_barred(all[drive], first, all, wanted) }

  layout.no_more_copies_than_bar_them(homes, all, first, all, wanted)
  layout.no_more_copies_than_bar_them(first, all, homes, all, wanted)
}

proof fn only_clashes_are_left_out(kept: Layout, earlier: [List<PartId>]) {
  claim every item, held in earlier {
    if item < kept.homes.size
        and kept.policy.has_whole_zones(kept.drives)
        and is_kept(kept.drives, kept.policy, held, kept.homes[item]) {
      kept.homes[item].size == unclashing(kept.drives, kept.policy, held)
    }
  } by {
    all_that_fit_are_kept(kept, item, held)
  }
}

// The same places are in use, and no item has gone past what it needs, whether up or down.
spec fn is_shared_out(placed: Layout, shared: Layout, needs: [Size]) -> Bool {
  shared.drives == placed.drives
    and shared.policy == placed.policy
    and needs.size == placed.homes.size
    and shared.homes.sum(held => held.size) == placed.homes.sum(held => held.size)
    and every item, need in needs {
      min(placed.homes[item].size, need)
        <= shared.homes[item].size
        <= max(placed.homes[item].size, need)
    }
}

// An item that still has no copy could go anywhere, so every place is in use, and none by a spare.
proof fn none_lacks_while_there_are_places(placed: Layout, shared: Layout, needs: [Size]) {
  require is_shared_out(placed, shared, needs), every need in needs { need <= 1 }
  require every held in placed.homes { not held.is_empty() or has_nowhere_to_go(placed, held) }
  require (every item, need in needs { shared.homes[item].size >= need })
    or every item, need in needs { shared.homes[item].size <= need }

  claim if placed.drives.sum(drive => drive.gb / placed.policy.item_gb) >= needs.sum() {
    every item, need in needs { shared.homes[item].size >= need }
  }

  if any item, need in needs { shared.homes[item].size < need } {
    full_drives_use_every_place(placed, placed.drives.size)
    prove shared.homes.sum(held => held.size) < needs.sum()
  }
}

proof fn full_drives_use_every_place(placed: Layout, end: Size) {
  require end <= placed.drives.size, every drive in 0..end { not placed.has_room(drive) }
  claim placed.drives[..end].sum(drive => drive.gb / placed.policy.item_gb)
    == placed.homes.sum(held => held.count(drive => drive < end))

  if end > 0 {
    full_drives_use_every_place(placed, end - 1)
    count_one_more_drive(placed.homes, end - 1)
  }
}

proof fn count_one_more_drive(homes: [List<Size>], at: Size) {
  claim homes.sum(held => held.count(drive => drive < at + 1))
    == homes.sum(held => held.count(drive => drive < at)) + layout.copies_on(at, homes)
}

proof fn spares_save_items(before: Layout, placed: Layout, shared: Layout, needs: [Size]) {
  require is_shared_out(placed, shared, needs), needs.size == before.homes.size
  require every item, held in before.homes {
    needs[item] == min(held.size, 1)
      and placed.homes[item].size >= held.count(drive => before.fits_on(drive, placed.drives))
  }

  claim spares_only_for_last_copies(before, placed.drives, shared.homes.map(held => held.size))

  intact = before.homes.map(held => held.count(drive => before.fits_on(drive, placed.drives)))
  counts = shared.homes.map(held => held.size)
  prove needs == before.homes.map(held => Size(min(held.size, 1)))
  each_spare_saves_an_item(intact, placed.homes.map(held => held.size), counts, needs, needs.size)
  prove short_of(counts, intact) <= short_of(intact, needs) - short_of(counts, needs)
}

proof fn each_spare_saves_an_item(
  intact: [Size],
  placed: [Size],
  shared: [Size],
  needs: [Size],
  end: Size,
) {
  require intact.size == needs.size, placed.size == needs.size, shared.size == needs.size
  require end <= needs.size,
    every item, need in needs {
      intact[item] <= placed[item]
        and min(placed[item], need) <= shared[item] <= max(placed[item], need)
    }

  claim short_of(shared[..end], intact) + short_of(shared[..end], needs) + shared[..end].sum()
    <= short_of(intact[..end], needs) + placed[..end].sum()

  if end > 0 {
    each_spare_saves_an_item(intact, placed, shared, needs, end - 1)
  }
}
