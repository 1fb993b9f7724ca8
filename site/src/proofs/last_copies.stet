part of last_copies

// The same places are in use, and no item has gone past what it needs, whether up or down.
spec fn is_shared_out(placed: Layout, shared: Layout, needs: [Size]) -> Bool {
  shared.drives == placed.drives
    and shared.policy == placed.policy
    and needs.size == placed.homes.size
    and shared.homes.sum(held => held.size) == placed.homes.sum(held => held.size)
    and every item, need in needs {
      min(placed.homes[item].size, need)
        <= shared.homes[item].size
        <= max(placed.homes[item].size, need)
    }
}

// An item that still has no copy could go anywhere, so every place is in use, and none by a spare.
pub proof fn none_lacks_while_there_are_places(placed: Layout, shared: Layout, needs: [Size]) {
  require is_shared_out(placed, shared, needs), every need in needs { need <= 1 }
  require every held in placed.homes { not held.is_empty() or has_nowhere_to_go(placed, held) }
  require (every item, need in needs { shared.homes[item].size >= need })
    or every item, need in needs { shared.homes[item].size <= need }

  claim if placed.drives.sum(drive => drive.gb / placed.policy.item_gb) >= needs.sum() {
    every item, need in needs { shared.homes[item].size >= need }
  }

  if any item, need in needs { shared.homes[item].size < need } {
    full_drives_use_every_place(placed, placed.drives.size)
    prove shared.homes.sum(held => held.size) < needs.sum()
  }
}

proof fn full_drives_use_every_place(placed: Layout, end: Size) {
  require end <= placed.drives.size, every drive in 0..end { not placed.has_room(drive) }
  claim placed.drives[..end].sum(drive => drive.gb / placed.policy.item_gb)
    == placed.homes.sum(held => held.count(drive => drive < end))

  if end > 0 {
    full_drives_use_every_place(placed, end - 1)
    count_one_more_drive(placed.homes, end - 1)
  }
}

proof fn count_one_more_drive(homes: [List<Size>], at: Size) {
  claim homes.sum(held => held.count(drive => drive < at + 1))
    == homes.sum(held => held.count(drive => drive < at)) + layout.copies_on(at, homes)
}

pub proof fn spares_save_items(before: Layout, placed: Layout, shared: Layout, needs: [Size]) {
  require is_shared_out(placed, shared, needs), needs.size == before.homes.size
  require every item, held in before.homes {
    needs[item] == min(held.size, 1)
      and placed.homes[item].size >= held.count(drive => before.fits_on(drive, placed.drives))
  }

  claim spares_only_for_last_copies(before, placed.drives, shared.counts())

  intact = before.homes.map(held => held.count(drive => before.fits_on(drive, placed.drives)))
  counts = shared.counts()
  prove needs == before.homes.map(held => Size(min(held.size, 1)))
  each_spare_saves_an_item(intact, placed.counts(), counts, needs, needs.size)
  prove lacking(counts, intact) <= lacking(intact, needs) - lacking(counts, needs)
}

proof fn each_spare_saves_an_item(
  intact: [Size],
  placed: [Size],
  shared: [Size],
  needs: [Size],
  end: Size,
) {
  require intact.size == needs.size, placed.size == needs.size, shared.size == needs.size
  require end <= needs.size,
    every item, need in needs {
      intact[item] <= placed[item]
        and min(placed[item], need) <= shared[item] <= max(placed[item], need)
    }

  claim lacking(shared[..end], intact) + lacking(shared[..end], needs) + shared[..end].sum()
    <= lacking(intact[..end], needs) + placed[..end].sum()

  if end > 0 {
    each_spare_saves_an_item(intact, placed, shared, needs, end - 1)
  }
}
