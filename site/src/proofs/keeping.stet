part of keeping

spec fn are_positions(positions: Map<PartId, Size>, all: [Drive]) -> Bool {
  (every id, at in positions { at < all.size and all[at].id == id })
    and every drive in all { positions.has(drive.id) }
}

spec fn adds_only(before: Layout, after: Layout, item: Size, held: [PartId]) -> Bool {
  after.drives == before.drives
    and after.policy == before.policy
    and (every other, homes in before.homes { other == item or after.homes[other] == homes })
    and every at, drive in before.drives {
      after.loads[at] <= before.loads[at] + held.count_of(drive.id)
    }
}

spec fn has_room_for(kept: Layout, item: Size, held: [PartId]) -> Bool {
  kept.drives.all_distinct(drive => drive.id)
    and item < kept.homes.size
    and kept.homes[item].is_empty()
    and held.size <= kept.policy.copies
    and every at, drive in kept.drives {
      (kept.loads[at] + held.count_of(drive.id)) * kept.policy.item_gb <= drive.gb
    }
}

// A layout's copies still fit on its drives, whichever of them are left and wherever they've gone.
pub proof fn still_fits(placed: Layout, all: [Drive], earlier: [List<PartId>]) {
  require placed.drives.all_distinct(drive => drive.id), all.all_distinct(drive => drive.id)
  require every drive in all {
    any was in placed.drives { was.id == drive.id and was.gb == drive.gb }
  }

  require earlier.size == placed.homes.size
  require every item, held in placed.homes {
    is_permutation(earlier[item], layout.ids_of(placed.drives, held))
  }

  claim could_hold(all, placed.policy, earlier)

  prove every at, was in placed.drives { mentions(was.id, earlier) == placed.loads[at] } by {
    mentions_are_copies(placed.drives, at, placed.homes, earlier)
  }
}

proof fn mentions_are_copies(all: [Drive], at: Size, homes: [List<Size>], earlier: [List<PartId>]) {
  require all.all_distinct(drive => drive.id), at < all.size, earlier.size == homes.size
  require every held in homes {
    every home in held { home < all.size }
  }

  require every item, held in homes { is_permutation(earlier[item], layout.ids_of(all, held)) }
  claim mentions(all[at].id, earlier) == layout.copies_on(at, homes)

  if homes.size > 0 {
    last = homes.size - 1
    mentions_are_copies(all, at, homes[..last], earlier[..last])
    an_id_is_one_drive(all, at, homes[last])
  }
}

proof fn an_id_is_one_drive(all: [Drive], at: Size, held: [Size]) {
  require all.all_distinct(drive => drive.id), at < all.size, every home in held { home < all.size }
  claim layout.ids_of(all, held).count_of(all[at].id) == held.count(home => home == at)

  if held.size > 0 { an_id_is_one_drive(all, at, held[..held.size - 1]) }
}

// Whichever copies stay, as many do.
pub proof fn all_that_fit_are_kept(kept: Layout, item: Size, held: [PartId]) {
  require item < kept.homes.size, is_kept(kept.drives, kept.policy, held, kept.homes[item])
  require kept.policy.has_whole_zones(kept.drives)
  claim kept.homes[item].size == unclashing(kept.drives, kept.policy, held)

  (all, wanted, homes) = (kept.drives, kept.policy, kept.homes[item])
  first = first_to_fit(all, wanted, held, all.size)
  prove every drive in homes { layout.is_ruled_out_in_group(all[drive], first, all, wanted) }

  layout.no_more_copies_than_rule_them_out(homes, all, first, all, wanted)
  layout.no_more_copies_than_rule_them_out(first, all, homes, all, wanted)
}

pub proof fn only_clashes_are_left_out(kept: Layout, earlier: [List<PartId>]) {
  claim every item, held in earlier {
    if item < kept.homes.size
        and kept.policy.has_whole_zones(kept.drives)
        and is_kept(kept.drives, kept.policy, held, kept.homes[item]) {
      kept.homes[item].size == unclashing(kept.drives, kept.policy, held)
    }
  } by {
    all_that_fit_are_kept(kept, item, held)
  }
}
