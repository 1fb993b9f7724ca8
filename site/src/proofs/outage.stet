part of outage

proof fn every_healthy_copy_is_kept(placed: Layout, failed: [PartId], kept: Layout, item: Size) {
  require placed.drives.all_distinct(drive => drive.id), item < placed.homes.size
  require kept.policy == placed.policy
  require kept.drives == placed.drives.filter(drive => not is_down(drive, failed))
  require placing.is_kept(
    kept.drives,
    kept.policy,
    layout.ids_of(placed.drives, placed.homes[item]),
    kept.homes[item],
  )
  claim kept.homes[item].size == healthy(placed, failed, placed.homes[item]).size

  (held, homes, wanted) = (placed.homes[item], kept.homes[item], placed.policy)
  left = healthy(placed, failed, held)
  prove layout.are_apart(left, placed.drives, wanted)
  prove every drive in left {
    any home in homes {
      layout.zone_at(kept.drives, home, wanted) == layout.zone_at(placed.drives, drive, wanted)
    }
  } by {
    prove kept.drives.has(placed.drives[drive])
    prove layout.ids_of(placed.drives, held).has(placed.drives[drive].id)
  }

  prove every home in homes {
    any drive in left {
      layout.zone_at(placed.drives, drive, wanted) == layout.zone_at(kept.drives, home, wanted)
    }
  } by {
    prove placed.drives.has(kept.drives[home]) and not is_down(kept.drives[home], failed)
    prove any drive in held { placed.drives[drive].id == kept.drives[home].id }
    if held.first_where(drive => placed.drives[drive].id == kept.drives[home].id) is some(was) {
      prove placed.drives[was] == kept.drives[home]
      prove left.has(was)
    }
  }

  layout.no_more_copies_than_zones(left, placed.drives, homes, kept.drives, wanted)
  layout.no_more_copies_than_zones(homes, kept.drives, left, placed.drives, wanted)
}
