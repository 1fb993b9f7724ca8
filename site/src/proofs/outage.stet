part of outage

proof fn every_healthy_copy_is_kept(placed: Layout, failed: [PartId], kept: Layout, item: Size) {
  require placed.drives.all_distinct(drive => drive.id), item < placed.homes.size
  require kept.policy == placed.policy
  require kept.drives == placed.drives.filter(drive => not is_down(drive, failed))
  require keeping.is_kept(
    kept.drives,
    kept.policy,
    layout.ids_of(placed.drives, placed.homes[item]),
    kept.homes[item],
  )
  claim kept.homes[item].size == healthy(placed, failed, placed.homes[item]).size

  (held, homes, wanted) = (placed.homes[item], kept.homes[item], placed.policy)
  left = healthy(placed, failed, held)
  layout.some_keep_the_rules(
    held,
    placed.drives,
    wanted,
    at => at < placed.drives.size and not is_down(placed.drives[at], failed),
  )
  prove every home in homes {
    any drive in left { placed.drives[drive] == kept.drives[home] }
  } by {
    prove placed.drives.has(kept.drives[home]) and not is_down(kept.drives[home], failed)
    prove any drive in held { placed.drives[drive].id == kept.drives[home].id }
  }

  prove every home in homes {
    layout.is_ruled_out_in_group(kept.drives[home], left, placed.drives, wanted)
  }

  prove every drive in left {
    layout.is_ruled_out_in_group(placed.drives[drive], homes, kept.drives, wanted)
  } by {
    prove layout.is_ruled_out(placed.drives[drive], homes, kept.drives, wanted)
    if homes.first_where(
      it => layout.zone_at(kept.drives, it, wanted) == layout.zone_at(placed.drives, drive, wanted)
    ) is some(home) {
      prove kept.drives[home] == placed.drives[drive]
    }
  }

  layout.no_more_copies_than_rule_them_out(left, placed.drives, homes, kept.drives, wanted)
  layout.no_more_copies_than_rule_them_out(homes, kept.drives, left, placed.drives, wanted)
}
