part of layout

proof fn no_more_in_one_group(
  held: [Size],
  all: [Drive],
  others: [Size],
  other_drives: [Drive],
  wanted: Policy,
  group: PartId?,
) {
  require are_apart(held, all, wanted), is_within_cap(held, all, wanted)
  require every drive in held {
    drive < all.size and is_ruled_out_in_group(all[drive], others, other_drives, wanted)
  }

  claim count_in(group, held, all, wanted) <= count_in(group, others, other_drives, wanted)

  if not has_reached_cap(group, others, other_drives, wanted) {
    inside = held.filter(drive => group_at(all, drive, wanted) == group)
    rivals = others.filter(other => group_at(other_drives, other, wanted) == group)
    zones = rivals.map(other => zone_at(other_drives, other, wanted))
    prove are_apart(inside, all, wanted)
    prove every drive in inside { zones.has(zone_at(all, drive, wanted)) } by {
      prove shares_a_zone(all[drive], others, other_drives, wanted)
      if others.first_where(
        it => zone_at(other_drives, it, wanted) == zone_at(all, drive, wanted)
          and group_at(other_drives, it, wanted) == group
      ) is some(other) {
        prove rivals.has(other)
      }
    }

    pigeonhole(inside, drive => zone_at(all, drive, wanted), zones)
  }
}

proof fn fewer_of_each_is_fewer(fewer: [PartId?], more: [PartId?]) {
  require every group in fewer { fewer.count_of(group) <= more.count_of(group) }
  claim fewer.size <= more.size

  if fewer.size > 0 {
    last = fewer[fewer.size - 1]
    if more.find(last) is some(at) {
      fewer_of_each_is_fewer(fewer[..fewer.size - 1], more.without(at))
    }
  }
}

// Some of the copies that keep both rules keep them too.
pub proof fn some_keep_the_rules(
  held: [Size],
  all: [Drive],
  wanted: Policy,
  is_chosen: fn(Size) -> Bool,
) {
  require are_apart(held, all, wanted), is_within_cap(held, all, wanted)
  claim are_apart(held.filter(is_chosen), all, wanted)
  claim is_within_cap(held.filter(is_chosen), all, wanted)
}

proof fn sizes_break_no_rule(held: [Size], before: [Drive], after: [Drive], wanted: Policy) {
  require differ_only_in_size(before, after)
  require are_apart(held, before, wanted), is_within_cap(held, before, wanted)
  claim are_apart(held, after, wanted) and is_within_cap(held, after, wanted)
}
