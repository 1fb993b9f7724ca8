// The zones that aren't open are full. Each item with a copy there, or that's short, has as many
// copies in open zones as both rules allow. So it can only gain a copy by taking a place from
// another that's in that fix.
part of openings

spec fn is_open(placed: Layout, open: Openings, drive: Size) -> Bool {
  it = placed.drives.get(drive) else return false
  open.get(placed.policy.group_of(it)) is some(zones) and zones.has(it.zone(placed.policy.level))
}

spec fn is_among(known: Openings, open: Openings) -> Bool {
  every group, zones in known {
    every zone in zones { open.get(group) is some(more) and more.has(zone) }
  }
}

spec fn has_all_the_room(placed: Layout, open: Openings) -> Bool {
  every drive in 0..placed.drives.size {
    if placed.has_room(drive) { is_open(placed, open, drive) }
  }
}

spec fn is_settled(
  placed: Layout,
  item: Size,
  target: Size,
  known: Openings,
  open: Openings,
) -> Bool {
  held = placed.homes.get(item) else return false
  (held.size <= target and leaves_no_opening(placed, held, known, open))
    or (held.size >= target and every drive in held { is_open(placed, open, drive) })
}

// The item is in every open zone, except in groups where it's at the cap with only open drives.
spec fn leaves_no_opening(placed: Layout, held: [Size], known: Openings, open: Openings) -> Bool {
  every drive in 0..placed.drives.size {
    group = layout.group_at(placed.drives, drive, placed.policy)
    if is_open(placed, known, drive) {
      layout.shares_a_zone(placed.drives[drive], held, placed.drives, placed.policy)
        or (has_reached_cap(group, held, placed.drives, placed.policy) and every own in held {
          layout.group_at(placed.drives, own, placed.policy) != group or is_open(placed, open, own)
        })
    }
  }
}

spec fn lacks_a_zone(placed: Layout, open: Openings, held: [Size], group: PartId?) -> Bool {
  zones = open.get(group) else return false
  any zone in zones {
    every it in held {
      zone_at(placed.drives, it, placed.policy) != zone
        or layout.group_at(placed.drives, it, placed.policy) != group
    }
  }
}

// Of the copies before `end`, each that has somewhere to go is on an open drive.
spec fn has_opened(
  placed: Layout,
  known: Openings,
  open: Openings,
  held: [Size],
  can_leave: Bool,
  end: Int,
) -> Bool {
  every at, drive in held {
    group = layout.group_at(placed.drives, drive, placed.policy)
    if at < end and (can_leave or lacks_a_zone(placed, known, held, group)) {
      is_open(placed, open, drive)
    }
  }
}

spec fn is_shut_out(placed: Layout, known: Openings, held: [Size]) -> Bool {
  every group, _ in known {
    has_reached_cap(group, held, placed.drives, placed.policy)
      or not lacks_a_zone(placed, known, held, group)
  }
}

proof fn stays_settled(
  placed: Layout,
  item: Size,
  target: Size,
  known: Openings,
  open: Openings,
  more: Openings,
) {
  require is_settled(placed, item, target, known, open), is_among(open, more)
  claim is_settled(placed, item, target, known, more)

  prove every drive in 0..placed.drives.size {
    if is_open(placed, open, drive) { is_open(placed, more, drive) }
  }
}

proof fn is_now_settled(
  placed: Layout,
  item: Size,
  target: Size,
  known: Openings,
  open: Openings,
  can_gain: Bool,
) {
  require item < placed.homes.size
  require if can_gain {
    placed.homes[item].size >= target
  } else {
    is_shut_out(placed, known, placed.homes[item])
  }

  require has_opened(
    placed,
    known,
    open,
    placed.homes[item],
    can_gain or placed.homes[item].size > target,
    placed.homes[item].size,
  )
  claim is_settled(placed, item, target, known, open)
}

spec fn is_closed(placed: Layout, open: Openings, drive: Size) -> Bool {
  drive < placed.drives.size and not is_open(placed, open, drive)
}

// The copies that are on closed drives, among the first `end` drives.
spec fn closed_count(placed: Layout, open: Openings, held: [Size], end: Int) -> Int {
  held.count(drive => drive < end and is_closed(placed, open, drive))
}

spec fn closed_total(placed: Layout, open: Openings, homes: [List<Size>], end: Int) -> Int {
  homes.sum(held => closed_count(placed, open, held, end))
}

proof fn closed_zones_are_the_limit(placed: Layout, targets: [Size], open: Openings) {
  require targets.size == placed.homes.size, has_all_the_room(placed, open)
  require every item, target in targets { is_settled(placed, item, target, open, open) }
  claim is_unbeatable(placed, targets)

  prove every other: Layout {
    if other.drives == placed.drives and other.policy == placed.policy {
      lacking(other.counts(), targets) >= lacking(placed.counts(), targets)
    }
  } by {
    closed_drives_hold_no_more(placed, other, open, placed.drives.size)
    gains_need_closed_drives(placed, other, targets, open, targets.size)
  }
}

proof fn closed_drives_hold_no_more(placed: Layout, other: Layout, open: Openings, end: Size) {
  require other.drives == placed.drives, other.policy == placed.policy
  require end <= placed.drives.size, has_all_the_room(placed, open)
  claim closed_total(placed, open, other.homes, end)
    <= closed_total(placed, open, placed.homes, end)

  if end > 0 {
    closed_drives_hold_no_more(placed, other, open, end - 1)

    // A closed drive adds its load to each total, and ours is full.
    one_more_drive(placed, open, other.homes, end - 1)
    one_more_drive(placed, open, placed.homes, end - 1)
    prove if is_closed(placed, open, end - 1) { other.loads[end - 1] <= placed.loads[end - 1] }
  }
}

proof fn one_more_drive(placed: Layout, open: Openings, homes: [List<Size>], drive: Size) {
  claim closed_total(placed, open, homes, drive + 1) - closed_total(placed, open, homes, drive)
    == if is_closed(placed, open, drive) { layout.copies_on(drive, homes) } else { 0 }
}

proof fn gains_need_closed_drives(
  placed: Layout,
  other: Layout,
  targets: [Size],
  open: Openings,
  end: Size,
) {
  require other.drives == placed.drives, other.policy == placed.policy
  require end <= targets.size, targets.size == placed.homes.size
  require every item, target in targets { is_settled(placed, item, target, open, open) }
  claim lacking(placed.counts()[..end], targets)
      + closed_total(placed, open, placed.homes[..end], placed.drives.size)
    <= lacking(other.counts()[..end], targets)
      + closed_total(placed, open, other.homes[..end], placed.drives.size)

  if end > 0 {
    gains_need_closed_drives(placed, other, targets, open, end - 1)
    gain_needs_a_closed_drive(placed, other, end - 1, targets[end - 1], open)
  }
}

proof fn gain_needs_a_closed_drive(
  placed: Layout,
  other: Layout,
  item: Size,
  target: Size,
  open: Openings,
) {
  require other.drives == placed.drives, other.policy == placed.policy
  require item < placed.homes.size, is_settled(placed, item, target, open, open)
  claim max(0, target - placed.homes[item].size)
      + closed_count(placed, open, placed.homes[item], placed.drives.size)
    <= max(0, target - other.homes[item].size)
      + closed_count(placed, open, other.homes[item], placed.drives.size)

  if leaves_no_opening(placed, placed.homes[item], open, open) {
    ours = placed.homes[item].filter(drive => not is_closed(placed, open, drive))
    theirs = other.homes[item].filter(drive => not is_closed(placed, open, drive))
    layout.some_keep_the_rules(
      other.homes[item],
      placed.drives,
      placed.policy,
      drive => not is_closed(placed, open, drive),
    )
    prove every drive in theirs {
      drive < placed.drives.size
        and layout.is_ruled_out_in_group(placed.drives[drive], ours, placed.drives, placed.policy)
    } by {
      open_copies_rule_it_out(placed, open, placed.homes[item], drive)
    }

    each_is_open_or_closed(placed, open, placed.homes[item])
    layout.no_more_copies_than_rule_them_out(
      theirs, placed.drives, ours, placed.drives, placed.policy,
    )
  }
}

proof fn open_copies_rule_it_out(placed: Layout, open: Openings, held: [Size], drive: Size) {
  require leaves_no_opening(placed, held, open, open), is_open(placed, open, drive)
  claim layout.is_ruled_out_in_group(
    placed.drives[drive],
    held.filter(it => not is_closed(placed, open, it)),
    placed.drives,
    placed.policy,
  )
}

proof fn each_is_open_or_closed(placed: Layout, open: Openings, held: [Size]) {
  claim held.filter(drive => not is_closed(placed, open, drive)).size
    == held.size - closed_count(placed, open, held, placed.drives.size)
}

pub proof fn fewest_lacking_is_most_placed(placed: Layout, targets: [Size]) {
  require targets.size == placed.homes.size,
    every target in targets { target == placed.policy.copies }
  require is_unbeatable(placed, targets)
  claim is_fullest(placed)

  lacking_is_the_difference(placed.counts(), targets)
}

pub proof fn lacking_is_the_difference(counts: [Size], targets: [Size]) {
  require counts.size <= targets.size, every item, count in counts { count <= targets[item] }
  claim lacking(counts, targets) == targets[..counts.size].sum() - counts.sum()

  if counts.size > 0 {
    lacking_is_the_difference(counts[..counts.size - 1], targets)
  }
}

pub proof fn more_copies_lack_no_more(fewer: [Size], more: [Size], targets: [Size]) {
  require fewer.size == more.size, every item, count in fewer { count <= more[item] }
  claim lacking(more, targets) <= lacking(fewer, targets)

  if fewer.size > 0 {
    more_copies_lack_no_more(fewer[..fewer.size - 1], more[..more.size - 1], targets)
  }
}
