part of filling

spec fn is_under_way(placer: Placer, so_far: Layout, targets: [Size]) -> Bool {
  placer.targets == targets
    and placer.placed.drives == so_far.drives
    and placer.placed.policy == so_far.policy
    and is_on_the_way(so_far, placer.placed, targets)
    and if openings.lacking(so_far.counts(), targets) == 0 { placer.placed.homes == so_far.homes }
}

spec fn is_same_job(before: Placer, after: Placer) -> Bool {
  after.targets == before.targets
    and after.placed.drives == before.placed.drives
    and after.placed.policy == before.placed.policy
}

spec fn is_progress(before: Placer, after: Placer) -> Bool {
  is_same_job(before, after)
    and if before.targets.size == before.placed.homes.size {
      is_on_the_way(before.placed, after.placed, after.targets)
    }
}

spec fn has_same_counts(before: Placer, after: Placer) -> Bool {
  every item, held in before.placed.homes { after.placed.homes.get(item)?.size == held.size }
}
