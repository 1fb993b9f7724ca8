part of filling

spec fn is_same_job(before: Placer, after: Placer) -> Bool {
  after.targets == before.targets
    and after.placed.drives == before.placed.drives
    and after.placed.policy == before.placed.policy
}

spec fn has_same_counts(before: Placer, after: Placer) -> Bool {
  every item, held in before.placed.homes { after.placed.homes.get(item)?.size == held.size }
}
