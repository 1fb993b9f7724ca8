// What's lost when some branches fail, and whether the rest has room to rebuild the other copies.
import ./cluster { Cluster, Level, PartId }
import ./drives { Drive }
import ./keeping
import ./layout { Layout }
import ./openings { is_unbeatable, lacking }
import ./placing
import ./space { measure }

part proofs/outage

// What happens to one item. It's `stuck` if it survives but can't get back all that it had.
pub type Fate = untouched | rebuilt | stuck | lost

// `to_rebuild` counts the failed copies of the items that survive, and `no_room` those of them that
// have nowhere to go. `displaced` counts the healthy copies that move to make room.
pub data Outage {
  fates: List<Fate>,
  to_rebuild: Int,
  no_room: Int,
  displaced: Int,
  recovered: Layout,
}

pub fn failed_branches(equipment: Cluster) -> List<PartId> {
  claim every part in equipment.parts { result.has(part.id) == part.is_off }

  equipment.parts.filter(part => part.is_off).map(part => part.id)
}

pub fn is_down(drive: Drive, failed: [PartId]) -> Bool {
  claim result == any level: Level { failed.has(drive.zone(level)) }

  failed.any(branch => drive.is_under(branch))
}

pub fn assess(placed: Layout, failed: [PartId]) -> Outage {
  claim result.fates.size == placed.homes.size

  // An item that isn't stored has nothing to lose. It's listed as unplaced instead.
  claim every item, held in placed.homes {
    (result.fates[item] == :lost)
      == (held.size > 0 and every drive in held { is_down(placed.drives[drive], failed) })
  }

  // Nobody is told that an item is unharmed while one of its copies is out of reach.
  claim every item, held in placed.homes {
    (result.fates[item] == :untouched)
      == every drive in held { not is_down(placed.drives[drive], failed) }
  }

  // A rebuild can use all the working drives, and no others.
  claim result.recovered.drives == placed.drives.filter(drive => not is_down(drive, failed))
  claim result.recovered.policy == placed.policy

  // The drives of a cluster always have different ids.
  spec has_real_ids = placed.drives.all_distinct(drive => drive.id)

  // A lost item gets no copies, a rebuilt one gets them all back, and no rebuild costs an item one.
  claim if has_real_ids {
    every item, held in placed.homes {
      is_as_fated(
        result.fates[item],
        held.size,
        healthy(placed, failed, held).size,
        result.recovered.homes[item].size,
      )
    }
  }

  claim if has_real_ids {
    result.to_rebuild
      == owed(placed, failed).sum() - placed.homes.sum(held => healthy(placed, failed, held).size)
  }

  // Nobody is told that there's no room if any arrangement of the working drives would do better.
  claim if has_real_ids {
    result.no_room == lacking(result.recovered.counts(), owed(placed, failed))
      and is_unbeatable(result.recovered, owed(placed, failed))
  }

  // Nor is anyone told that there's room while an item would stay short.
  claim if has_real_ids { (result.no_room == 0) == not result.fates.has(:stuck) }

  down = placed.drives.map(drive => is_down(drive, failed))
  survivors = survivors_of(placed, failed)
  targets = rebuild_targets(placed, survivors)
  recovered = placing.restore(survivors, targets)
  prove if has_real_ids { targets == owed(placed, failed) }
  prove if has_real_ids {
    lacking(recovered.counts(), targets) == targets.sum() - recovered.homes.sum(held => held.size)
  } by {
    openings.lacking_is_the_difference(recovered.counts(), targets)
  }

  Outage {
    fates: List.filled_by(
      placed.homes.size,
      item => fate(placed.homes[item], down, recovered.homes[item].size),
    ),
    to_rebuild: targets.sum() - survivors.placed_count(),
    no_room: targets.sum() - recovered.placed_count(),
    displaced: survivors.transfers_to(recovered).size,
    recovered,
  }
}

spec fn healthy(placed: Layout, failed: [PartId], held: [Size]) -> [Size] {
  held.filter(at => at < placed.drives.size and not is_down(placed.drives[at], failed))
}

// To recover is to give each surviving item as many copies as it had.
spec fn owed(placed: Layout, failed: [PartId]) -> [Size] {
  placed.homes.map(held => if healthy(placed, failed, held).is_empty() { 0 } else { held.size })
}

spec fn is_as_fated(told: Fate, before: Int, left: Int, afterward: Int) -> Bool {
  match told {
    :lost => afterward == 0
    :stuck => left <= afterward < before
    :untouched | :rebuilt => afterward == before
  }
}

fn survivors_of(placed: Layout, failed: [PartId]) -> Layout {
  claim result.drives == placed.drives.filter(drive => not is_down(drive, failed))
  claim result.policy == placed.policy
  claim if placed.drives.all_distinct(drive => drive.id) {
    result.homes.map(held => Int(held.size))
      == placed.homes.map(held => Int(healthy(placed, failed, held).size))
  }

  working = placed.drives.filter(drive => not is_down(drive, failed))
  earlier = placed.home_ids()
  kept = keeping.keep(working, placed.policy, earlier)
  prove if placed.drives.all_distinct(drive => drive.id) {
    every item, held in placed.homes { kept.homes[item].size == healthy(placed, failed, held).size }
  } by {
    keeping.still_fits(placed, working, earlier)
    prove every item, held in placed.homes {
      kept.homes[item].size == healthy(placed, failed, held).size
    } by {
      every_healthy_copy_is_kept(placed, failed, kept, item)
    }
  }

  kept
}

// An item should get back as many copies as it had, so long as there's one left to copy from.
fn rebuild_targets(placed: Layout, survivors: Layout) -> List<Size> {
  List.filled_by(placed.homes.size, item => {
    if survivors.homes[item].is_empty() { 0 } else { placed.homes[item].size }
  })
}

fn fate(held: [Size], down: [Bool], count_afterward: Size) -> Fate {
  if not held.any(drive => down[drive]) { return :untouched }
  if held.all(drive => down[drive]) { return :lost }
  if count_afterward < held.size { :stuck } else { :rebuilt }
}

pub fn Outage.count(self, wanted: Fate) -> Size { @fates.count(it => it == wanted) }

pub fn Outage.zones_left(self) -> Size {
  Set.of(@recovered.drives.map(drive => drive.zone(@recovered.policy.level))).size
}

// Why some copies can't be rebuilt.
pub type Obstacle = too_few_zones | cap | full_zones

// `placed` is the layout that was assessed. An item only needs a zone for each copy that it had,
// which may be fewer than were asked for.
pub fn Outage.obstacles(self, placed: Layout) -> List<Obstacle> {
  zones = @zones_left()
  stuck = List.filled_by(@fates.size, item => item).filter(item => @fates[item] == :stuck)
  var found = Set<Obstacle>(), places = Int(zones)

  // Once the cap is blamed, a full zone only matters if the cap would let it take a copy.
  if stuck.any(item => @recovered.is_barred_by_cap(item)) {
    found.add(:cap)
    places = measure(@recovered.drives, @recovered.policy).places()
  }

  for item in stuck {
    had = placed.homes[item].size
    if had > zones { found.add(:too_few_zones) }
    if @recovered.homes[item].size < min(had, places) { found.add(:full_zones) }
  }

  Obstacle.all.filter(obstacle => found.has(obstacle))
}
