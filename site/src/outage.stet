// What's lost when some branches fail, and whether the rest has room to rebuild the other copies.
import ./cluster { Cluster, Level, PartId }
import ./drives { Drive }
import ./layout { Layout }
import ./placing

// What happens to one item. It's `stuck` if it survives but can't get back all that it had.
pub type Fate = untouched | rebuilt | stuck | lost

// `to_rebuild` counts the failed copies of the items that survive, and `no_room` those of them that
// have nowhere to go. `displaced` counts the healthy copies that move to make room.
pub data Outage {
  fates: List<Fate>,
  to_rebuild: Int,
  no_room: Int,
  displaced: Int,
  recovered: Layout,
}

pub fn failed_branches(equipment: Cluster) -> List<PartId> {
  claim every part in equipment.parts { result.has(part.id) == part.is_off }

  equipment.parts.filter(part => part.is_off).map(part => part.id)
}

pub fn is_down(drive: Drive, failed: [PartId]) -> Bool {
  claim result == any level: Level { failed.has(drive.zone(level)) }

  failed.any(branch => drive.is_under(branch))
}

pub fn assess(placed: Layout, failed: [PartId]) -> Outage {
  claim result.fates.size == placed.homes.size

  // An item that was never stored has nothing to lose. It's listed as unplaced instead.
  claim every item, held in placed.homes {
    (result.fates[item] == :lost)
      == (held.size > 0 and every drive in held { is_down(placed.drives[drive], failed) })
  }

  // Nobody is told that an item is unharmed while one of its copies is out of reach.
  claim every item, held in placed.homes {
    (result.fates[item] == :untouched)
      == every drive in held { not is_down(placed.drives[drive], failed) }
  }

  down = placed.drives.map(drive => is_down(drive, failed))
  working = placed.drives.filter(drive => not is_down(drive, failed))
  survivors = placing.keep(working, placed.policy, placed.home_ids())
  targets = rebuild_targets(placed, survivors)
  recovered = placing.restore(survivors, targets)

  Outage {
    fates: List.filled_by(
      placed.homes.size,
      item => fate(placed.homes[item], down, recovered.homes[item].size),
    ),
    to_rebuild: targets.sum() - survivors.placed_count(),
    no_room: targets.sum() - recovered.placed_count(),
    displaced: survivors.transfers_to(recovered).size,
    recovered,
  }
}

// An item should get back as many copies as it had, so long as there's one left to copy from.
fn rebuild_targets(placed: Layout, survivors: Layout) -> List<Size> {
  List.filled_by(placed.homes.size, item => {
    if survivors.homes[item].is_empty() { 0 } else { placed.homes[item].size }
  })
}

fn fate(held: [Size], down: [Bool], count_afterward: Size) -> Fate {
  if not held.any(drive => down[drive]) { return :untouched }
  if held.all(drive => down[drive]) { return :lost }
  if count_afterward < held.size { :stuck } else { :rebuilt }
}

pub fn Outage.count(self, wanted: Fate) -> Size { @fates.count(it => it == wanted) }
