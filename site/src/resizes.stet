// What it costs to swap a drive, or all those in a branch, for another size, with the data kept.
import ./changes { Change }
import ./cluster { Cluster, Gigabytes, Part, PartId }
import ./drives { Drive, drives_of }
import ./last_copies
import ./layout { Layout }
import ./placing
import ./plan { Plan }

// `gained` counts the copies that items lacked before and now have. `emptied` counts the items that
// were stored, and are left with no copy.
pub data Resize { part: PartId, gb: Gigabytes, gained: Int, emptied: Int }

// `placed` is the plan's layout. Returns none if the part's drives all have that size already.
pub fn consider(current: Plan, placed: Layout, part: PartId, gb: Gigabytes) -> Change? {
  claim (result is none)
    == every drive in placed.drives { not drive.is_under(part) or drive.gb == gb }

  // The part's drives get the size, and nothing else in the plan's equipment or settings changes.
  claim if result is some(change) {
    change.kind is :resize(resize)
      and (resize.part, resize.gb, change.outcome.policy) == (part, gb, current.policy)
      and are_resized(
        current.equipment.parts,
        change.outcome.equipment.parts,
        placed.drives.filter(drive => drive.is_under(part)),
        gb,
      )
  }

  // The report lists exactly the copies that have left their drives in the plan that's saved.
  claim if result is some(change) {
    layout.are_the_transfers(change.transfers, placed.home_ids(), change.outcome.pinned)
  }

  // No arrangement on the new drives places more copies.
  claim if result is some(change) {
    every other: Layout {
      if other.drives == drives_of(change.outcome.equipment) and other.policy == placed.policy {
        other.homes.sum(held => held.size) <= change.outcome.pinned.sum(held => held.size)
      }
    }
  }

  // No item is destroyed while the drives have a place for each.
  claim if result is some(change)
      and placed.has_a_place_for_each_on(drives_of(change.outcome.equipment)) {
    every item, held in placed.homes {
      held.is_empty() or not change.outcome.pinned[item].is_empty()
    }
  }

  // Only a drive that's too small costs a copy, unless a spare gives way to another item's last.
  claim if result is some(change) {
    last_copies.spares_only_for_last_copies(
      placed,
      drives_of(change.outcome.equipment),
      change.outcome.pinned.map(held => held.size),
    )
  }

  // If every copy has a place, and still fits there, nothing moves.
  claim if result is some(change) and placed.is_settled_on(drives_of(change.outcome.equipment)) {
    change.outcome.pinned == placed.home_ids()
  }

  inside = placed.drives.filter(drive => drive.is_under(part))
  if inside.all(drive => drive.gb == gb) { return none }

  equipment = with_size(current.equipment, inside, gb)
  settled = placing.refit(placed, drives_of(equipment))
  spec pinned = settled.home_ids()
  prove pinned.map(held => held.size) == settled.homes.map(held => held.size)
  prove if settled.homes == placed.homes { pinned == placed.home_ids() } by {
    prove every at, was in placed.drives { settled.drives[at].id == was.id }
    prove every held in placed.homes {
      layout.ids_of(settled.drives, held) == layout.ids_of(placed.drives, held)
    }
  }

  items = List.filled_by(placed.homes.size, item => {
    (placed.homes[item].size, settled.homes[item].size)
  })

  resize = Resize {
    part,
    gb,
    gained: items.sum(((had, has)) => max(0, Int(has) - had)),
    emptied: items.count(((had, has)) => had > 0 and has == 0),
  }

  Change(:resize(resize), placed, settled, equipment, current.policy)
}

fn with_size(equipment: Cluster, chosen: [Drive], gb: Gigabytes) -> Cluster {
  claim are_resized(equipment.parts, result.parts, chosen, gb)

  var resized = equipment
  for drive in chosen { resized.resize(drive.id, gb) }

  resized
}

spec fn are_resized(before: [Part], after: [Part], chosen: [Drive], gb: Gigabytes) -> Bool {
  after.size == before.size and every at, was in before {
    after[at] == if chosen.any(drive => drive.id == was.id) { Part { ..was, gb } } else { was }
  }
}
