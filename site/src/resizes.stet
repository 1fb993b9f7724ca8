// What it costs to swap a drive, or all those in a branch, for another size, with the data kept.
import ./cluster { Gigabytes, PartId }
import ./drives { drives_of }
import ./layout { Layout, Transfer }
import ./placing
import ./plan { Plan }
import ./space { measure }

// `gained` counts the copies that items lacked before and now have. `emptied` counts the items that
// were stored, and are left with no copy.
pub data Resize {
  part: PartId,
  gb: Gigabytes,
  outcome: Plan,
  transfers: List<Transfer>,
  gained: Int,
  emptied: Int,
  usable_before: Size,
  usable_after: Size,
}

// `placed` is the plan's layout. Returns none if the part's drives all have that size already.
pub fn consider(current: Plan, placed: Layout, part: PartId, gb: Gigabytes) -> Resize? {
  changing = placed.drives.filter(drive => drive.is_under(part) and drive.gb != gb)
  if changing.is_empty() { return none }

  var equipment = current.equipment
  for drive in changing { equipment.resize(drive.id, gb) }
  settled = placing.refit(placed, drives_of(equipment))
  items = List.filled_by(placed.homes.size, item => {
    (placed.homes[item].size, settled.homes[item].size)
  })

  Resize {
    part,
    gb,
    outcome: Plan { equipment, policy: current.policy, pinned: settled.home_ids() },
    transfers: placed.transfers_to(settled),
    gained: items.sum(((had, has)) => max(0, Int(has) - had)),
    emptied: items.count(((had, has)) => had > 0 and has == 0),
    usable_before: measure(placed.drives, current.policy).usable,
    usable_after: measure(settled.drives, current.policy).usable,
  }
}

pub fn Resize.no_room(self) -> Int { @transfers.count(transfer => transfer.to is none) }
