// What it costs to carry a drive, a machine or a rack to another place, with its data on it.
import ./cluster { PartId }
import ./drives { drives_of }
import ./layout { Layout, Transfer }
import ./placing
import ./plan { Plan }
import ./space { measure }

// Of the copies that are `carried`, the `clashes` arrive in a zone that has their item already.
// `transfers` has those, and any others that step aside to make room for them.
pub data Move {
  part: PartId,
  parent: PartId?,
  outcome: Plan,
  carried: Int,
  clashes: Int,
  transfers: List<Transfer>,
  usable_before: Size,
  usable_after: Size,
}

// `placed` is the plan's layout. Returns none if the part can't go in that parent.
pub fn consider(
  current: Plan,
  placed: Layout,
  part: PartId,
  parent: PartId?,
  before: PartId? = none,
) -> Move? {
  claim (result is not none) == cluster.can_go(current.equipment, part, parent)
  claim if result is some(move) {
    (move.part, move.parent, move.outcome.policy) == (part, parent, current.policy)
      and cluster.is_moved(current.equipment, move.outcome.equipment, part, parent)
      and move.carried == layout.count_under(part, placed.drives, placed.homes)
      and layout.are_the_transfers(move.transfers, placed.home_ids(), move.outcome.pinned)
  }

  var equipment = current.equipment
  if not equipment.move(part, parent, before: before) { return none }

  // Of two copies that clash, the one that was there first stays.
  earlier = placed.homes.map(held => {
    held
      .map(at => placed.drives[at])
      .sorted_by(drive => drive.is_under(part))
      .map(drive => drive.id)
  })

  all = drives_of(equipment)
  settled = placing.place(all, current.policy, earlier)
  Move {
    part,
    parent,
    outcome: Plan { equipment, policy: current.policy, pinned: settled.home_ids() },
    carried: placed.copies_under(part),
    clashes: placed.placed_count() - placing.keep(all, current.policy, earlier).placed_count(),
    transfers: placed.transfers_to(settled),
    usable_before: measure(placed.drives, current.policy.level, current.policy.copies).usable,
    usable_after: measure(all, current.policy.level, current.policy.copies).usable,
  }
}

pub fn Move.displaced(self) -> Int { @transfers.size - @clashes }

pub fn Move.no_room(self) -> Int { @transfers.count(transfer => transfer.to is none) }
