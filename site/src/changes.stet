// A change that takes the data along, with what it cost. It's a move or a change of size.
import ./cluster { Cluster }
import ./drives { drives_of }
import ./layout { Layout, Transfer }
import ./moves { Move }
import ./plan { Plan }
import ./policy { Policy }
import ./resizes { Resize }
import ./space { measure }

// `outcome` is the plan afterward, and `transfers` has each copy that leaves its drive.
pub data Change {
  kind: Kind,
  outcome: Plan,
  transfers: List<Transfer>,
  usable_before: Size,
  usable_after: Size,
}

pub type Kind = move(Move) | resize(Resize)

// `after` is the layout on the new `equipment`, and the outcome records it.
pub fn Change.new(
  kind: Kind,
  before: Layout,
  after: Layout,
  take equipment: Cluster,
  wanted: Policy,
) -> Change {
  Change {
    kind,
    outcome: Plan { equipment, policy: wanted, pinned: after.home_ids() },
    transfers: before.transfers_to(after),
    usable_before: measure(before.drives, wanted).usable,
    usable_after: measure(after.drives, wanted).usable,
  }
}

pub fn Change.no_room(self) -> Int { @transfers.count(transfer => transfer.to is none) }

// Whether what it did is still so in a later plan, as it is after a new name or a flipped switch.
pub fn Change.still_stands_in(self, later: Plan) -> Bool {
  if @kind is :move(move) and later.equipment.get(move.part)?.parent != move.parent { return false }
  (@outcome.policy, @outcome.pinned) == (later.policy, later.pinned)
    and drives_of(@outcome.equipment) == drives_of(later.equipment)
}
