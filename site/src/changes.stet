// A change that takes the data along, with what it cost.
import ./drives { drives_of }
import ./layout { Transfer }
import ./moves { Move }
import ./plan { Plan }
import ./resizes { Resize }

pub type Change = move(Move) | resize(Resize)

pub fn Change.transfers(self) -> [Transfer] {
  match self {
    :move(move) => move.transfers
    :resize(resize) => resize.transfers
  }
}

pub fn Change.outcome(self) -> read Plan {
  match self {
    :move(move) => move.outcome
    :resize(resize) => resize.outcome
  }
}

// Whether what it did is still so in a later plan, as it is after a new name or a flipped switch.
pub fn Change.still_stands_in(self, later: Plan) -> Bool {
  if self is :move(move) and later.equipment.get(move.part)?.parent != move.parent { return false }
  outcome = @outcome()
  (outcome.policy, outcome.pinned) == (later.policy, later.pinned)
    and drives_of(outcome.equipment) == drives_of(later.equipment)
}
