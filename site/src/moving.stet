// Makes the changes that take the data along, and remembers what the latest one cost.
import widgets/toasts
import ./cluster { Gigabytes, Part, PartId }
import ./drives { drives_of }
import ./layout { Transfer }
import ./model
import ./moves { Move }
import ./plan { Plan }
import ./resizes { Resize }
import ./saving

pub type Change = move(Move) | resize(Resize)

pub fn Change.transfers(self) -> [Transfer] {
  match self {
    :move(move) => move.transfers
    :resize(resize) => resize.transfers
  }
}

var latest: Change? = none

// A report is shown only while it describes what's on the floor.
pub live report: Change? = if @latest is some(change) and is_current(change) {
  change
} else {
  none
}

fn is_current(change: Change) -> Bool {
  match change {
    :move(move) => is_shown(move.outcome) and model.equipment.get(move.part)?.parent == move.parent
    :resize(resize) => is_shown(resize.outcome)
  }
}

fn is_shown(outcome: Plan) -> Bool {
  (outcome.policy, outcome.pinned) == (model.wanted, saving.current.pinned)
    and drives_of(outcome.equipment) == model.all_drives
}

pub fn preview(part: PartId, parent: PartId) -> Move? {
  moves.consider(saving.current, model.placed, part, parent)
}

pub fn move_part(part: Part, parent: PartId?, before: PartId? = none) {
  move = moves.consider(saving.current, model.placed, part.id, parent, before: before) else {
    home = if part.level.above is some(above) { "in a {above.name}" } else { "at the top level" }
    toasts.show("A {part.level.name} has to go {home}.", kind: :warning)
    return
  }

  if parent == part.parent {
    model.set_equipment(move.outcome.equipment)
  } else {
    saving.revise(move.outcome)
    @latest = Change.move(move)
  }
}

pub fn resize_drives(part: PartId, gb: Gigabytes) {
  resize = resizes.consider(saving.current, model.placed, part, gb) else return
  saving.revise(resize.outcome)
  @latest = Change.resize(resize)
}
