// Moves parts, and remembers what the latest move cost.
import widgets/toasts
import ./cluster { Part, PartId }
import ./drives { drives_of }
import ./model
import ./moves { Move }
import ./saving

var latest: Move? = none

// A report is shown only while it describes what's on the floor.
pub live report: Move? = if @latest is some(move) and is_current(move) { move } else { none }

fn is_current(move: Move) -> Bool {
  (move.outcome.policy, move.outcome.pinned) == (model.wanted, saving.current.pinned)
    and drives_of(move.outcome.equipment) == model.all_drives
    and model.equipment.get(move.part)?.parent == move.parent
}

pub fn preview(part: PartId, parent: PartId) -> Move? {
  moves.consider(saving.current, model.placed, part, parent)
}

pub fn move_part(part: Part, parent: PartId?, before: PartId? = none) {
  move = moves.consider(saving.current, model.placed, part.id, parent, before: before) else {
    home = if part.level.above is some(above) { "in a {above.name}" } else { "at the top level" }
    toasts.show("A {part.level.name} has to go {home}.", kind: :warning)
    return
  }

  if parent == part.parent {
    model.set_equipment(move.outcome.equipment)
  } else {
    saving.revise(move.outcome)
    @latest = move
  }
}
