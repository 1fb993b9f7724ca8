// Makes the changes that take the data along: moves, and changes of size.
import widgets/toasts
import ./changes { Change }
import ./cluster { Gigabytes, Part, PartId }
import ./history
import ./model
import ./moves
import ./resizes
import ./saving

pub fn preview(part: PartId, parent: PartId) -> Change? {
  moves.consider(saving.current, model.placed, part, parent)
}

pub fn move_part(part: Part, parent: PartId?, before: PartId? = none) {
  change = moves.consider(saving.current, model.placed, part.id, parent, before: before) else {
    home = if part.level.above is some(above) { "in a {above.name}" } else { "at the top level" }
    toasts.show("A {part.level.name} has to go {home}.", kind: :warning)
    return
  }

  if parent == part.parent {
    model.set_equipment(change.outcome.equipment)
  } else {
    history.apply(change)
  }
}

pub fn resize_drives(part: PartId, gb: Gigabytes) {
  change = resizes.consider(saving.current, model.placed, part, gb) else return
  history.apply(change)
}
