// The selected part, and the changes that can be made to the equipment.
import unicode
import widgets/toasts
import ./building
import ./cluster { Cluster, Part, PartId, max_parts }
import ./model

var selected_id: PartId? = none
pub live selected: Part? = model.equipment.parts.first_where(part => part.id == @selected_id)

pub fn select(id: PartId?) { @selected_id = id }

// A blank name is turned down.
pub fn rename(id: PartId, typed: Str) {
  name = unicode.trim(typed)
  if not name.is_empty() { model.change_equipment(it => it.rename(id, name)) }
}

// Drives are added several at a time, so their machine stays selected.
pub fn add_inside(parent: Part?) {
  added = grow(it => building.add_inside(edit it, parent)) else return
  if parent?.level != :machine { select(added) }
}

pub fn duplicate(part: Part) {
  if grow(it => building.duplicate(edit it, part, part.parent)) is some(added) { select(added) }
}

pub fn remove(part: Part) {
  model.change_equipment(it => it.remove(part.id))
  select(none)
}

// Makes the whole addition, or none of it.
fn grow(addition: fn(edit Cluster) -> PartId?) -> PartId? {
  var grown = model.equipment
  added = addition(edit grown) else {
    toasts.show("An outline can have at most {max_parts.with_commas()} parts.", kind: :warning)
    return none
  }

  model.set_equipment(grown)
  added
}
