// Quick ways to grow a cluster. Each returns the new part, or none if the cluster filled up
// partway.
import ./cluster { Cluster, Gigabytes, Level, Part, PartId }

const usual_drive_gb = 8000
const usual_drive_count = 4

// A new machine comes with drives, and a new drive is as large as the one before it.
pub fn add_inside(edit equipment: Cluster, parent: Part?) -> PartId? {
  level = if parent is some(branch) { try branch.level.below } else { Level.site }
  home = parent?.id
  gb: Gigabytes = if level == :drive {
    equipment.children(home).last()?.gb else usual_drive_gb
  } else {
    0
  }

  name = equipment.unused_name(home, level)
  id = try equipment.add(home, level, name, gb: gb)

  if level == :machine {
    machine = equipment.get(id)
    for _ in 0..usual_drive_count { _ = try add_inside(edit equipment, machine) }
  }

  id
}

// Adds a part that has the same shape and sizes as `original`, under new names.
pub fn duplicate(edit equipment: Cluster, original: Part, parent: PartId?) -> PartId? {
  name = equipment.unused_name(parent, original.level)
  id = try equipment.add(parent, original.level, name, gb: original.gb)
  for child in equipment.children(original.id) { _ = try duplicate(edit equipment, child, id) }
  id
}
