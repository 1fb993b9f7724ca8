// The drives as the rules see them: each has a size, and the branches that it's under.
import ./cluster { Cluster, Gigabytes, Level, Part, PartId }

pub data Drive { key id: PartId, machine: PartId, rack: PartId, site: PartId, gb: Gigabytes }

// The failure zone that the drive is in, when copies are kept apart at this level.
pub fn Drive.zone(self, level: Level) -> PartId {
  match level {
    :site => @site
    :rack => @rack
    :machine => @machine
    :drive => @id
  }
}

// A drive counts as being under itself.
pub fn Drive.is_under(self, branch: PartId) -> Bool {
  claim result == any level: Level { @zone(level) == branch }

  branch == @id or branch == @machine or branch == @rack or branch == @site
}

// The drives come in the order of their ids, so that reordering the outline moves no data.
pub fn drives_of(equipment: Cluster) -> List<Drive> {
  claim every drive in result { is_as_nested(drive, equipment.parts) }
  claim every part in equipment.parts {
    part.level != :drive or result.any(drive => drive.id == part.id)
  }

  // The other claims trust `Drive.zone`, so this one says that a zone is of the level asked for.
  claim every drive in result {
    every level: Level {
      any part in equipment.parts { part.id == drive.zone(level) and part.level == level }
    }
  }

  claim result.size == equipment.parts.count(part => part.level == :drive)
  claim are_the_drives(result, equipment)
  claim are_nested(result)

  parts = equipment.parts.filter(part => part.level == :drive)
  parts.map(part => locate(equipment, part)).sorted_by(drive => drive.id)
}

fn locate(equipment: Cluster, drive: Part) -> Drive {
  claim if equipment.parts.has(drive) { is_as_nested(result, equipment.parts) }

  machine = parent_of(equipment, drive)
  rack = parent_of(equipment, machine)
  site = parent_of(equipment, rack)
  Drive { id: drive.id, machine: machine.id, rack: rack.id, site: site.id, gb: drive.gb }
}

fn parent_of(equipment: Cluster, part: Part) -> Part {
  id = part.parent else panic("only a site has no parent")
  equipment.get(id) else panic("a part's parent is missing")
}

// Two drives in one branch are together in all the branches above it.
pub spec fn are_nested(all: [Drive]) -> Bool {
  every one in all {
    every other in all {
      (one.id != other.id or one.machine == other.machine)
        and (one.machine != other.machine or one.rack == other.rack)
        and (one.rack != other.rack or one.site == other.site)
    }
  }
}

spec fn is_as_nested(drive: Drive, parts: [Part]) -> Bool {
  parts.any(part => part.id == drive.id and part.parent == drive.machine and part.gb == drive.gb)
    and parts.any(part => part.id == drive.machine and part.parent == drive.rack)
    and parts.any(part => part.id == drive.rack and part.parent == drive.site)
}

// Each of the equipment's drives is there once, with its size, and nothing else is.
pub spec fn are_the_drives(all: [Drive], equipment: Cluster) -> Bool {
  all.all_distinct(drive => drive.id)
    and (every drive in all {
      any part in equipment.parts { is_same_drive(drive, part) }
    })
    and every part in equipment.parts {
      part.level != :drive or any drive in all { is_same_drive(drive, part) }
    }
}

spec fn is_same_drive(drive: Drive, part: Part) -> Bool {
  part.level == :drive and part.id == drive.id and part.gb == drive.gb
}
