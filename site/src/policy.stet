// What the engineer asks for: how the copies are kept, and how much sample data to try.
import json { Json }
import ./capacity { Copies }
import ./cluster { Level, PartId, max_drive_gb }
import ./drives { Drive }

// The page draws every item, and places them all again at each change.
pub const max_items = 2000

pub type ItemCount = Int where 0 <= it <= max_items
pub type ItemSize = Int where 1 <= it <= max_drive_gb

pub const max_cap = 4

pub type CapCopies = Int where 1 <= it <= max_cap

// No branch of this level may hold more copies of one item. Those branches are called groups.
pub data Cap { level: Level, copies: CapCopies } where level != :drive

pub Cap is Json

pub data Policy {
  copies: Copies = 3,
  level: Level = :rack,
  cap: Cap? = none,
  item_count: ItemCount = 100,
  item_gb: ItemSize = 1000,
}

pub Policy is Json

// The cap, unless it's idle: keeping the copies apart already obeys one that isn't above the zones,
// or that allows them all.
pub fn Policy.active_cap(self) -> Cap? {
  cap = try @cap
  if Int(cap.level) < Int(@level) and cap.copies < @copies { cap } else { none }
}

pub fn Policy.without_cap(self) -> Policy { Policy { ..self, cap: none } }

// With no active cap, all the drives are in one group, which has no id and no limit.
pub fn Policy.group_of(self, drive: Drive) -> PartId? { drive.zone(try @active_cap()?.level) }

pub fn Policy.group_limit(self) -> Copies? { Copies(try @active_cap()?.copies) }

// No zone is split between groups. That's so for any cluster's drives, and always with no cap.
pub spec fn Policy.has_whole_zones(self, all: [Drive]) -> Bool {
  every one in all {
    every other in all {
      if one.zone(@level) == other.zone(@level) { @group_of(one) == @group_of(other) }
    }
  }
}

pub proof fn nested_zones_are_whole(all: [Drive], wanted: Policy) {
  require drives.are_nested(all)
  claim wanted.has_whole_zones(all)
}
