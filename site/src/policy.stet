// What the engineer asks for: how the copies are kept, and how much sample data to try.
import json { Json }
import ./capacity { Copies }
import ./cluster { Level, max_drive_gb }

// The page draws every item, and places them all again at each change.
pub const max_items = 2000

pub type ItemCount = Int where 0 <= it <= max_items, "Enter a whole number from 0 to 2,000."
pub type ItemSize = Int where 1 <= it <= max_drive_gb

pub data Policy {
  copies: Copies = 3,
  level: Level = :rack,
  item_count: ItemCount = 100,
  item_gb: ItemSize = 1000,
}

pub Policy is Json
