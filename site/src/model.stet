// The page's state, and all that follows from it.
import ./drives { drives_of }
import ./examples { Example }
import ./placing
import ./policy { Policy }
import ./space { measure }

pub var current = Example.lopsided.plan()

pub live equipment = @current.equipment
pub live wanted = @current.policy
pub live all_drives = drives_of(@equipment)
pub live room = measure(@all_drives, @wanted.level, @wanted.copies)
live pinned = @current.pinned
pub live placed = placing.place(@all_drives, @wanted, @pinned)

pub fn set_policy(next: Policy) { @current = @current.with_policy(next) }
