// The page's state, and all that follows from it.
import ./cluster { Cluster, PartId }
import ./drives { drives_of }
import ./examples { Example }
import ./outage
import ./placing
import ./plan { Plan }
import ./policy { Policy }
import ./space { measure }

pub var current = Example.lopsided.plan()

pub live equipment = @current.equipment
pub live wanted = @current.policy
pub live all_drives = drives_of(@equipment)
pub live room = measure(@all_drives, @wanted.level, @wanted.copies)
live pinned = @current.pinned
pub live placed = placing.place(@all_drives, @wanted, @pinned)
pub live unplaced = @placed.unplaced()
pub live failed = outage.failed_branches(@equipment)
pub live damage = outage.assess(@placed, @failed)

var picked_item: Size? = none

pub live traced: Size? = if @picked_item is some(item) and item < @wanted.item_count {
  item
} else {
  none
}

pub live traced_drives: List<PartId> = if @traced is some(item) {
  @placed.home_ids()[item]
} else {
  []
}

pub fn trace_item(item: Size?) { @picked_item = item }

pub fn revise(take next: Plan) { @current = next }

pub fn set_policy(next: Policy) { revise(@current.with_policy(next)) }

pub fn set_equipment(take next: Cluster) { revise(@current.with_equipment(next)) }

pub fn change_equipment(change: fn(edit Cluster)) {
  var changed = @equipment
  change(edit changed)
  set_equipment(changed)
}

pub fn set_off(ids: [PartId], is_off: Bool) {
  change_equipment(it => {
    for id in ids { it.set_off(id, is_off) }
  })
}
