// All that follows from the current plan, and the plain ways to change it.
import ./cluster { Cluster, PartId }
import ./drives { drives_of }
import ./history
import ./naming
import ./outage
import ./placing
import ./policy { Policy }
import ./saving
import ./space { measure }

pub live equipment = saving.current.equipment
pub live wanted = saving.current.policy
pub live all_drives = drives_of(@equipment)
pub live room = measure(@all_drives, @wanted)
live pinned = saving.current.pinned
pub live placed = placing.place(@all_drives, @wanted, @pinned)
pub live unplaced = @placed.unplaced()
pub live failed = outage.failed_branches(@equipment)
pub live damage = outage.assess(@placed, @failed)

// A list can name thousands of drives, so each name is worked out once.
live names = naming.distinct_names(@equipment, :machine)

pub fn name_of(id: PartId) -> Text { @names.get(id) else panic("the part has gone") }

var picked_item: Size? = none

pub live traced: Size? = if @picked_item is some(item) and item < @wanted.item_count {
  item
} else {
  none
}

pub live traced_drives: List<PartId> = if @traced is some(item) {
  @placed.home_ids()[item]
} else {
  []
}

pub fn trace_item(item: Size?) { @picked_item = item }

pub fn set_policy(next: Policy) { history.revise(saving.current.with_policy(next)) }

pub fn set_equipment(take next: Cluster) { history.revise(saving.current.with_equipment(next)) }

pub fn change_equipment(change: fn(edit Cluster)) {
  var changed = @equipment
  change(edit changed)
  set_equipment(changed)
}

pub fn set_off(ids: [PartId], is_off: Bool) {
  change_equipment(it => {
    for id in ids { it.set_off(id, is_off) }
  })
}
