// What it costs to carry a drive, a machine or a rack to another place, with its data on it.
import ./changes { Change }
import ./cluster { Cluster, Part, PartId }
import ./drives { Drive, are_the_drives, drives_of }
import ./keeping { unclashing }
import ./layout { Layout }
import ./placing
import ./plan { Plan }
import ./policy { Policy }

part proofs/moves

// Of the copies that are `carried`, the `clashes` arrive in a zone that has their item already, or
// else are `over_cap` in their new group. The part was in `origin`, just ahead of `follower`.
pub data Move {
  part: PartId,
  parent: PartId?,
  origin: PartId?,
  follower: PartId?,
  carried: Int,
  clashes: Int,
  over_cap: Int,
}

// `placed` is the plan's layout. Returns none if the part can't go in that parent.
pub fn consider(
  current: Plan,
  placed: Layout,
  part: PartId,
  parent: PartId?,
  before: PartId? = none,
) -> Change? {
  claim (result is not none) == cluster.can_go(current.equipment, part, parent)
  claim if result is some(change) {
    change.kind is :move(move)
      and (move.part, move.parent, change.outcome.policy) == (part, parent, current.policy)
      and cluster.is_moved(current.equipment, change.outcome.equipment, part, parent)
      and move.carried == layout.count_under(part, placed.drives, placed.homes)
      and layout.are_the_transfers(change.transfers, placed.home_ids(), change.outcome.pinned)
  }

  spec is_the_plans_layout =
    are_the_drives(placed.drives, current.equipment) and placed.policy == current.policy

  // Each item can keep one copy in each zone that its drives end up in, up to the cap in each
  // group, and the others clash.
  claim if is_the_plans_layout and result is some(change) and change.kind is :move(move) {
    move.clashes
      == clash_count(drives_of(change.outcome.equipment), current.policy, placed.home_ids())
  }

  // A copy that would clash with no cap isn't said to be over it.
  claim if is_the_plans_layout and result is some(change) and change.kind is :move(move) {
    move.clashes - move.over_cap == clash_count(
      drives_of(change.outcome.equipment),
      current.policy.without_cap(),
      placed.home_ids(),
    )
  }

  // Only a clash costs a copy.
  claim if is_the_plans_layout and result is some(change) {
    every item, held in placed.home_ids() {
      change.outcome.pinned[item].size
        >= unclashing(drives_of(change.outcome.equipment), current.policy, held)
    }
  }

  // No move destroys an item.
  claim if is_the_plans_layout and result is some(change) {
    every item, held in placed.homes {
      held.is_empty() or not change.outcome.pinned[item].is_empty()
    }
  }

  var equipment = current.equipment
  if not equipment.move(part, parent, before: before) { return none }

  all = drives_of(equipment)
  proof policy.nested_zones_are_whole(all, current.policy)
  earlier = carried_last(placed, part)
  clashes = count_clashes(placed, all, current.policy, earlier)
  uncapped = current.policy.without_cap()
  sharing = if uncapped == current.policy {
    clashes
  } else {
    count_clashes(placed, all, uncapped, earlier)
  }

  settled = placing.place(all, current.policy, earlier)
  prove if is_the_plans_layout {
    have_same_sizes(placed.drives, all)
      and keeping.could_hold(all, current.policy, earlier)
      and are_all_known(all, earlier)
  } by {
    keeping.still_fits(placed, all, earlier)
    no_drive_goes_missing(placed, all, earlier)
  }

  prove every item, held in placed.homes {
    if is_the_plans_layout and not held.is_empty() {
      unclashing(all, current.policy, earlier[item]) > 0
    }
  } by {
    one_copy_always_fits(all, current.policy, earlier[item])
  }

  prove every item, held in placed.home_ids() {
    unclashing(all, current.policy, earlier[item]) == unclashing(all, current.policy, held)
  } by {
    clashes_ignore_order(all, current.policy, held, earlier[item], all.size)
  }

  origin = current.equipment.get(part)?.parent
  move = Move {
    part,
    parent,
    origin,
    follower: follower_of(current.equipment.children(origin), part),
    carried: placed.copies_under(part),
    clashes,
    over_cap: clashes - sharing,
  }

  Change(:move(move), placed, settled, equipment, current.policy)
}

// `earlier` has the copies of `placed`, whose drives are now as in `all`.
fn count_clashes(placed: Layout, all: [Drive], wanted: Policy, earlier: [List<PartId>]) -> Int {
  claim if is_countable(placed, all, wanted, earlier) {
    result == clash_count(all, wanted, placed.home_ids())
  }

  kept = keeping.keep(all, wanted, earlier)
  spec ids = placed.home_ids()
  prove if is_countable(placed, all, wanted, earlier) {
    placed.placed_count() - kept.placed_count() == clash_count(all, wanted, ids)
  } by {
    clashes_are_not_kept(placed, kept, earlier, ids, earlier.size)
  }

  placed.placed_count() - kept.placed_count()
}

fn follower_of(siblings: [Part], part: PartId) -> PartId? {
  at = try siblings.find_where(sibling => sibling.id == part)
  siblings.get(at + 1)?.id
}

// Each item's drives, in an order that lets the copy that was there first stay, of two that clash.
fn carried_last(placed: Layout, part: PartId) -> List<List<PartId>> {
  claim result.size == placed.homes.size
  claim every item, held in placed.homes {
    is_permutation(result[item], layout.ids_of(placed.drives, held))
  }

  placed.homes.map(held => {
    held.sorted_by(at => placed.drives[at].is_under(part)).map(at => placed.drives[at].id)
  })
}

spec fn clash_count(all: [Drive], wanted: Policy, homes: [List<PartId>]) -> Int {
  homes.sum(held => held.size - unclashing(all, wanted, held))
}

// The equipment with the part back where it was, unless that place has been removed.
pub fn Move.undone_in(self, take equipment: Cluster) -> Cluster {
  _ = equipment.move(@part, @origin, before: @follower)
  equipment
}

pub fn Move.sharing_a_zone(self) -> Int { @clashes - @over_cap }

// How many of the copies that leave their drives in the move's `change` only step aside for others.
pub fn Move.displaced_in(self, change: Change) -> Int { change.transfers.size - @clashes }
