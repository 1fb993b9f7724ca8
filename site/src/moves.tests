import ./capacity { Copies }
import ./cluster { Cluster, Level }
import ./reference
import ./small { Case, Pick, layout_of, machine_id, rack_id }

fn move_in(change: Change) -> Move {
  :move(move) = change.kind else panic("the change isn't a move")
  move
}

test "a move counts the copies that would share a zone" (case: Case, machine: Pick, rack: Pick) {
  start = case.plan()
  placed = layout_of(start)
  (moved, target) = (machine_id(machine), rack_id(rack))
  change = consider(start, placed, moved, target) else panic("any rack takes a machine")
  move = move_in(change)

  // Below the rack's level, a zone travels with the machine.
  zone = match case.level {
    :site => start.equipment.path_to(target)[0].id
    :rack => target
    :machine | :drive => 0
  }

  var carried = 0, clashes = 0
  for held in placed.homes {
    holders = held.map(at => placed.drives[at])
    on_board = holders.count(drive => drive.machine == moved)
    carried += on_board
    if holders.any(drive => drive.machine != moved and drive.is_under(zone)) { clashes += on_board }
  }

  expect (move.carried, move.sharing_a_zone()) == (carried, clashes)
  expect move.displaced_in(change) >= 0
}

test "the copies that a move lists are those that then move, move after move" (
  case: Case,
  steps: [(Pick, Pick)],
) {
  var current = case.plan()
  for (machine, rack) in steps {
    placed = layout_of(current)
    change = consider(current, placed, machine_id(machine), rack_id(rack)) else panic("refused")
    current = change.outcome
    expect placed.transfers_to(layout_of(current)) == change.transfers
    if move_in(change).clashes == 0 and placed.unplaced().is_empty() {
      expect change.transfers.is_empty()
    }
  }
}

// Carries one of the parts of a level into one of the level above.
data Step { level: Level, part: u8, parent: u8 }
type Steps = List<Step> where it.size <= 4

// The model finds zones in the outline, and not as the rules do.
fn zone_in(current: Plan, drive: PartId) -> PartId {
  current.equipment.path_to(drive)[Int(current.policy.level)].id
}

fn is_inside(equipment: Cluster, drive: PartId, branch: PartId) -> Bool {
  equipment.path_to(drive).any(part => part.id == branch)
}

fn usable_in(current: Plan) -> Int {
  drives = current.equipment.at_level(:drive).map(it => {
    path = current.equipment.path_to(it.id)
    Drive { id: it.id, machine: path[2].id, rack: path[1].id, site: path[0].id, gb: it.gb }
  })

  reference.usable(drives, current.policy)
}

// Checks each figure of the move against the model, and returns the plan after it.
fn moved_as_modeled(current: Plan, part: PartId, parent: PartId?) -> Plan {
  placed = layout_of(current)
  change = consider(current, placed, part, parent) else panic("any part of the level above will do")
  move = move_in(change)
  (next, earlier) = (change.outcome, placed.home_ids())
  expect next.equipment.get(part)?.parent == parent
  expect (Int(change.usable_before), Int(change.usable_after))
    == (usable_in(current), usable_in(next))

  var carried = 0, clashing = List<(Size, PartId)>()
  for item, held in earlier {
    for drive in held.filter(it => is_inside(current.equipment, it, part)) {
      carried += 1
      if held.any(other => other != drive and zone_in(next, other) == zone_in(next, drive)) {
        clashing.push((item, drive))
        expect change.transfers.any(it => it.item == item and it.from == drive)
      }
    }
  }

  all = drives_of(next.equipment)
  excesses = earlier.map(held => held.size - reference.healthy_count(all, next.policy, held))
  expect (move.carried, move.clashes) == (carried, excesses.sum())
  expect move.over_cap == excesses.sum() - clashing.size

  best = reference.best_score(all, next.policy, earlier)
  expect reference.score_of(all, next.policy, earlier, next.pinned) == best
  expect best.healthy_lost == 0 and change.no_room() == best.no_room
  expect move.displaced_in(change) == best.left_their_drives - excesses.sum()
  for transfer in change.transfers.filter(it => it.to is none) {
    is_over_cap = excesses[transfer.item] > clashing.count(it => it.0 == transfer.item)
    expect is_over_cap or clashing.has((transfer.item, transfer.from))
  }

  expect layout_of(next).home_ids() == next.pinned
  next
}

fn expect_as_modeled(case: Case, steps: [Step]) {
  var current = case.plan()
  for step in steps {
    parts = current.equipment.at_level(step.level)
    if parts.is_empty() { continue }
    parent = step.level.above.map(above => {
      parents = current.equipment.at_level(above)
      parents[step.parent % parents.size].id
    })

    current = moved_as_modeled(current, parts[step.part % parts.size].id, parent)
  }
}

test "moving any part costs what the model says" (case: Case, steps: Steps) {
  expect_as_modeled(case, steps)
}

test "moving any part of a crowded cluster costs what the model says" (seed: u32, steps: Steps) {
  expect_as_modeled(small.crowded_either_way(seed), steps)
}

test "a machine can't go in another machine" (case: Case) {
  start = case.plan()
  expect consider(start, layout_of(start), machine_id(0), machine_id(1)) is none
}

// Machine n is alone in rack n, with two drives that hold `rooms[n]` items between them.
fn racks_of(rooms: [Int], copies: Copies, item_count: Int) -> Plan {
  sizes = List.filled_by(rooms.size, n => (Pick(n), small.Few(2 * (rooms[n] / 2))))
    + List.filled_by(rooms.size, n => (Pick(n), small.Few(2 * rooms[n].ceil_div(2))))
  case = Case { sizes, copies, level: :rack, item_count }
  case.plan()
}

test "after a move that leaves too little room, only the copies that clashed are gone" {
  start = racks_of([13, 10, 6, 4], 3, 10)
  change = consider(start, layout_of(start), machine_id(1), rack_id(0)) else panic("refused")
  expect layout_of(change.outcome).homes.map(held => held.size) == List.filled(10, Size(2))
  move = move_in(change)
  expect (move.clashes, change.no_room(), move.displaced_in(change)) == (10, 10, 0)
}

test "no item gives up its last copy to make an earlier one whole" {
  var start = racks_of([2, 2], 2, 3)
  expect start.equipment.move(machine_id(1), rack_id(0))
  change = consider(start, layout_of(start), machine_id(1), rack_id(1)) else panic("refused")
  expect layout_of(change.outcome).homes.map(held => held.size) == [2, 1, 1]
}
