import ./capacity { Copies }
import ./small { Case, Pick, machine_id, rack_id }

fn layout_of(current: Plan) -> Layout {
  placing.place(drives_of(current.equipment), current.policy, current.pinned)
}

test "a move counts the copies that would share a zone" (case: Case, machine: Pick, rack: Pick) {
  start = Plan { equipment: case.equipment(), policy: case.wanted() }
  placed = layout_of(start)
  (moved, target) = (machine_id(machine), rack_id(rack))
  move = consider(start, placed, moved, target) else panic("any rack takes a machine")

  // Below the rack's level, a zone travels with the machine.
  zone = match case.level {
    :site => start.equipment.path_to(target)[0].id
    :rack => target
    :machine | :drive => 0
  }

  var carried = 0, clashes = 0
  for held in placed.homes {
    holders = held.map(at => placed.drives[at])
    on_board = holders.count(drive => drive.machine == moved)
    carried += on_board
    if holders.any(drive => drive.machine != moved and drive.is_under(zone)) { clashes += on_board }
  }

  expect (move.carried, move.clashes) == (carried, clashes)
  expect move.displaced() >= 0
}

test "what was counted is what happens, move after move" (case: Case, steps: [(Pick, Pick)]) {
  var current = Plan { equipment: case.equipment(), policy: case.wanted() }
  for (machine, rack) in steps {
    placed = layout_of(current)
    move = consider(current, placed, machine_id(machine), rack_id(rack)) else panic("refused")
    current = move.outcome
    expect placed.transfers_to(layout_of(current)) == move.transfers
    if move.clashes == 0 and placed.unplaced().is_empty() { expect move.transfers.is_empty() }
  }
}

test "a machine can't go in another machine" (case: Case) {
  start = Plan { equipment: case.equipment(), policy: case.wanted() }
  expect consider(start, layout_of(start), machine_id(0), machine_id(1)) is none
}

// Machine n is alone in rack n, with two drives that hold `rooms[n]` items between them.
fn racks_of(rooms: [Int], copies: Copies, item_count: Int) -> Plan {
  sizes = List.filled_by(rooms.size, n => (Pick(n), small.Few(2 * (rooms[n] / 2))))
    + List.filled_by(rooms.size, n => (Pick(n), small.Few(2 * rooms[n].ceil_div(2))))
  case = Case { sizes, copies, level: :rack, item_count }
  Plan { equipment: case.equipment(), policy: case.wanted() }
}

test "after a move that leaves too little room, the first items have all their copies" {
  start = racks_of([13, 10, 6, 4], 3, 10)
  move = consider(start, layout_of(start), machine_id(1), rack_id(0)) else panic("refused")
  expect layout_of(move.outcome).homes.map(held => held.size) == [3, 3, 3, 3, 2, 2, 1, 1, 1, 1]
  expect (move.clashes, move.no_room()) == (10, 10)
}

test "no item gives up its last copy to make an earlier one whole" {
  var start = racks_of([2, 2], 2, 3)
  expect start.equipment.move(machine_id(1), rack_id(0))
  move = consider(start, layout_of(start), machine_id(1), rack_id(1)) else panic("refused")
  expect layout_of(move.outcome).homes.map(held => held.size) == [2, 1, 1]
}
