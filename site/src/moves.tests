import ./small { Case, Pick, machine_id, rack_id }

fn layout_of(current: Plan) -> Layout {
  placing.place(drives_of(current.equipment), current.policy, current.pinned)
}

test "a move counts the copies that would share a zone" (case: Case, machine: Pick, rack: Pick) {
  start = Plan { equipment: case.equipment(), policy: case.wanted() }
  placed = layout_of(start)
  (moved, target) = (machine_id(machine), rack_id(rack))
  move = consider(start, placed, moved, target) else panic("any rack takes a machine")

  // Below the rack's level, a zone travels with the machine.
  zone = match case.level {
    :site => start.equipment.path_to(target)[0].id
    :rack => target
    :machine | :drive => 0
  }

  var carried = 0, clashes = 0
  for held in placed.homes {
    holders = held.map(at => placed.drives[at])
    on_board = holders.count(drive => drive.machine == moved)
    carried += on_board
    if holders.any(drive => drive.machine != moved and drive.is_under(zone)) { clashes += on_board }
  }

  expect (move.carried, move.clashes) == (carried, clashes)
  expect move.displaced() >= 0
}

test "what was counted is what happens, move after move" (case: Case, steps: [(Pick, Pick)]) {
  var current = Plan { equipment: case.equipment(), policy: case.wanted() }
  for (machine, rack) in steps {
    placed = layout_of(current)
    move = consider(current, placed, machine_id(machine), rack_id(rack)) else panic("refused")
    current = move.outcome
    expect placed.transfers_to(layout_of(current)) == move.transfers
    if move.clashes == 0 and placed.unplaced().is_empty() { expect move.transfers.is_empty() }
  }
}

test "a machine can't go in another machine" (case: Case) {
  start = Plan { equipment: case.equipment(), policy: case.wanted() }
  expect consider(start, layout_of(start), machine_id(0), machine_id(1)) is none
}
