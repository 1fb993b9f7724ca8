import json
import ./cluster { Level, Part }
import ./moves
import ./reference
import ./small { Case, Few, Pick, layout_of, machine_id, rack_id }

// The model finds the part's drives in the outline, and not as the rules do.
fn parts_resized(current: Plan, branch: PartId, gb: Gigabytes) -> List<Part> {
  current.equipment.parts.map(part => {
    is_inside = current.equipment.path_to(part.id).any(it => it.id == branch)
    if part.level == :drive and is_inside { Part { ..part, gb } } else { part }
  })
}

// Checks each figure of the change against the model, and returns the plan after it.
fn resized_as_modeled(current: Plan, part: PartId, gb: Gigabytes) -> Plan {
  (placed, parts) = (layout_of(current), parts_resized(current, part, gb))
  considered = consider(current, placed, part, gb)
  expect (considered is none) == (parts == current.equipment.parts)
  change = considered else return current
  :resize(resize) = change.kind else panic("the change isn't one of size")

  (next, earlier) = (change.outcome, placed.home_ids())
  (all, wanted) = (drives_of(next.equipment), current.policy)
  expect next.equipment.parts == parts and next.policy == wanted
  expect (Int(change.usable_before), Int(change.usable_after))
    == (reference.usable(placed.drives, wanted), reference.usable(all, wanted))

  best = reference.best_refit(all, wanted, earlier)
  expect reference.refit_of(earlier, next.pinned) == best
  expect change.transfers.size == best.left_their_drives
  expect resize.gained == best.placed - best.keeping.sum()
  expect change.no_room() == placed.placed_count() - best.keeping.sum()
  expect resize.emptied == earlier.count(held => not held.is_empty()) - best.keeping[0]

  reloaded = layout_of(json.decode<Plan>(json.encode(next)))
  expect reloaded.home_ids() == next.pinned and placed.transfers_to(reloaded) == change.transfers
  next
}

type Step = size(level: Level, part: u8, gb: Few) | carry(machine: Pick, rack: Pick)
type Steps = List<Step> where it.size <= 5

fn expect_as_modeled(case: Case, steps: [Step]) {
  var current = case.plan()
  for step in steps {
    match step {
      :size(level, part, gb) => {
        parts = current.equipment.at_level(level)
        if parts.is_empty() { continue }
        current = resized_as_modeled(current, parts[part % parts.size].id, gb)
      }
      :carry(machine, rack) => {
        move = moves.consider(current, layout_of(current), machine_id(machine), rack_id(rack))
        current = move?.outcome else panic("any rack takes a machine")
      }
    }
  }
}

test "a change of size costs what the model says, among moves too" (case: Case, steps: Steps) {
  expect_as_modeled(case, steps)
}

test "a change of size in a crowded cluster costs what the model says" (seed: u32, steps: Steps) {
  expect_as_modeled(small.crowded_either_way(seed), steps)
}
