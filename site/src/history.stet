// Each change to the plan is a step, which can be undone and redone. A step is the plan with its
// report, since different changes can lead to equal plans. Only the current plan is saved.
import extra/undo
import ./changes { Change }
import ./plan { Plan }
import ./saving

// Each step is a whole plan, which can be large.
const max_undo_steps = 200

data Step { plan: Plan, report: Frozen<Change>? }

var steps = undo.History<Step>.new(max_steps: max_undo_steps)

// The move or the change of size that led to the current plan.
pub var report: Frozen<Change>? = none

pub live can_undo = @steps.can_undo()
pub live can_redo = @steps.can_redo()

pub fn revise(next: Plan) { advance(Step { plan: next, report: report_for(next) }) }

pub fn apply(change: Change) {
  advance(Step { plan: change.outcome, report: Frozen.of(change) })
}

pub fn open(opened: Plan) { advance(Step { plan: opened, report: none }) }

pub fn undo_change() {
  var restored = current_step()
  if @steps.undo(edit restored) { show(restored) }
}

pub fn redo_change() {
  var restored = current_step()
  if @steps.redo(edit restored) { show(restored) }
}

// Undoing past another tab's change would erase it.
pub fn follow_other_tab() {
  @steps.clear()
  @report = report_for(saving.current)
}

fn report_for(next: Plan) -> Frozen<Change>? {
  change = try @report
  if change.still_stands_in(next) { change } else { none }
}

fn advance(next: Step) {
  if next.plan == saving.current { return }
  @steps.record(current_step())
  show(next)
}

fn current_step() -> Step { Step { plan: saving.current, report: @report } }

fn show(step: Step) {
  saving.save(step.plan)
  @report = step.report
}
