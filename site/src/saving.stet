// Keeps the plan in the browser, with a history of its changes.
import browser
import storage
import extra/undo
import ./changes { Change }
import ./examples { Example }
import ./plan { Plan }

const plan_key = "plan"

// Each step is a whole plan, which can be large.
const max_undo_steps = 200

// Different changes can lead to equal plans, so each step keeps its own report.
data Step { plan: Plan, report: Frozen<Change>? }

var history = undo.History<Step>.new(max_steps: max_undo_steps)

// The move or the change of size that led to the current plan. It isn't saved.
pub var report: Frozen<Change>? = none

live slot = storage.slot(plan_key, Example.lopsided.plan(), on.outside_change: follow_other_tab())

// The next change replaces a saved plan that can't be read, so its text is kept here.
pub var unreadable: Text? = none

pub live current = @slot.value
pub live can_undo = @history.can_undo()
pub live can_redo = @history.can_redo()

// The slot doesn't report another tab's text unless it can read it.
live other_tabs = storage.watch(plan_key, on.outside_change: keep_if_unreadable())

task check_saved_plan { keep_if_unreadable() }

fn keep_if_unreadable() {
  @slot.read_again()
  if @slot.is_unreadable { @unreadable = Storage.get(:local, plan_key) }
}

// Undoing past another tab's change would erase it.
fn follow_other_tab() {
  @history.clear()
  @report = report_for(@current)
}

fn report_for(next: Plan) -> Frozen<Change>? {
  change = try @report
  if change.still_stands_in(next) { change } else { none }
}

pub fn revise(next: Plan) { advance(Step { plan: next, report: report_for(next) }) }

pub fn apply(change: Change) {
  advance(Step { plan: change.outcome, report: Frozen.of(change) })
}

pub fn open(opened: Plan) { advance(Step { plan: opened, report: none }) }

fn advance(next: Step) {
  if next.plan == @current { return }
  @history.record(current_step())
  show(next)
}

pub fn undo_change() {
  var restored = current_step()
  if @history.undo(edit restored) { show(restored) }
}

pub fn redo_change() {
  var restored = current_step()
  if @history.redo(edit restored) { show(restored) }
}

fn current_step() -> Step { Step { plan: @current, report: @report } }

fn show(step: Step) {
  @slot.set(step.plan)
  @report = step.report
}

pub fn dismiss_unreadable() { @unreadable = none }

pub fn download_unreadable() {
  text = @unreadable else return
  Files.download(File([text], "copies-across-racks-unreadable.json"))
}
