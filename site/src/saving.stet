// Keeps the plan in the browser, with a history of its changes.
import browser
import storage
import extra/undo
import ./examples { Example }
import ./plan { Plan }

const plan_key = "plan"

// Each step is a whole plan, which can be large.
const max_undo_steps = 200

var history = undo.History<Plan>.new(max_steps: max_undo_steps)

// Undoing past another tab's change would erase it.
live slot = storage.slot(plan_key, Example.lopsided.plan(), on.outside_change: @history.clear())

// The next change replaces a saved plan that can't be read, so its text is kept here.
pub var unreadable: Text? = none

pub live current = @slot.value
pub live can_undo = @history.can_undo()
pub live can_redo = @history.can_redo()

// The slot doesn't report another tab's text unless it can read it.
live other_tabs = storage.watch(plan_key, on.outside_change: keep_if_unreadable())

task check_saved_plan { keep_if_unreadable() }

fn keep_if_unreadable() {
  @slot.read_again()
  if @slot.is_unreadable { @unreadable = Storage.get(:local, plan_key) }
}

pub fn revise(next: Plan) {
  if next == @current { return }
  @history.record(@current)
  @slot.set(next)
}

pub fn undo_change() {
  var restored = copy @current
  if @history.undo(edit restored) { @slot.set(restored) }
}

pub fn redo_change() {
  var restored = copy @current
  if @history.redo(edit restored) { @slot.set(restored) }
}

pub fn dismiss_unreadable() { @unreadable = none }

pub fn download_unreadable() {
  text = @unreadable else return
  Files.download(File([text], "copies-across-racks-unreadable.json"))
}
