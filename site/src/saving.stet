// Keeps the plan in the browser, with a history of its changes.
import browser
import storage
import extra/undo
import ./examples { Example }
import ./plan { Plan }

const plan_key = "plan"

// Each step is a whole plan, which can be large.
const max_undo_steps = 200

var history = undo.History<Plan>.new(max_steps: max_undo_steps)

// Undoing past another tab's change would erase it.
live slot = storage.slot(plan_key, Example.lopsided.plan(), on.outside_change: @history.clear())

pub live current = @slot.value
pub live is_unreadable = @slot.is_unreadable
pub live can_undo = @history.can_undo()
pub live can_redo = @history.can_redo()

pub fn revise(next: Plan) {
  if next == @current { return }
  @history.record(@current)
  @slot.set(next)
}

pub fn undo_change() {
  var restored = copy @current
  if @history.undo(edit restored) { @slot.set(restored) }
}

pub fn redo_change() {
  var restored = copy @current
  if @history.redo(edit restored) { @slot.set(restored) }
}

// The slot leaves text that it can't read where it is, until the next change is saved.
pub fn download_unreadable() {
  text = Storage.get(:local, plan_key) else return
  Files.download(File([text], "copies-across-racks-unreadable.json"))
}
