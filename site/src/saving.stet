// Keeps the plan in the browser's storage. Changes to it go through history.stet.
import storage
import ./examples { Example }
import ./history
import ./plan { Plan }

pub const plan_key = "plan"

live slot =
  storage.slot(plan_key, Example.lopsided.plan(), on.outside_change: history.follow_other_tab())

pub live current = @slot.value

pub fn save(next: Plan) { @slot.set(next) }

// What's stored just now, if it can't be read as a plan.
pub fn unreadable_text() -> Text? {
  @slot.read_again()
  if @slot.is_unreadable { Storage.get(:local, plan_key) } else { none }
}
