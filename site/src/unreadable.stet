// A saved plan that can't be read. The next change replaces it, so its text is kept for download.
import browser
import storage
import ./saving

pub var text: Text? = none

// The plan's slot doesn't report another tab's text unless it can read it.
live other_tabs = storage.watch(saving.plan_key, on.outside_change: keep_if_unreadable())

task check_saved_plan { keep_if_unreadable() }

fn keep_if_unreadable() {
  if saving.unreadable_text() is some(found) { @text = found }
}

pub fn dismiss() { @text = none }

pub fn download() {
  kept = @text else return
  Files.download(File([kept], "copies-across-racks-unreadable.json"))
}
