import icons { Icon }
import widgets/dialog
import widgets/toasts
import widgets/tooltips
import ./editing
import ./history
import ./model
import ./steadying
import ./undo_keys
import ./unreadable
import ./views/change_report { ChangeReport }
import ./views/controls { Controls }
import ./views/floor { Floor }
import ./views/inspector { Inspector }
import ./views/lists { LostList, MovedList, UnplacedList }
import ./views/outline { Outline }
import ./views/sample { Sample }
import ./views/summary { Summary }
import ./views/toolbar { Toolbar }
import ./views/verdict { Verdict }

view Page() {
  <div
    class="page"
    style.--scrolled="{steadying.slack.scrolled}px"
    style.--lift="{steadying.slack.lift}px"
    on.keydown={undo_keys.press(event)}
  >
    <header>
      <h1><Icon name={icons.server}/>"Copies Across Racks"</h1>
      <p class="tagline">"How much can you really store once copies must be kept apart?"</p>
      <Toolbar/>
    </header>
    if unreadable.text is not none {
      <p class="alert warning unreadable">
        <span>"Your saved plan couldn't be read, so this is an example."</span>
        <button class="small" on.click={unreadable.download()}>"Download the saved plan"</button>
        <button class="small ghost" on.click={unreadable.dismiss()}>"Dismiss"</button>
      </p>
    }
    <main class.overlaid={editing.selected is not none or not model.failed.is_empty()}>
      <div class="left">
        <Outline/>
        if editing.selected is some(part) {
          <Inspector part={part}/>
        } else if not model.equipment.parts.is_empty() {
          <p class="panel hint">
            "Pick any part to rename it, add to it or set the size of its drives."
          </p>
        }
      </div>
      <div class="middle">
        <Controls/>
        <Summary/>
        <Floor/>
        if model.damage.count(:lost) > 0 { <LostList/> }
        if not model.unplaced.is_empty() { <UnplacedList/> }
        if history.report is some(change) and not change.transfers.is_empty() {
          <MovedList transfers={change.transfers}/>
        }
      </div>
      <div class="right">
        <Verdict/>
        if history.report is some(change) { <ChangeReport change={change}/> }
        <Sample/>
      </div>
    </main>
    <dialog.ConfirmDialog/>
    <toasts.ToastList/>
    <tooltips.Tooltips/>
  </div>
}
