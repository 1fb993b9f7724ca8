import icons { Icon }
import widgets/toasts
import widgets/tooltips
import ./editing
import ./model
import ./moving
import ./views/controls { Controls }
import ./views/floor { Floor }
import ./views/inspector { Inspector }
import ./views/lists { LostList, MovedList, UnplacedList }
import ./views/move_report { MoveReport }
import ./views/outline { Outline }
import ./views/sample { Sample }
import ./views/summary { Summary }
import ./views/verdict { Verdict }

view Page() {
  <div class="page">
    <header>
      <h1><Icon name={icons.server}/>"Copies Across Racks"</h1>
      <p class="tagline">"How much can you really store once copies must be kept apart?"</p>
    </header>
    <main>
      <div class="left">
        <Outline/>
        if editing.selected is some(part) {
          <Inspector part={part}/>
        } else if not model.equipment.parts.is_empty() {
          <p class="panel hint">
            "Pick any part to rename it, add to it or set the size of its drives."
          </p>
        }
      </div>
      <div class="middle">
        <Controls/>
        <Summary/>
        <Floor/>
        if model.damage.count(:lost) > 0 { <LostList/> }
        if not model.unplaced.is_empty() { <UnplacedList/> }
        if moving.report is some(move) and not move.transfers.is_empty() {
          <MovedList transfers={move.transfers}/>
        }
      </div>
      <div class="right">
        <Verdict/>
        if moving.report is some(move) { <MoveReport move={move}/> }
        <Sample/>
      </div>
    </main>
    <toasts.ToastList/>
    <tooltips.Tooltips/>
  </div>
}
