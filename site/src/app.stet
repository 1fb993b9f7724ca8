import icons { Icon }
import widgets/tooltips
import ./model
import ./views/controls { Controls }
import ./views/floor { Floor }
import ./views/lists { LostList, UnplacedList }
import ./views/sample { Sample }
import ./views/summary { Summary }
import ./views/verdict { Verdict }

view Page() {
  <div class="page">
    <header>
      <h1><Icon name={icons.server}/>"Copies Across Racks"</h1>
      <p class="tagline">"How much can you really store once copies must be kept apart?"</p>
    </header>
    <main>
      <div class="middle">
        <Controls/>
        <Summary/>
        <Floor/>
        if model.damage.count(:lost) > 0 { <LostList/> }
        if not model.unplaced.is_empty() { <UnplacedList/> }
      </div>
      <div class="right">
        <Verdict/>
        <Sample/>
      </div>
    </main>
    <tooltips.Tooltips/>
  </div>
}
