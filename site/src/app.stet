import icons { Icon }
import widgets/tooltips
import ./views/controls { Controls }
import ./views/floor { Floor }
import ./views/summary { Summary }
import ./views/verdict { Verdict }

view Page() {
  <div class="page">
    <header>
      <h1><Icon name={icons.server}/>"Copies Across Racks"</h1>
      <p class="tagline">"How much can you really store once copies must be kept apart?"</p>
    </header>
    <main>
      <div class="middle">
        <Controls/>
        <Summary/>
        <Floor/>
      </div>
      <div class="right">
        <Verdict/>
      </div>
    </main>
    <tooltips.Tooltips/>
  </div>
}
