// The equipment as it stands in its rooms, with each drive showing how full it is.
import ../cluster { Part }
import ../editing
import ../model
import ../space { size_under }
import ../words
import ./bay { Bay }
import ./power { PowerSwitch }

pub view Floor() {
  <section class="panel floor" aria-label="The floor">
    <header>
      <h2>"The floor"</h2>
      <ul class="legend">
        <li><span class="swatch paint-stored"></span>"sample data"</li>
        if not model.failed.is_empty() {
          <li><span class="swatch paint-rebuilt"></span>"rebuilt"</li>
        }
        <li><span class="swatch paint-stranded"></span>"stranded"</li>
      </ul>
    </header>
    if model.equipment.parts.is_empty() { <p class="empty">"Your racks will stand here."</p> }
    <div class="sites">
      for site in model.equipment.children(none) {
        <Branch part={site}/>
      }
    </div>
  </section>
}

view Branch(part: Part) {
  live inside = model.equipment.children(part.id)

  <div
    id="part-{part.id}"
    class="is-{part.level.name}"
    class.off={part.is_off}
    class.selected={editing.selected?.id == part.id}
  >
    <div class="plate">
      <button class="plain name" on.click={editing.select(part.id)}>{part.name}</button>
      if part.level != :machine {
        <small>{words.size(size_under(model.all_drives, part.id))}</small>
      }
      <PowerSwitch part={part}/>
    </div>
    <div class="inside">
      for child in @inside {
        if child.level == :drive { <Bay part={child}/> } else { <Branch part={child}/> }
      }
    </div>
    if @inside.is_empty() { <p class="hint">"Empty"</p> }
  </div>
}
