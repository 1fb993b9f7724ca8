// The equipment as it stands in its rooms, with each drive showing how full it is.
import icons { Icon }
import ../cluster { Part }
import ../editing
import ../model
import ../space { size_under }
import ../words
import ./bay { Bay }
import ./carrying { Carried }
import ./power { PowerSwitch }

pub view Floor() {
  <section class="panel floor" aria-label="The floor">
    <header>
      <h2>"The floor" <span class="hint">"Drag a machine to another rack."</span></h2>
      <ul class="legend">
        <li><span class="swatch paint-stored"></span>"sample data"</li>
        if not model.failed.is_empty() {
          <li><span class="swatch paint-rebuilt"></span>"rebuilt"</li>
        }
        <li><span class="swatch paint-stranded"></span>"stranded"</li>
      </ul>
    </header>
    if model.equipment.parts.is_empty() { <p class="empty">"Your racks will stand here."</p> }
    <div
      class="sites"
      class.carrying={carrying.held is not none}
      on.touchmove={if carrying.drag.is_lifted { event.prevent_default() }}
    >
      for site in model.equipment.children(none) {
        <Branch part={site}/>
      }
    </div>
    if carrying.held is some(part) { <Carried part={part}/> }
  </section>
}

view Branch(part: Part) {
  live inside = model.equipment.children(part.id)

  <div
    id="part-{part.id}"
    class="is-{part.level.name}"
    class.off={part.is_off}
    class.selected={editing.selected?.id == part.id}
    class.held={carrying.held?.id == part.id}
    class.receptive={carrying.held is some(held) and carrying.can_receive(part, held)}
    class.target={carrying.target == part.id}
    on.pointerdown={
      // A press bubbles, so a machine hears of it before its rack does.
      if part.level != :site and not carrying.drag.is_pressed {
        carrying.drag.begin(part.id, event.handle)
      }
    }
  >
    <div class="plate">
      if part.level == :machine { <Icon name={icons.grip_vertical}/> }
      <button class="plain name" on.click={editing.select(part.id)}>{part.name}</button>
      if part.level != :machine {
        <small>{words.size(size_under(model.all_drives, part.id))}</small>
      }
      <PowerSwitch part={part}/>
    </div>
    <div class="inside">
      for child in @inside {
        if child.level == :drive { <Bay part={child}/> } else { <Branch part={child}/> }
      }
    </div>
    if @inside.is_empty() { <p class="hint">"Empty"</p> }
  </div>
}
