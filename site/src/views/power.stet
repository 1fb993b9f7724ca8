import icons { Icon }
import ../cluster { Part }
import ../model
import ../steadying

pub view PowerSwitch(part: Part) {
  <button
    class="plain power"
    type="button"
    role="switch"
    aria-checked={not part.is_off}
    aria-label="Power to {part.name}"
    data-tip={if part.is_off { "Switch on" } else { "Switch off" }}
    on.pointerdown={steadying.note_press()}
    on.click={
      model.set_off([part.id], not part.is_off)
      steadying.keep_in_place()
    }
  >
    <Icon name={icons.power}/>
  </button>
}
