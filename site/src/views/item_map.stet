// A square for each item, in the color of its health. Picking one marks its copies on the floor.
import ../model
import ../naming
import ../words

table Health | label: Str        | paint: Literal {
  whole      | "whole"           | "paint-stored"
  rebuilt    | "rebuilt"         | "paint-rebuilt"
  short      | "short of copies" | "paint-short"
  lost       | "lost"            | "paint-lost"
  unstored   | "not stored"      | "paint-unstored"
}

// With more items than this, the squares are drawn small.
const max_large = 120

fn health_of(item: Size) -> Health {
  copies = model.placed.homes[item].size
  match model.damage.fates[item] {
    :lost => :lost
    :stuck => :short
    _ if copies == 0 => :unstored
    _ if copies < model.wanted.copies => :short
    :rebuilt => :rebuilt
    :untouched => :whole
  }
}

pub view ItemMap() {
  live healths = List.filled_by(model.placed.homes.size, item => health_of(item))

  <div
    class="map"
    class.dense={@healths.size > max_large}
    role="radiogroup"
    aria-label="Item to trace"
  >
    for item, health in @healths key item {
      <label class={health.paint}>
        <input
          type="radio"
          name="traced"
          aria-label="Item {item + 1}, {health.label}"
          checked={model.traced == item}
          on.change={model.trace_item(item)}
        />
      </label>
    }
  </div>
  <ul class="legend" id="healths">
    for health in Health.all {
      count = @healths.count(it => it == health)
      if count > 0 {
        <li><span class="swatch {health.paint}"></span>"{count.with_commas()} {health.label}"</li>
      }
    }
  </ul>
  if model.traced is some(item) {
    <Trace item={item}/>
  } else {
    <p class="hint">"Pick a square to find that item's copies."</p>
  }
}

view Trace(item: Size) {
  live names = naming.distinct_names(model.equipment, :site)

  <div class="trace">
    <header>
      <b>"Item {item + 1} has {words.copies(model.traced_drives.size)}"</b>
      <button class="link" on.click={model.trace_item(none)}>"Stop tracing"</button>
    </header>
    for id in model.traced_drives {
      <p class.down={model.equipment.path_to(id).any(part => part.is_off)}>{@names[id]}</p>
    }
  </div>
}
