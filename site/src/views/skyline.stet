// A column for each zone, cut by a line at the usable size. What rises above the line is stranded.
import ../cluster { Part }
import ../model
import ../words

// With more zones than this, there's no room for their names.
const max_labeled = 7

pub view Skyline() {
  live zones =
    model.equipment.at_level(model.wanted.level).filter(it => model.room.zones.has(it.id))
  live tallest = model.room.zones.values().max() else 0

  <figure
    class.crowded={@zones.size > max_labeled}
    aria-label="The size of each {model.wanted.level.name}"
  >
    for zone in @zones {
      <Column zone={zone} tallest={@tallest}/>
    }
    if 0 < model.room.usable <= @tallest {
      <div class="waterline" style.bottom="{words.percent(model.room.usable, @tallest)}%"></div>
    }
    <figcaption>
      if model.room.usable > @tallest {
        "Every {model.wanted.level.name} can be filled"
      } else if model.room.usable > 0 {
        <i></i>"One copy of everything"
      }
    </figcaption>
  </figure>
}

view Column(zone: Part, tallest: Int) {
  live gb = model.room.zones.get(zone.id) else 0
  live stranded = model.room.stranded_in(zone.id)
  live description = "{model.name_of(zone.id)}: {words.size(@gb)}, {words.size(@stranded)} stranded"

  <div class="zone" role="img" aria-label={@description} data-tip={@description}>
    <div class="paint-stranded" style.height="{words.percent(@stranded, tallest)}%"></div>
    <div class="of-use" style.height="{words.percent(@gb - @stranded, tallest)}%"></div>
    <span class="label"><b>{zone.name}</b>{words.size(@gb)}</span>
  </div>
}
