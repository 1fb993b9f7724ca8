// A column for each zone, cut by a line at the usable size. What rises above the line is stranded.
// Under a cap, the groups have such a chart too, and each zone shows its share of its group's.
import ../cluster { Level, PartId }
import ../model
import ../words

// With more columns than this, there's no room for their names.
const max_labeled = 7

// `hatched` is what's drawn as stranded, and `note` says why if that's more than its own.
data Bar { key id: PartId, name: Text, gb: Int, stranded: Int, hatched: Int, note: Text = "" }

pub view Skyline() {
  <div class="charts">
    if model.wanted.active_cap() is some(cap) {
      <Chart level={cap.level} copies={cap.copies} bars={group_bars(cap.level)}/>
    }
    <Chart level={model.wanted.level} copies={1} bars={zone_bars()}/>
  </div>
}

fn group_bars(level: Level) -> List<Bar> {
  model.equipment.at_level(level).filter_map(group => {
    gb = (try model.room.groups.get(group.id)).sum()
    stranded = model.room.stranded_in_group(group.id)
    Bar { id: group.id, name: group.name, gb, stranded, hatched: stranded }
  })
}

fn zone_bars() -> List<Bar> {
  level = model.wanted.level
  groups = Map.of(model.all_drives, drive => (drive.zone(level), model.wanted.group_of(drive)))
  model.equipment.at_level(level).filter_map(zone => {
    (gb, group) = (try model.room.zones.get(zone.id), groups[zone.id])
    stranded = model.room.stranded_in(zone.id)
    hatched = model.room.drawn_as_stranded(zone.id, group)
    note = if hatched > stranded and group is some(id) {
      ", and a share of what the cap strands in {model.name_of(id)}"
    } else {
      ""
    }

    Bar { id: zone.id, name: zone.name, gb, stranded, hatched, note }
  })
}

// Each branch of the level may hold that many `copies` of everything.
view Chart(level: Level, copies: Int, bars: [Bar]) {
  live tallest = bars.map(bar => bar.gb).max() else 0
  live line = copies * model.room.usable

  <figure class.crowded={bars.size > max_labeled} aria-label="The size of each {level.name}">
    for bar in bars {
      <Column bar={bar} tallest={@tallest} is_zone={level == model.wanted.level}/>
    }
    if 0 < @line <= @tallest {
      <div class="waterline" style.bottom="{words.percent(@line, @tallest)}%"></div>
    }
    <figcaption>
      if 0 < @line <= @tallest {
        <i></i>
        if copies == 1 { "One copy of everything" } else { "{copies} copies of everything" }
      } else if @line > 0 and model.room.stranded() == 0 {
        "Every {level.name} can be filled"
      } else if @line > 0 {
        "Each {level.name}'s share of what's stranded"
      }
    </figcaption>
  </figure>
}

view Column(bar: Bar, tallest: Int, is_zone: Bool) {
  live description =
    "{model.name_of(bar.id)}: {words.size(bar.gb)}, {words.size(bar.stranded)} stranded{bar.note}"

  <div
    class={if is_zone { "zone" } else { "group" }}
    role="img"
    aria-label={@description}
    data-tip={@description}
  >
    <div class="paint-stranded" style.height="{words.percent(bar.hatched, tallest)}%"></div>
    <div class="of-use" style.height="{words.percent(bar.gb - bar.hatched, tallest)}%"></div>
    <span class="label"><b>{bar.name}</b>{words.size(bar.gb)}</span>
  </div>
}
