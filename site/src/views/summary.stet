// The answer: how much is usable, where the rest goes, and why.
import icons { Icon }
import ../advice { Advice, best_move }
import ../changing
import ../cluster { Level, PartId }
import ../model
import ../pressing
import ../steadying { Measured }
import ../words
import ./skyline { Skyline }

pub view Summary() {
  <section
    class="panel summary"
    aria-label="Usable storage"
    data-measured={Measured.summary.name}
    style.min-height="{steadying.slack.summary_height}px"
  >
    <div class="figures">
      <p class="headline">
        <strong id="usable">{words.size(model.room.usable)}</strong>
        <span id="raw">"usable, of {words.size(model.room.raw())} raw"</span>
      </p>
      <Breakdown/>
      <p id="reason">{reason()}</p>
      // A move is worked out with everything on, so the best one might be to a dead rack.
      if model.failed.is_empty() { <Suggestion/> }
    </div>
    if model.room.raw() > 0 { <Skyline/> }
  </section>
}

view Breakdown() {
  live shares: List<(Literal, Text, Int)> = [
    ("paint-stored", "usable", model.room.usable),
    ("paint-spare", "extra copies", model.room.extra_copies()),
    ("paint-stranded", "stranded", model.room.stranded()),
  ]

  <div class="breakdown">
    for (paint, label, gb) in @shares key label {
      if gb > 0 { <span class={paint} style.flex-grow={gb}></span> }
    }
  </div>
  <ul class="legend" id="shares">
    for (paint, label, gb) in @shares key label {
      <li><span class="swatch {paint}"></span>"{words.size(gb)} {label}"</li>
    }
  </ul>
}

view Suggestion() {
  live found = best_move(model.all_drives, model.wanted)

  // A press can enter a typed size, and so change the advice before the click comes.
  fn follow(shown: Advice) {
    advice = if pressing.clicked?.note is some(:advice(pressed)) { pressed } else { shown }
    if model.equipment.get(advice.machine) is some(machine) {
      changing.move_part(machine, advice.rack)
    }
  }

  if @found is some(it) {
    <button
      class="small suggestion"
      on.pointerdown={pressing.note(:advice(it))}
      on.click={follow(it)}
    >
      <Icon name={icons.lightbulb}/>
      "Move {model.name_of(it.machine)} to {model.name_of(it.rack)}: +{words.size(it.gain)}"
    </button>
  }
}

fn reason() -> Text {
  (room, level, copies) = (model.room, model.wanted.level, model.wanted.copies)
  if room.zones.is_empty() {
    return "Add some equipment to the outline to see what it can hold."
  }

  if room.zones.size < copies {
    return "{copies} copies need {copies} {level.plural} with drives, and you have {room.zones.size}."
  }

  cap = model.wanted.active_cap()
  if cap is some(it) and room.places() < copies {
    return "With at most {it.copies} in a {it.level.name}, there are places for only {room.places()} of the {copies} copies."
  }

  var sentences = List<Text>()
  big_zones = room.zones.keys().filter(zone => room.stranded_in(zone) > 0)
  if not big_zones.is_empty() {
    sentences.push(outweighs(big_zones, level, "{level.name} may hold only one copy"))
  }

  big_groups = room.groups_over_cap()
  if cap is some(it) and not big_groups.is_empty() {
    sentences.push(outweighs(big_groups, it.level, words.cap_rule(it)))
  }

  if sentences.is_empty() {
    return "Nothing is stranded: no {level.name} outweighs the rest."
  }

  if cap is none {
    largest = room.zones.values().max() else 0
    sentences.push(
      "Another {words.needed_size(room.to_balance)} in smaller or new {level.plural} would put it all to use, "
        + "if none grows past {words.size(largest)}."
    )
  }

  sentences.join(" ")
}

fn outweighs(branches: [PartId], level: Level, rule: Str) -> Text {
  culprit = match branches {
    [branch] => "{model.name_of(branch)} outweighs"
    else => "{words.zones(branches.size, level)} outweigh"
  }

  "{culprit} the rest, and a {rule} of anything."
}
