// What the branches that are switched off would cost.
import ../model
import ../outage { Obstacle }
import ../space { measure_in_items }
import ../steadying { Measured }
import ../words

pub view Verdict() {
  <section
    class="panel"
    class.under-way={not model.failed.is_empty()}
    class.on-top={steadying.slack.is_verdict_in_the_way}
    data-measured={if not model.failed.is_empty() { Measured.verdict.name }}
    aria-label="Failure drill"
    tabindex="-1"
  >
    <header>
      <h2>"Failure drill"</h2>
      if not model.failed.is_empty() {
        <button class="small" on.click={model.set_off(model.failed, false)}>"Switch all on"</button>
      }
    </header>
    <div id="verdict" class="findings" role="status">
      if model.failed.is_empty() {
        <p class="hint">
          "Press any power button to see what's lost, and whether the rest has room to recover."
        </p>
      } else {
        <p class="hint">"Off: {model.failed.map(id => model.name_of(id)).join(", ")}"</p>
        <Losses/>
        <Recovery/>
      }
    </div>
    if model.room.usable > 0 and model.failed.is_empty() { <p id="headroom">{headroom()}</p> }
  </section>
}

view Losses() {
  lost = model.damage.count(:lost)

  if lost == 0 {
    <p class="finding good"><b>"Nothing is lost"</b></p>
  } else {
    <p class="finding bad">
      <b>"{words.items(lost)} lost"</b>
      <span>
        "That's {words.size(lost * model.wanted.item_gb)} with no copy left. "
        <a href="#lost">"See the list"</a>
      </span>
    </p>
  }
}

view Recovery() {
  damage = model.damage

  if damage.no_room > 0 {
    reasons = damage.obstacles(model.placed).map(explain).join(" ")
    <p class="finding risky">
      <b>"No room to recover fully"</b>
      <span>
        "{damage.no_room.with_commas()} of {words.copies(damage.to_rebuild)} can't be rebuilt. {reasons}"
      </span>
    </p>
  } else if damage.to_rebuild > 0 {
    <p class="finding good">
      <b>
        if damage.count(:lost) > 0 {
          "The other items can recover"
        } else {
          "There's room to recover"
        }
      </b>
      <span>
        "{words.copies(damage.to_rebuild)} to rebuild, which is {words.size(damage.to_rebuild * model.wanted.item_gb)}."
      </span>
    </p>
  }
  if damage.displaced > 0 {
    <p class="hint">
      "To make room, {words.copies(damage.displaced)} on working drives must move too."
    </p>
  }
}

fn explain(obstacle: Obstacle) -> Text {
  (level, left) = (model.wanted.level, model.damage.zones_left())
  match obstacle {
    :too_few_zones =>
      "{words.copies(model.wanted.copies)} can't be kept apart in {words.zones(left, level)}."
    :cap => "A {words.cap_rule(model.wanted.cap else panic("there's no cap to blame"))}."
    :full_zones => "Every {level.name} that could take one is full."
  }
}

fn headroom() -> Text {
  (safe, zone) = (model.room.safe_to_fill, model.wanted.level.name)
  if model.wanted.copies == 1 { return "With one copy, nothing that fails can be rebuilt." }
  if safe == 0 { return "There's no spare {zone} to rebuild in if one fails." }

  count = measure_in_items(model.all_drives, model.wanted).safe_to_fill
  "Store up to {words.size(safe)} to leave room to rebuild after any one {zone} fails. "
    + "That's room for {count.with_noun("whole item", "whole items")} of {words.size(model.wanted.item_gb)}."
}
