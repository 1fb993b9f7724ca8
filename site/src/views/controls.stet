// The number of copies, the level that they're kept apart at, and the cap.
import ../capacity { max_copies }
import ../cluster { Level }
import ../model
import ../policy { Cap, Policy, max_cap }
import ../space { measure }
import ../words

pub view Controls() {
  <div class="controls">
    <fieldset>
      <legend>"Copies of each item"</legend>
      <div class="choices">
        for copies in 1..=max_copies {
          <button
            aria-label={words.copies(copies)}
            aria-pressed={copies == model.wanted.copies}
            on.click={model.set_policy(Policy { ..model.wanted, copies })}
          >
            <b>{copies}</b>
          </button>
        }
      </div>
    </fieldset>
    <fieldset class="levels">
      <legend>"Keep each copy in a different"</legend>
      <div class="choices">
        for level in Level.all {
          <LevelChoice level={level}/>
        }
      </div>
    </fieldset>
    <CapField/>
  </div>
}

const caps: List<Cap?> = [none] + [Level.site, :rack, :machine].flat_map(level => {
  List.filled_by(max_cap, n => some(Cap { level, copies: n + 1 }))
})

view CapField() {
  live chosen = caps.find(model.wanted.cap) else panic("the cap isn't on offer")

  <div class="cap">
    <label for="cap">"Cap"</label>
    <select
      id="cap"
      value={@chosen}
      on.change={model.set_policy(Policy { ..model.wanted, cap: caps[value] })}
    >
      for at, cap in caps key at {
        <option value="{at}">
          if cap is some(it) { "At most {it.copies} in a {it.level.name}" } else { "No cap" }
        </option>
      }
    </select>
    <p class="hint" role="status">
      if model.wanted.cap is not none and model.wanted.active_cap() is none {
        "This cap changes nothing here."
      }
    </p>
  </div>
}

// Each choice shows what it would give, so they can be compared without trying them.
view LevelChoice(level: Level) {
  live usable = measure(model.all_drives, Policy { ..model.wanted, level }).usable

  <button
    data-level={level.name}
    aria-pressed={level == model.wanted.level}
    on.click={model.set_policy(Policy { ..model.wanted, level })}
  >
    <b>{level.title}</b>
    <small>{words.size(@usable)}</small>
  </button>
}
