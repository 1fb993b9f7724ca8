// The number of copies, and the level that they're kept apart at.
import ../capacity { max_copies }
import ../cluster { Level }
import ../model
import ../policy { Policy }
import ../space { measure }
import ../words

pub view Controls() {
  <div class="controls">
    <fieldset>
      <legend>"Copies of each item"</legend>
      <div class="choices">
        for copies in 1..=max_copies {
          <button
            aria-label={words.copies(copies)}
            aria-pressed={copies == model.wanted.copies}
            on.click={model.set_policy(Policy { ..model.wanted, copies })}
          >
            <b>{copies}</b>
          </button>
        }
      </div>
    </fieldset>
    <fieldset class="levels">
      <legend>"Keep each copy in a different"</legend>
      <div class="choices">
        for level in Level.all {
          <LevelChoice level={level}/>
        }
      </div>
    </fieldset>
  </div>
}

// Each choice shows what it would give, so they can be compared without trying them.
view LevelChoice(level: Level) {
  live usable = measure(model.all_drives, Policy { ..model.wanted, level }).usable

  <button
    data-level={level.name}
    aria-pressed={level == model.wanted.level}
    on.click={model.set_policy(Policy { ..model.wanted, level })}
  >
    <b>{level.title}</b>
    <small>{words.size(@usable)}</small>
  </button>
}
