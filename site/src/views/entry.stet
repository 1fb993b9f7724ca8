// A text field for one of the plan's values. Enter or leaving the field enters what's typed.
import ../undo_keys { shortcut_for }

// The label round a field that's tied to `draft`. Unless there's typing, that follows `current`,
// so an entry that the plan doesn't take goes away. pressing.stet finds the field by `data-entry`.
pub view Entry<T: Copy + Equal + Owned>(edit draft: T, current: T, children: view(), on.enter) {
  var is_typing = false
  var taken_back: T? = none

  task follow_the_plan {
    restart on current

    show_current()
  }

  fn show_current() { (@draft, @is_typing, @taken_back) = (current, false, none) }

  fn enter() {
    if @is_typing and @draft != current { on.enter() }
    show_current()
  }

  // With no typing to take back or give back, the keys go on to the page.
  fn press(key: KeyEvent) {
    shortcut = shortcut_for(key) else return
    if @is_typing {
      key.stop_propagation()
      if shortcut == :undo { (@taken_back, @draft, @is_typing) = (@draft, current, false) }
    } else if @taken_back.take() is some(typed) and shortcut == :redo {
      key.stop_propagation()
      (@draft, @is_typing) = (typed, true)
    }
  }

  // The browser reports no change for typing that was given back, so Enter and leaving are heard.
  <label
    data-entry=""
    on.input={@is_typing = true}
    on.change={enter()}
    on.focusout={enter()}
    on.keydown={if event.key == "Enter" { enter() } else { press(event) }}
  >
    children()
  </label>
}
