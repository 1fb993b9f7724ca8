// Undo and redo, the examples, and plans as files.
import browser
import icons { Icon }
import json
import uploads
import widgets/dialog
import widgets/menus
import widgets/toasts
import ../editing
import ../examples { Example }
import ../history
import ../model
import ../plan { Plan }
import ../saving

pub view Toolbar() {
  <div class="row end" style.--gap="2px">
    <button
      class="ghost icon"
      aria-label="Undo"
      data-tip="Undo"
      disabled={not history.can_undo}
      on.click={history.undo_change()}
    >
      <Icon name={icons.undo_2}/>
    </button>
    <button
      class="ghost icon"
      aria-label="Redo"
      data-tip="Redo"
      disabled={not history.can_redo}
      on.click={history.redo_change()}
    >
      <Icon name={icons.redo_2}/>
    </button>
    <uploads.FileButton
      class="ghost"
      accept=".json"
      multiple={false}
      on.files={for file in value { open_file(file) }}
    >
      "Open"
    </uploads.FileButton>
    <button class="ghost" on.click={download()}>"Download"</button>
    <menus.Menu>
      view label() { "Examples" <Icon name={icons.chevron_down}/> }
      for example in Example.all {
        <menus.MenuItem on.click={open_plan(example.plan())}>{example.title}</menus.MenuItem>
      }
    </menus.Menu>
  </div>
}

// Only one plan is saved, and Undo lasts only as long as the tab. An example can always be had
// again.
action open_plan(opened: Plan) {
  queue if running

  if opened == saving.current { return }
  if not Example.all.any(example => example.plan() == saving.current) {
    is_agreed = await dialog.confirm(
      "Replace your plan?",
      detail: "Undo can bring it back only until this tab is closed or reloaded. To keep it, download it first.",
      accept: "Replace it",
      decline: "Keep my plan",
      is_destructive: true,
    )
    if not is_agreed { return }
  }

  history.open(opened)
  editing.select(none)
  model.trace_item(none)
  toasts.show("Opened. Undo brings back the plan that you had.")
}

action open_file(file: File) {
  queue if running

  if await Files.read_text(file) is some(text) and json.try_decode<Plan>(text) is some(opened) {
    open_plan(opened)
  } else {
    toasts.show("That file isn't a plan from this page.", kind: :error)
  }
}

fn download() {
  Files.download(File([json.encode(saving.current)], "copies-across-racks.json"))
}
