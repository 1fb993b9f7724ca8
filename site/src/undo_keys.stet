// The whole page's keys for Undo and Redo. A text field hears them first (views/entry).
import widgets/shortcuts
import ./history

pub type Shortcut = undo | redo

const commands: List<shortcuts.Command<Shortcut>> = [
  shortcuts.Command { id: Shortcut.undo, label: "Undo", keys: "mod+z" },
  shortcuts.Command { id: Shortcut.redo, label: "Redo", keys: "mod+shift+z" },
]

var listener = shortcuts.Listener()

// The browser's own undo is never used, even in a field, since it would bring back text that the
// plan no longer has.
pub fn shortcut_for(key: KeyEvent) -> Shortcut? {
  @listener.press(KeyEvent { ..key, in_text_field: false }, commands)
}

pub fn press(key: KeyEvent) {
  shortcut = shortcut_for(key) else return
  match shortcut {
    :undo => history.undo_change()
    :redo => history.redo_change()
  }
}
