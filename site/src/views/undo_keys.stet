// The keys for Undo and Redo. They're never left to the browser, whose one history of typing runs
// through every field, and knows nothing of what has been entered. A field with typing that
// isn't entered yet keeps them for itself, in text_fields.stet.
import widgets/shortcuts
import ../store
import ../words { say }

pub type Command = undo | redo

var listener = shortcuts.Listener()

live commands = [
  shortcuts.Command { id: Command.undo, label: say(:undo), keys: "mod+z" },
  shortcuts.Command { id: Command.redo, label: say(:redo), keys: "mod+shift+z" },
  shortcuts.Command { id: Command.redo, label: say(:redo), keys: "mod+y" },
]

// The listener would leave these keys to a text field.
pub fn command_for(key: KeyEvent) -> Command? {
  @listener.press(KeyEvent { ..key, in_text_field: false }, @commands)
}

pub fn press(key: KeyEvent) {
  match command_for(key) else return {
    :undo => store.go_back()
    :redo => store.go_forward()
  }
}
