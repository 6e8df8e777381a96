// The keys for Undo and Redo. They're never left to the browser, whose one history of typing runs
// through every field, and knows nothing of what has been entered.
import browser
import widgets/shortcuts
import ../store
import ../words { say }

type Command = undo | redo

var listener = shortcuts.Listener()

live commands = [
  shortcuts.Command { id: Command.undo, label: say(:undo), keys: "mod+z" },
  shortcuts.Command { id: Command.redo, label: say(:redo), keys: "mod+shift+z" },
  shortcuts.Command { id: Command.redo, label: say(:redo), keys: "mod+y" },
]

// The listener would leave these keys to a text field.
fn command_for(key: KeyEvent) -> Command? {
  @listener.press(KeyEvent { ..key, in_text_field: false }, @commands)
}

pub fn press(key: KeyEvent) {
  match command_for(key) else return {
    :undo => store.go_back()
    :redo => store.go_forward()
  }
}

// Each text field passes its keys here first. If it holds anything but what was `entered`, they go
// no farther. This returns true if that typing was taken back.
pub fn press_in_field(key: KeyEvent, entered: Str) -> ignorable Bool {
  command = command_for(key) else return false
  field = browser.event_of(key.handle)?.target?.as<HTMLInputElement>() else return false
  if field.value == entered {
    // The browser may remember this text from before some typing. If Undo then replaced it, and she
    // typed it again, that wouldn't count as a change. Leaving the field makes it forget.
    field.blur()
    field.focus(prevent_scroll: true)
    return false
  }

  key.stop_propagation()
  if command == :undo { field.value = entered }
  command == :undo
}
