// Every field that's typed in is one of these, and never a bare <input>, so that it has the keys
// for Undo and Redo.
import browser
import widgets/toasts
import ../words { Say, say }
import ./undo_keys { command_for }

// Says what's wrong with an entry.
pub fn refuse(reason: Say) { toasts.show(say(reason), kind: :error) }

// Shows a text of the sale. If an entry doesn't change that text, the field goes back to it.
pub view TextField(text: Str, on.enter: Text, ...input) {
  <Field entered={text} value={text} on.change={on.enter(value)} .../>
}

// The same, for a caller that shows her typing elsewhere too. `typed` has it until it's entered.
pub view EchoedField(text: Str, edit typed: Text?, on.enter: Text, ...input) {
  fn enter(new_text: Str) {
    @typed = none
    on.enter(new_text)
  }

  <Field
    entered={text}
    value={@typed else text}
    on.input={@typed = value}
    on.change={enter(value)}
    on.blur={@typed = none}
    on.take_back={@typed = none}
    ...
  />
}

// Holds what's being typed into a form, which reads it when it's sent. `entered` is for a form that
// starts with some text, or keeps its text afterward.
pub view TextDraft(edit text: Text, entered: Str = "", ...input) {
  <Field entered={entered} value={edit @text} on.take_back={@text = entered} .../>
}

// While it holds anything but what was `entered`, the keys act on that typing and go no farther.
// Otherwise they go on to the sale.
view Field(entered: Str, on.take_back, ...input) {
  fn press_key(key: KeyEvent) {
    command = command_for(key) else return
    field = browser.event_of(key.handle)?.target?.as<HTMLInputElement>() else return
    if field.value == entered {
      // The browser may remember this text from before some typing. If Undo then replaced it, and
      // she typed it again, that wouldn't count as a change. Leaving the field makes it forget.
      field.blur()
      field.focus(prevent_scroll: true)
      return
    }

    key.stop_propagation()
    if command == :undo {
      field.value = entered
      on.take_back()
    }
  }

  <input on.keydown={press_key(event)} .../>
}
