// What a press on the trunk has to settle first, before any part of the drawing hears of it.
import browser

pub fn screen_presses(drawing: HTMLElement) {
  drawing.on_pointerdown(_ => leave_field(), capture: true)
}

// This enters what she has typed. A finger would only take the focus once it had lifted.
fn leave_field() {
  if document.active_element?.as<HTMLInputElement>() is some(field) { field.blur() }
}
