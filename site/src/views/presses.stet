// What a press on the trunk has to settle first, before any part of the drawing hears of it.
import browser
import ../store

pub fn screen_presses(drawing: HTMLElement) {
  drawing.on_pointerdown(press => screen(press), capture: true)
}

fn screen(press: browser.PointerEvent) {
  leave_field()

  // Another finger is down, so this is a pinch.
  if not press.is_primary {
    store.cancel_drag()
    press.stop_propagation()
  }
}

// This enters what she has typed. A finger would only take the focus once it had lifted.
fn leave_field() {
  if document.active_element?.as<HTMLInputElement>() is some(field) { field.blur() }
}
