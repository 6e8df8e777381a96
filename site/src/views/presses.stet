// What has to be settled before a press on the trunk counts.
import browser
import ../store

// Two taps make a double one if they're within this many milliseconds, and this many pixels.
const double_tap_time = 500.0
const double_tap_reach = 40.0

// The end of the latest press on a button or a dialog, which may have uncovered the trunk as it
// went. It's forgotten once a press on the trunk has counted.
var uncovering: PointerEvent? = none

pub fn note_release(release: PointerEvent) {
  target = browser.event_of(release.handle)?.target?.as<browser.Element>()
  if target?.closest("button, dialog") is not none { @uncovering = release }
}

pub fn note_counted() { @uncovering = none }

// The browser counts a mouse's clicks by her own settings, and gives the count at the mousedown.
pub fn is_second_click(press: PointerEvent) -> Bool {
  press.click_count > 1 and @uncovering is not none
}

// It only counts taps once the finger has lifted, which is too late.
pub fn is_second_tap(press: PointerEvent) -> Bool {
  first = @uncovering else return false
  is_finger(press)
    and press.time_stamp - first.time_stamp < double_tap_time
    and (press.client_x - first.client_x).hypot(press.client_y - first.client_y) < double_tap_reach
}

// A pen scrolls and taps as a finger does.
pub fn is_finger(press: PointerEvent) -> Bool { press.touch or press.pen }

// This acts before any part of the drawing hears of a press.
pub fn screen_presses(drawing: HTMLElement) {
  drawing.on_pointerdown(press => screen(press), capture: true)
}

fn screen(press: browser.PointerEvent) {
  leave_field()

  // Another finger is down, so this is a pinch.
  if not press.is_primary {
    store.cancel_drag()
    press.stop_propagation()
  }
}

// This enters what she has typed. A finger would only take the focus once it had lifted.
fn leave_field() {
  if document.active_element?.as<HTMLInputElement>() is some(field) { field.blur() }
}
