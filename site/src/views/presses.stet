// What a press on the trunk means. The drawing passes its events here, and the functions for them
// are in the order that they come. A press that counts becomes a Gesture, which says what it does
// to the wood.
import browser
import ../rules/gesture { Aim, Gesture, Spot }
import ../store

// Two taps make a double one if they're within this many milliseconds, and this many pixels.
const double_tap_time = 500.0
const double_tap_reach = 40.0

// The end of the latest press on a button or a dialog, which may have uncovered something else as
// it went. It's forgotten once a press on the trunk has counted.
var uncovering: PointerEvent? = none

// A cross acts at the click, but a tap has to be judged as it goes down.
var is_cross_ignored = false

// Her entry is made and drawn before `begin` hears of the press, since it may change the trunk.
// Left to itself, a finger would only take the focus once it had lifted.
pub fn enter_typing_first(drawing: HTMLElement) {
  drawing.on_pointerdown(_ => leave_field(), capture: true)
}

fn leave_field() {
  if document.active_element?.as<HTMLInputElement>() is some(field) { field.blur() }
}

// `tool` is what a press on the wood does.
pub fn begin(press: PointerEvent, spot: Spot, tool: Aim) {
  // This is a pinch, even if the first finger is off the drawing or its gesture has been dropped.
  if is_extra_finger(press) { return store.drop_gesture() }
  if press.button != 0 or is_second_half(press) { return }

  // A finger beside a mouse is no extra finger, but it drops the mouse's gesture too, and the other
  // way round. The same pointer starts afresh, since then its release was never heard.
  if store.gesture is some(held) and held.pointer != press.id { return store.drop_gesture() }

  store.preview_gesture(Gesture {
    aim: aim_of(press, tool),
    pointer: press.id,
    is_finger: is_finger(press),
    start: spot,
    now: spot,
  })
}

// A mark that her entry has just taken away is still a mark, so a press on it cuts nothing.
fn aim_of(press: PointerEvent, tool: Aim) -> Aim {
  index = closest(press, "[data-cut]")?.get_attribute("data-cut") else return tool
  :move_cut(index.to_int() else panic("a mark gives its cut's index"))
}

// A mouse's count of clicks only comes with the mousedown, just after its gesture has begun.
pub fn drop_second_click(mousedown: PointerEvent) {
  if is_second_half(mousedown) { store.drop_gesture() }
}

pub fn move(pointer: PointerEvent, spot: Spot) {
  var held = copy store.gesture else return
  if held.pointer != pointer.id { return }
  held.move_to(spot)
  store.preview_gesture(held)
}

pub fn end(release: PointerEvent) {
  held = store.gesture else return
  @uncovering = none
  if held.pointer == release.id { store.save_gesture() }
}

// The whole page passes its releases here.
pub fn watch_for_first_half(release: PointerEvent) {
  if closest(release, "button, dialog") is not none { @uncovering = release }
}

// A cut's cross begins no gesture. It keeps its press from the drawing, which would capture the
// pointer and hide from `watch_for_first_half` that it was on a button. A pinch goes on to `begin`.
pub fn press_cross(press: PointerEvent) {
  if is_extra_finger(press) { return }
  press.stop_propagation()
  @is_cross_ignored = is_second_half(press)
}

// The next cut's cross may take this one's place, so the second half of a double press is ignored.
pub fn click_cross(click: PointerEvent, index: Size) {
  if @is_cross_ignored or is_second_half(click) { return }
  store.change_trunk(it => it.remove_cut(index))
}

// Whether this is the second half of a double press that began on a button or a dialog.
pub fn is_second_half(event: PointerEvent) -> Bool {
  first = @uncovering else return false

  // The browser counts by her own settings, but gives no count as a pointer goes down. For a finger
  // it has none until the finger has lifted, which is too late for the trunk.
  if event.click_count > 0 { return event.click_count > 1 }
  is_finger(event)
    and event.time_stamp - first.time_stamp < double_tap_time
    and (event.client_x - first.client_x).hypot(event.client_y - first.client_y) < double_tap_reach
}

fn closest(event: PointerEvent, selector: Str) -> browser.Element? {
  browser.event_of(event.handle)?.target_element?.closest(selector)
}

// A pen scrolls and taps as a finger does.
fn is_finger(press: PointerEvent) -> Bool { press.touch or press.pen }

fn is_extra_finger(press: PointerEvent) -> Bool {
  browser.event_of(press.handle)?.as<browser.PointerEvent>()?.is_primary == false
}
