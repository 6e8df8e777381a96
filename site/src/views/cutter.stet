// The large picture of a trunk, on which cuts are dragged and defects are marked.
import browser
import icons { Icon }
import ../rules/gesture { Aim, Gesture, Spot, snapped }
import ../rules/pieces { Piece }
import ../rules/proposal { CutStep }
import ../rules/trunk { Trunk }
import ../store
import ../wording { in_metres, metres }
import ../words { say }
import ./annotations { Tapes }
import ./cuts
import ./payoff { Payoff }
import ./picture { Picture, percent_along }
import ./presses

// `tool` is what a press on the wood does.
pub view Cutter(tree: Trunk, pieces: [Piece], step: CutStep, tool: Aim) {
  var hovered: Int? = none

  // A press on a cut mark is heard there first, and then here, where its position is known.
  var pressed_cut: Size? = none
  var focused_cut: Size? = none

  live watched_cut = if store.drag?.aim is some(:move_cut(index)) {
    some(index)
  } else {
    @focused_cut
  }

  // The height is the window's, since the page may shift under a finger that hasn't moved.
  fn spot(pointer: PointerEvent) -> Spot {
    along = pointer.x / pointer.width * F64(tree.wood.length())
    Spot { along, x: pointer.x, y: pointer.client_y }
  }

  fn press(pointer: PointerEvent) {
    aim: Aim = if @pressed_cut.take() is some(index) { :move_cut(index) } else { tool }
    if pointer.button != 0 or presses.is_second_tap(pointer) { return }
    (start, is_finger) = (spot(pointer), presses.is_finger(pointer))
    store.begin_drag(Gesture { aim, pointer: pointer.id, is_finger, start, now: start })
  }

  fn move(pointer: PointerEvent) {
    store.continue_drag(pointer.id, spot(pointer))
    @hovered = if pointer.touch { none } else { snapped(spot(pointer).along, step) }
  }

  fn release(pointer: PointerEvent) {
    if store.drag is not none { presses.note_counted() }
    store.end_drag(pointer.id)
  }

  <div
    class="cutter"
    class.marking={tool is :mark(_)}
    on.mount={presses.screen_presses(element)}
    on.pointerdown={press(event)}
    on.mousedown={if presses.is_second_click(event) { store.cancel_drag() }}
    on.pointermove={move(event)}
    on.pointerup={release(event)}
    on.pointercancel={store.cancel_drag()}
    on.pointerleave={@hovered = none}
  >
    <Picture wood={tree.wood} pieces={pieces} role="img" aria-label={say(:picture_of(tree.name))}/>
    <Tapes wood={tree.wood}/>
    if @watched_cut is some(index) and index < tree.cuts.size {
      (below, above) = tree.neighbours(index)
      <Payoff wood={tree.wood} below={below} above={above} step={step}/>
    }
    if @hovered is some(place) and tool == :add_cut and store.drag is none and tree.can_cut(place) {
      <div class="guide" style.left="{percent_along(place, tree.wood)}%">
        <span>"+ {in_metres(place)}"</span>
      </div>
    }
    for index, cut in tree.cuts key cuts.cut_keys.of(index) {
      <CutMark
        tree={tree}
        index={index}
        cut={cut}
        step={step}
        on.press={@pressed_cut = index}
        on.watch={@focused_cut = if value { index } else { none }}
      />
    }
  </div>
}

view CutMark(tree: Trunk, index: Size, cut: Int, step: CutStep, on.press, on.watch: Bool) {
  var is_second_tap = false

  fn remove() { store.change_trunk(it => it.remove_cut(index)) }

  fn press_cross(pointer: PointerEvent) {
    pointer.stop_propagation()
    @is_second_tap = presses.is_second_tap(pointer)
  }

  // An arrow goes to the next step, or with Shift by a single centimetre.
  fn press_key(key: KeyEvent) {
    stride = if key.shift { 1 } else { step }
    (previous, next) = ((cut - 1) / stride * stride, (cut / stride + 1) * stride)
    match key.key {
      "ArrowLeft" | "ArrowDown" =>
        store.change_trunk(it => it.move_cut(index, previous, step: stride))
      "ArrowRight" | "ArrowUp" => store.change_trunk(it => it.move_cut(index, next, step: stride))
      "Delete" | "Backspace" => remove()
      else => return
    }

    key.prevent_default()
  }

  // The press is awaited so that it's heard even if her entry has just taken this cut away.
  // Otherwise it would count as a press on the wood.
  <div class="cut" style.left="{percent_along(cut, tree.wood)}%">
    <div
      class="grip"
      role="slider"
      tabindex="0"
      aria-label={say(:cut_number(index + 1))}
      aria-valuemin="0"
      aria-valuemax={tree.wood.length()}
      aria-valuenow={cut}
      aria-valuetext={metres(cut)}
      on.pointerdown={await on.press()}
      on.keydown={press_key(event)}
      on.focus={on.watch(true)}
      on.blur={on.watch(false)}
    >
      <span>{in_metres(cut)}</span>
    </div>
    // The next cut's cross may take its place, so the second half of a double press is ignored.
    <button
      class="plain remove"
      tabindex="-1"
      aria-label={say(:take_away_cut(index + 1))}
      on.pointerdown={press_cross(event)}
      on.click={if not @is_second_tap and not presses.is_second_click(event) { remove() }}
    >
      <Icon name={icons.x}/>
    </button>
  </div>
}
