// The large picture of a trunk, on which cuts are dragged and defects are marked. presses.stet
// decides what a press on it means.
import browser
import icons { Icon }
import ../rules/gesture { Aim, Spot, snapped }
import ../rules/pieces { Piece }
import ../rules/proposal { CutStep }
import ../rules/trunk { Trunk }
import ../store
import ../wording { in_metres, metres }
import ../words { say }
import ./annotations { Tapes }
import ./cuts
import ./payoff { Payoff }
import ./picture { Picture, percent_along }
import ./presses

// `tool` is what a press on the wood does.
pub view Cutter(tree: Trunk, pieces: [Piece], step: CutStep, tool: Aim) {
  var hovered: Int? = none
  var focused_cut: Size? = none

  live watched_cut = if store.gesture?.aim is some(:move_cut(index)) {
    some(index)
  } else {
    @focused_cut
  }

  // The height is the window's, since the page may shift under a finger that hasn't moved.
  fn spot(pointer: PointerEvent) -> Spot {
    along = pointer.x / pointer.width * F64(tree.wood.length())
    Spot { along, x: pointer.x, y: pointer.client_y }
  }

  fn move(pointer: PointerEvent) {
    presses.move(pointer, spot(pointer))
    @hovered = if pointer.touch { none } else { snapped(spot(pointer).along, step) }
  }

  <div
    class="cutter"
    class.marking={tool is :mark(_)}
    on.mount={presses.enter_typing_first(element)}
    on.pointerdown={presses.begin(event, spot(event), tool)}
    on.mousedown={presses.drop_second_click(event)}
    on.pointermove={move(event)}
    on.pointerup={presses.end(event)}
    on.pointercancel={store.drop_gesture()}
    on.pointerleave={@hovered = none}
  >
    <Picture wood={tree.wood} pieces={pieces} role="img" aria-label={say(:picture_of(tree.name))}/>
    <Tapes wood={tree.wood}/>
    if @watched_cut is some(index) and index < tree.cuts.size {
      (below, above) = tree.neighbours(index)
      <Payoff wood={tree.wood} below={below} above={above} step={step}/>
    }
    if @hovered is some(place)
        and tool == :add_cut
        and store.gesture is none
        and tree.can_cut(place) {
      <div class="guide" style.left="{percent_along(place, tree.wood)}%">
        <span>"+ {in_metres(place)}"</span>
      </div>
    }
    for index, cut in tree.cuts key cuts.cut_keys.of(index) {
      <CutMark
        tree={tree}
        index={index}
        cut={cut}
        step={step}
        on.watch={@focused_cut = if value { index } else { none }}
      />
    }
  </div>
}

view CutMark(tree: Trunk, index: Size, cut: Int, step: CutStep, on.watch: Bool) {
  // An arrow goes to the next step, or with Shift by a single centimetre.
  fn press_key(key: KeyEvent) {
    stride = if key.shift { 1 } else { step }
    (previous, next) = ((cut - 1) / stride * stride, (cut / stride + 1) * stride)
    match key.key {
      "ArrowLeft" | "ArrowDown" =>
        store.change_trunk(it => it.move_cut(index, previous, step: stride))
      "ArrowRight" | "ArrowUp" => store.change_trunk(it => it.move_cut(index, next, step: stride))
      "Delete" | "Backspace" => store.change_trunk(it => it.remove_cut(index))
      else => return
    }

    key.prevent_default()
  }

  <div class="cut" style.left="{percent_along(cut, tree.wood)}%">
    <div
      class="grip"
      role="slider"
      tabindex="0"
      aria-label={say(:cut_number(index + 1))}
      aria-valuemin="0"
      aria-valuemax={tree.wood.length()}
      aria-valuenow={cut}
      aria-valuetext={metres(cut)}
      data-cut={index}
      on.keydown={press_key(event)}
      on.focus={on.watch(true)}
      on.blur={on.watch(false)}
    >
      <span>{in_metres(cut)}</span>
    </div>
    <button
      class="plain remove"
      tabindex="-1"
      aria-label={say(:take_away_cut(index + 1))}
      on.pointerdown={presses.press_cross(event)}
      on.click={presses.click_cross(event, index)}
    >
      <Icon name={icons.x}/>
    </button>
  </div>
}
