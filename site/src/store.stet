// The sale that's being worked on, with its saving and its Undo. Every change comes through here.
import storage
import extra/undo
import widgets/toasts
import ./rules/bill { Bill }
import ./rules/example { example_sale }
import ./rules/gesture { Gesture }
import ./rules/prices { PriceTable }
import ./rules/sale { Sale }
import ./rules/stem { Stem }
import ./rules/trunk { Trunk }
import ./words { say }

var history = undo.History<Sale>.new(max_steps: 200)
var chosen: Size = 0

// The press that's under way on the trunk, whether it's still, a drag or a scroll. It isn't saved
// until it's let go, so one that's interrupted leaves no trace.
pub var gesture: Gesture? = none

// In any area but :unsent, a browser that's killed loses up to a minute of changes.
live slot =
  storage.slot("teak-sale", example_sale(), area: :unsent, on.outside_change: forget_history())

// Earlier versions of the page saved the sale here. It stands in until the first change.
live older_slot = storage.slot("teak-sale", example_sale())
live is_unsaved = @slot.found is none and not @slot.is_unreadable

pub live saved = if @is_unsaved { @older_slot.value } else { @slot.value }
pub live is_unreadable = if @is_unsaved { @older_slot.is_unreadable } else { @slot.is_unreadable }
pub live terms = @saved.terms
pub live has_costs = @terms.costs.are_any()
pub live pays_on_mean = @terms.scaling.volume_at == :mean
pub live can_undo = @history.can_undo()
pub live can_redo = @history.can_redo()

// The position of the trunk that's on the workbench.
pub live selected: Size = min(@chosen, max(@saved.trunks.size - 1, 0))

// The sale as it would be if the gesture were let go now.
pub live shown = with_gesture(@saved, @selected, @gesture)
pub live log_list = Bill(@shown.trunks, @shown.terms)
pub live logs_left_behind = @shown.logs_left_behind()

fn with_gesture(take current: Sale, position: Size, held: Gesture?) -> Sale {
  step = current.step
  if held is some(moving) and position < current.trunks.size {
    moving.apply(edit current.trunks[position], step)
  }

  current
}

// Undo would otherwise erase what was done in another tab.
fn forget_history() {
  @history.clear()
  @gesture = none
}

pub fn change(make_change: fn(edit Sale)) {
  @gesture = none
  var next = copy @saved
  make_change(edit next)
  if next == @saved { return }
  @history.record(@saved)
  save(next)
}

// An edit of a sale that's out of date is dropped, since its trunk or its row may have moved.
fn save(next: Sale) {
  seen = copy @saved
  @slot.read_again()
  if @saved == seen { @slot.set(next) } else { toasts.show(say(:changed_elsewhere), kind: :error) }
}

pub fn change_trunk(make_change: fn(edit Trunk)) {
  position = @selected
  change(it => if position < it.trunks.size { make_change(edit it.trunks[position]) })
}

pub fn change_wood(make_change: fn(edit Stem)) {
  before = copy @saved.trunks.get(@selected) else return
  change_trunk(it => it.change_wood(make_change))

  // An edit that was dropped for another tab's has lost nothing, and leaves nothing to undo.
  if @can_undo and before.is_marked_beyond(@saved.trunks[@selected].wood.length()) {
    toasts.show(say(:lost_beyond_top(before.name)))
  }
}

pub fn change_prices(make_change: fn(edit PriceTable)) {
  change(it => it.change_prices(make_change))
}

pub fn select(position: Size) {
  @gesture = none
  @chosen = position
}

pub fn go_back() {
  var next = copy @saved
  if @history.undo(edit next) { restore(next) }
}

pub fn go_forward() {
  var next = copy @saved
  if @history.redo(edit next) { restore(next) }
}

// Brings the trunk that changed onto the workbench, so that Undo never works out of sight.
fn restore(next: Sale) {
  var changed = List<Size>()
  for position, tree in next.trunks {
    if @saved.trunks.get(position) != tree { changed.push(position) }
  }

  select(if changed.has(@selected) { @selected } else { changed.first() else @selected })
  save(next)
}

pub fn preview_gesture(held: Gesture) { @gesture = held }
pub fn drop_gesture() { @gesture = none }

pub fn save_gesture() {
  let_go = copy @shown
  change(it => it = let_go)
}
