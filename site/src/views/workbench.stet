// The trunk that's being worked on.
import icons { Icon }
import widgets/toasts
import ../proposals
import ../rules/gesture { Aim }
import ../rules/pieces { saw, tally }
import ../rules/stem { DefectKind }
import ../rules/trunk { Trunk }
import ../store
import ../wording { defect_name }
import ../words { say }
import ./annotations { DefectLabels, LengthSum, PieceLabels, Ruler }
import ./best_cuts { BestCuts }
import ./cutter { Cutter }
import ./row_buttons { RemoveButton }
import ./text_fields { TextField }
import ./trunk_picker { max_name_length, name_or_refuse }

pub view Workbench(tree: Trunk) {
  var tool: Aim = :add_cut

  live sawn = saw(tree, store.terms)
  live sums = tally(tree, store.terms)
  live lines = store.log_list.lines_of(store.selected)

  <section class="card workbench" aria-label={tree.name}>
    <header>
      <Title name={tree.name}/>
      <Tools tool={edit @tool}/>
    </header>
    <p class="hint">
      {say(if @tool == :add_cut { :cutting_hint } else { :marking_hint })}
    </p>
    <div class="scroller" class.locked={store.gesture?.locks_sideways() else false}>
      <div class="to-scale" style.--metres={tree.wood.length() / 100}>
        <PieceLabels wood={tree.wood} pieces={@sawn} terms={store.terms} lines={@lines}/>
        <Cutter tree={tree} pieces={@sawn} step={store.shown.step} tool={@tool}/>
        <Ruler wood={tree.wood}/>
        <DefectLabels wood={tree.wood}/>
      </div>
    </div>
    <LengthSum sums={@sums} wood={tree.wood}/>
    <BestCuts best={proposals.for_selected} own_worth={@sums.worth}/>
  </section>
}

view Title(name: Str) {
  fn rename(typed: Str) {
    if typed.trim() == name { return }
    new_name = name_or_refuse(typed) else return
    store.change_trunk(it => it.name = copy new_name)
  }

  fn remove() {
    position = store.selected
    toasts.show(say(:trunk_removed(name)))
    store.change(it => _ = it.trunks.remove(position))
  }

  <div class="title">
    <TextField
      class="name"
      aria-label={say(:trunk_name)}
      maxlength={max_name_length}
      text={name}
      on.enter={rename(value)}
    />
    <RemoveButton label={say(:remove_trunk)} on.remove={remove()}/>
  </div>
}

view Tools(edit tool: Aim) {
  <div class="segmented tools" role="group" aria-label={say(:tools)}>
    <button aria-pressed={@tool == :add_cut} on.click={@tool = :add_cut}>
      <Icon name={icons.axe}/>
      {say(:cut_tool)}
    </button>
    for kind in DefectKind.all {
      <button
        data-kind={kind.name}
        aria-pressed={@tool == :mark(kind)}
        on.click={@tool = :mark(kind)}
      >
        <Icon
          name={
            if kind is :slight_bend | :sharp_bend { icons.spline } else { icons.circle_dot_dashed }
          }
        />
        {defect_name(kind)}
      </button>
    }
  </div>
}
