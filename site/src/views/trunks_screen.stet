// The screen on which trunks are measured and cut.
import ../rules/pieces { saw }
import ../rules/trunk { Trunk }
import ../store
import ../words { say }
import ./cuts { Cuts }
import ./defects { Defects }
import ./girths { Girths }
import ./log_table { LogTable, piece_rows }
import ./trunk_picker { TrunkPicker }
import ./workbench { Workbench }

pub view TrunksScreen() {
  <TrunkPicker/>
  if store.shown.trunks.get(store.selected) is some(tree) {
    // The key keeps what was half typed for one trunk from being added to another.
    <div class="trunk" key={(store.selected, store.saved.trunks.size)}>
      <Workbench tree={tree}/>
      <div class="lists">
        <Girths wood={tree.wood}/>
        <Defects wood={tree.wood}/>
        <Cuts tree={tree}/>
      </div>
      <Pieces tree={tree}/>
    </div>
  } else {
    <div class="card empty">
      <h2>{say(:no_trunks)}</h2>
      <p>{say(:no_trunks_hint)}</p>
    </div>
  }
}

view Pieces(tree: Trunk) {
  live lines = store.log_list.lines_of(store.selected)
  live rows = piece_rows(saw(tree, store.terms), @lines, store.terms)

  <section class="card entries">
    <h3>{say(:pieces)}</h3>
    <LogTable rows={@rows} label={say(:pieces)} shows_mean={store.pays_on_mean}/>
  </section>
}
