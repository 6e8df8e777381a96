// The screen on which trunks are measured and cut.
import ../store
import ../words { say }
import ./cuts { Cuts }
import ./defects { Defects }
import ./girths { Girths }
import ./trunk_picker { TrunkPicker }
import ./workbench { Workbench }

pub view TrunksScreen() {
  <TrunkPicker/>
  if store.shown.trunks.get(store.selected) is some(tree) {
    // The key keeps what was half typed for one trunk from being added to another.
    <div class="trunk" key={store.selected}>
      <Workbench tree={tree}/>
      <div class="lists">
        <Girths wood={tree.wood}/>
        <Defects wood={tree.wood}/>
        <Cuts tree={tree}/>
      </div>
    </div>
  } else {
    <div class="card empty">
      <h2>{say(:no_trunks)}</h2>
      <p>{say(:no_trunks_hint)}</p>
    </div>
  }
}
