// The row of trunks to choose from, and the dialog that adds one.
import icons { Icon }
import unicode
import widgets/dialog
import ../rules/pieces { saw, tally }
import ../rules/stem { Stem }
import ../rules/trunk { Trunk }
import ../store
import ../wording { rupiah }
import ../words { say }
import ./number_fields { NumberDraft, read_or_refuse }
import ./picture { Picture }
import ./text_fields { TextDraft, refuse }

pub const max_name_length = 30

pub view TrunkPicker() {
  var is_adding = false

  <div class="picker" role="group" aria-label={say(:trunks)}>
    for position, tree in store.shown.trunks key position {
      <TrunkTile tree={tree} position={position}/>
    }
    <button class="plain tile add" on.click={@is_adding = true}>
      <Icon name={icons.plus}/>
      {say(:add_trunk)}
    </button>
  </div>
  if @is_adding { <NewTrunk on.close={@is_adding = false}/> }
}

view TrunkTile(tree: Trunk, position: Size) {
  live sawn = saw(tree, store.terms)
  live worth = tally(tree, store.terms).worth

  <button
    id="tile-{position}"
    class="plain tile"
    aria-pressed={position == store.selected}
    on.click={store.select(position)}
  >
    <span class="name">{tree.name}</span>
    <Picture wood={tree.wood} pieces={@sawn} aria-hidden="true"/>
    <span class="price">{rupiah(@worth)}</span>
    if store.has_costs { <small>{say(:after_costs)}</small> }
  </button>
}

// Two trunks with one name couldn't be told apart in the log list.
pub fn name_or_refuse(typed: Str) -> Text? {
  name = unicode.trim(typed)
  if not name.is_empty() and not store.saved.has_trunk_named(name) { return name }
  refuse(:trunk_name_needed)
  none
}

view NewTrunk(on.close) {
  live suggested = store.saved.unused_name(say(:trunk))
  var name = @suggested
  var length = ""
  var butt = ""
  var top = ""

  fn submit() {
    new_name = name_or_refuse(@name) else return
    cm = read_or_refuse(:length, say(:length), @length) else return
    butt_girth = read_or_refuse(:girth, say(:butt_girth), @butt) else return
    top_girth = read_or_refuse(:girth, say(:top_girth), @top) else return
    store.change(it => it.trunks.push(Trunk(new_name, Stem(cm, butt_girth, top_girth))))
    store.select(store.saved.trunks.size - 1)
    Window.scroll_into_view("tile-{store.selected}")
    on.close()
  }

  <dialog.Dialog aria-label={say(:new_trunk)} on.close={on.close()}>
    <form on.submit={submit()}>
      <h2>{say(:new_trunk)}</h2>
      <p class="muted">{say(:new_trunk_hint)}</p>
      <label>
        {say(:name)}
        <TextDraft maxlength={max_name_length} text={edit @name} entered={@suggested}/>
      </label>
      <label>
        {say(:length)}
        <NumberDraft quantity={:length} label={say(:length)} text={edit @length} autofocus/>
      </label>
      <label>
        {say(:butt_girth)}
        <NumberDraft quantity={:girth} label={say(:butt_girth)} text={edit @butt}/>
      </label>
      <label>
        {say(:top_girth)}
        <NumberDraft quantity={:girth} label={say(:top_girth)} text={edit @top}/>
      </label>
      <footer>
        <button type="button" on.click={on.close()}>{say(:cancel)}</button>
        <button class="primary">{say(:add)}</button>
      </footer>
    </form>
  </dialog.Dialog>
}
