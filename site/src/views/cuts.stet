// The list of a trunk's cuts, for placing one to the centimetre or without a pointer.
import ../rules/stem { Place }
import ../rules/trunk { Trunk }
import ../store
import ../wording { metres }
import ../words { say }
import ./number_fields { NumberDraft, NumberField, read_or_refuse }
import ./row_buttons { AddButton, RemoveButton }
import ./row_keys { RowKeys }
import ./text_fields { refuse }

// The marks on the drawing use these too.
pub var cut_keys = RowKeys()

pub view Cuts(tree: Trunk) {
  var typed = ""

  fn is_free(place: Int) -> Bool {
    if not tree.can_cut(place) { refuse(:cut_off_trunk(metres(tree.wood.length()))) }
    tree.can_cut(place)
  }

  fn add() {
    place = read_or_refuse(:place, say(:new_cut), @typed) else return
    if not is_free(place) { return }
    store.change_trunk(it => it.add_cut(place))
    @typed = ""
  }

  // Unlike a dragged cut, a typed one may pass its neighbours.
  fn move(index: Size, place: Place) {
    if tree.cuts.get(index) == place or not is_free(place) { return }
    store.change_trunk(it => {
      it.remove_cut(index)
      it.add_cut(place)
    })

    to = store.saved.trunks.get(store.selected)?.cuts.find(place) else return
    @cut_keys.move(index, to)
  }

  <section class="card entries cuts" style.--fields="1fr">
    <h3>{say(:cuts)}</h3>
    <p>{say(:cuts_hint)}</p>
    <div class="entry headings"><span>{say(:from_butt)}</span></div>
    <ul tabindex="-1">
      for index, cut in tree.cuts key @cut_keys.of(index) {
        <li class="entry">
          <NumberField
            quantity={:place}
            label={say(:place_of_cut(index + 1))}
            number={cut}
            on.enter={move(index, value)}
          />
          <RemoveButton
            label={say(:remove_cut(index + 1))}
            on.remove={store.change_trunk(it => it.remove_cut(index))}
          />
        </li>
      }
    </ul>
    <form class="entry" on.submit={add()}>
      <NumberDraft quantity={:place} label={say(:new_cut)} text={edit @typed}/>
      <AddButton label={say(:add_cut)}/>
    </form>
  </section>
}
