// The list of a trunk's girth measurements.
import ../rules/stem { Measurement, Stem }
import ../store
import ../wording { metres }
import ../words { say }
import ./number_fields { NumberDraft, NumberField, read_or_refuse }
import ./row_buttons { AddButton, RemoveButton }
import ./text_fields { refuse }

pub view Girths(wood: Stem) {
  <section class="card entries girths">
    <h3>{say(:girths)}</h3>
    <p>{say(:girths_hint)}</p>
    <div class="entry headings"><span>{say(:from_butt)}</span><span>{say(:girth)}</span></div>
    <ul tabindex="-1">
      for index, measured in wood.measurements key index {
        <GirthRow wood={wood} index={index} measured={measured}/>
      }
    </ul>
    <NewGirth/>
  </section>
}

view GirthRow(wood: Stem, index: Size, measured: Measurement) {
  fn move(place: Int) {
    if not wood.can_move(index, place) { return refuse(:girths_out_of_order) }
    store.change_wood(it => it.move_measurement(index, place))
  }

  is_top = index == wood.measurements.size - 1

  <li class="entry">
    if index == 0 {
      <span class="muted">{say(:butt)}</span>
    } else {
      <NumberField
        quantity={:length}
        label={say(if is_top { :trunk_length } else { :place_of_girth(index + 1) })}
        number={measured.at}
        on.enter={move(value)}
      />
    }
    <NumberField
      quantity={:girth}
      label={say(:girth_at(metres(measured.at)))}
      number={measured.girth}
      on.enter={store.change_wood(it => it.measure(Measurement { ..measured, girth: value }))}
    />
    if wood.can_forget(index) {
      <RemoveButton
        label={say(:remove_girth(metres(measured.at)))}
        on.remove={store.change_wood(it => it.forget_measurement(index))}
      />
    } else if is_top {
      <small class="muted">{say(:top)}</small>
    }
  </li>
}

view NewGirth() {
  var place = ""
  var girth = ""

  fn submit() {
    at = read_or_refuse(:place, say(:new_girth_place), @place) else return
    round = read_or_refuse(:girth, say(:new_girth), @girth) else return
    store.change_wood(it => it.measure(Measurement { at, girth: round }))
    (@place, @girth) = ("", "")
    Window.focus("new-girth")
  }

  <form class="entry" on.submit={submit()}>
    <NumberDraft id="new-girth" quantity={:place} label={say(:new_girth_place)} text={edit @place}/>
    <NumberDraft quantity={:girth} label={say(:new_girth)} text={edit @girth}/>
    <AddButton label={say(:add_girth)}/>
  </form>
}
