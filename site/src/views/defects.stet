// The list of a trunk's bends and rot.
import ../rules/stem { Defect, DefectKind, Place, Stem }
import ../store
import ../wording { defect_name, metres }
import ../words { say }
import ./number_fields { NumberDraft, NumberField, read_or_refuse }
import ./row_buttons { AddButton, RemoveButton }
import ./text_fields { refuse }

pub view Defects(wood: Stem) {
  <section class="card entries defects">
    <h3>{say(:defects)}</h3>
    <p>{say(:defects_hint)}</p>
    <div class="entry headings">
      <span>{say(:kind)}</span>
      <span>{say(:from)}</span>
      <span>{say(:to)}</span>
    </div>
    <ul tabindex="-1">
      // A shorter trunk can lose a defect, and a press on its row mustn't go to the next one.
      for index, defect in wood.defects key (index, wood.defects.size) {
        <DefectRow wood={wood} index={index} defect={defect}/>
      }
    </ul>
    <NewDefect wood={wood}/>
  </section>
}

fn defect_or_refuse(wood: Stem, kind: DefectKind, from: Place, to: Place) -> Defect? {
  if from < to <= wood.length() { return Defect { kind, from, to } }
  refuse(:defect_off_trunk(metres(wood.length())))
  none
}

view DefectRow(wood: Stem, index: Size, defect: Defect) {
  fn change(kind: DefectKind, from: Place, to: Place) {
    changed = defect_or_refuse(wood, kind, from, to) else return
    store.change_wood(it => it.change_defect(index, changed))
  }

  <li class="entry">
    <select
      aria-label={say(:kind_of_defect(index + 1))}
      value={defect.kind}
      on.change={change(value, defect.from, defect.to)}
    >
      <KindOptions/>
    </select>
    <NumberField
      quantity={:place}
      label={say(:start_of_defect(index + 1))}
      number={defect.from}
      on.enter={change(defect.kind, value, defect.to)}
    />
    <NumberField
      quantity={:place}
      label={say(:end_of_defect(index + 1))}
      number={defect.to}
      on.enter={change(defect.kind, defect.from, value)}
    />
    <RemoveButton
      label={say(:remove_defect(index + 1))}
      on.remove={store.change_wood(it => it.unmark(index))}
    />
  </li>
}

view NewDefect(wood: Stem) {
  var kind = DefectKind.slight_bend
  var start = ""
  var end = ""

  fn submit() {
    from = read_or_refuse(:place, say(:new_defect_start), @start) else return
    to = read_or_refuse(:place, say(:new_defect_end), @end) else return
    defect = defect_or_refuse(wood, @kind, from, to) else return
    store.change_wood(it => it.mark(defect))
    (@start, @end) = ("", "")
  }

  <form class="entry" on.submit={submit()}>
    <select aria-label={say(:new_defect_kind)} value={edit @kind}><KindOptions/></select>
    <NumberDraft quantity={:place} label={say(:new_defect_start)} text={edit @start}/>
    <NumberDraft quantity={:place} label={say(:new_defect_end)} text={edit @end}/>
    <AddButton label={say(:add_defect)}/>
  </form>
}

view KindOptions() {
  for kind in DefectKind.all { <option value={kind.name}>{defect_name(kind)}</option> }
}
