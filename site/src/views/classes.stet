// The list of the buyer's classes of thickness, which are the rows of the price table.
import ../rules/prices { Class, PriceTable }
import ../store
import ../words { say }
import ./number_fields { NumberDraft, NumberField, read_or_refuse }
import ./row_buttons { AddButton, RemoveButton }
import ./row_keys { RowKeys }
import ./text_fields { TextDraft, TextField, refuse }

const max_name_length = 12

var keys = RowKeys()

pub view Classes(sheet: PriceTable) {
  <section class="card entries">
    <h3>{say(:classes)}</h3>
    <p>{say(:classes_hint)}</p>
    <div class="entry headings"><span>{say(:name)}</span><span>{say(:from_diameter)}</span></div>
    <ul tabindex="-1">
      for row, class in sheet.classes key @keys.of(row) {
        <ClassEntry sheet={sheet} row={row} class={class}/>
      }
    </ul>
    <NewClass sheet={sheet}/>
  </section>
}

// A class that has no name of its own goes by its diameter.
fn name_for(typed: Str, from: Int) -> Text {
  if typed.is_blank() { "Ø{from}" } else { typed.trim() }
}

view ClassEntry(sheet: PriceTable, row: Size, class: Class) {
  fn change(name: Str, from: Int) {
    if from != class.from and sheet.has_class_from(from) { return refuse(:class_taken(from)) }
    own_name = if name == name_for("", class.from) { "" } else { name }
    store.change_prices(it => it.change_class(row, name_for(own_name, from), from))
    if store.terms.prices.row_for(from) is some(to) { @keys.move(row, to) }
  }

  <li class="entry">
    <TextField
      aria-label={say(:name_of_class(row + 1))}
      maxlength={max_name_length}
      text={class.name}
      on.enter={change(value, class.from)}
    />
    <NumberField
      quantity={:diameter}
      label={say(:start_of_class(class.name))}
      number={class.from}
      on.enter={change(class.name, value)}
    />
    <RemoveButton
      label={say(:remove_class(class.name))}
      on.remove={store.change_prices(it => it.remove_class(row))}
    />
  </li>
}

view NewClass(sheet: PriceTable) {
  var name = ""
  var start = ""

  fn submit() {
    from = read_or_refuse(:diameter, say(:new_class_start), @start) else return
    if sheet.has_class_from(from) { return refuse(:class_taken(from)) }
    store.change_prices(it => it.add_class(name_for(@name, from), from))
    (@name, @start) = ("", "")
  }

  <form class="entry" on.submit={submit()}>
    <TextDraft aria-label={say(:new_class_name)} maxlength={max_name_length} text={edit @name}/>
    <NumberDraft quantity={:diameter} label={say(:new_class_start)} text={edit @start}/>
    <AddButton label={say(:add_class)}/>
  </form>
}
