// The buyer's prices for one grade at a time, laid out as they would be on his own sheet.
import fields
import extra/data_table
import widgets/tabs
import ../rules/prices { Grade, PriceTable }
import ../store
import ../wording { band_range, class_range, grade_name }
import ../words { say }
import ./number_fields { NumberDraft, NumberField, read_or_refuse }

const priced_grades: List<Grade> = [:a, :b, :c]

data ClassRow { position: Size }

ClassRow is fields.Fields

pub view PriceGrid(sheet: PriceTable) {
  var grade = Grade.a

  <section class="card entries price-grid">
    <h3>{say(:prices_title)}</h3>
    <p>{say(:prices_hint)}</p>
    <tabs.Tabs
      id="grades"
      aria-label={say(:grade_column)}
      items={priced_grades}
      selected={@grade}
      on.select={@grade = value}
    >
      view label(choice) {
        <span class="swatch" data-grade={choice.name}></span>
        {grade_name(choice)}
      }
    </tabs.Tabs>
    <tabs.Panel id="grades">
      <Rates key={@grade} sheet={sheet} grade={@grade}/>
      if @grade != :a { <FillFromBest key={@grade} grade={@grade}/> }
    </tabs.Panel>
  </section>
}

fn class_rows(sheet: PriceTable) -> List<ClassRow> {
  List.filled_by(sheet.classes.size, position => ClassRow { position })
}

// A band's column is named by its position.
fn columns(sheet: PriceTable) -> List<data_table.Column> {
  var found: List<data_table.Column> = [
    data_table.column("class", say(:thickness), sortable: false, has_data: false),
  ]
  for column, band in sheet.bands {
    found.push(data_table.column("{column}", band_range(band), sortable: false, has_data: false))
  }

  found
}

view Rates(sheet: PriceTable, grade: Grade) {
  live table =
    data_table.table(class_rows(sheet), row => "{row.position}", columns(sheet), is_paged: false)

  <data_table.Table table={@table} label={grade_name(grade)} empty={say(:no_classes)}>
    view cell(row, field) {
      class = sheet.classes.get(row.position) else return
      if field.to_int() is some(column) {
        <RateField sheet={sheet} row={row.position} column={column} grade={grade}/>
      } else {
        <span class="class">
          <strong>{class.name}</strong>" {class_range(sheet, row.position)}"
        </span>
      }
    }
  </data_table.Table>
}

view RateField(sheet: PriceTable, row: Size, column: Size, grade: Grade) {
  fn set(rate: Int?) {
    store.change_prices(it => it.set_rate(row, column, grade, rate))
  }

  class = sheet.classes.get(row) else return
  band = sheet.bands.get(column) else return

  <NumberField
    quantity={:rate}
    label="{class.name}, {band_range(band)}"
    number={sheet.rate(row, column, grade)}
    is_optional
    placeholder={say(:not_bought)}
    on.enter={set(value)}
    on.clear={set(none)}
  />
}

view FillFromBest(grade: Grade) {
  var typed = ""
  var entered = ""

  fn fill() {
    percent = read_or_refuse(:percent, say(:share_of_best), @typed) else return
    store.change_prices(it => it.fill_from_best(grade, percent))
    @entered = @typed
  }

  <form class="fill" on.submit={fill()}>
    <span>{say(:fill_hint)}</span>
    <NumberDraft
      quantity={:percent}
      label={say(:share_of_best)}
      text={edit @typed}
      entered={@entered}
    />
    <button>{say(:fill)}</button>
  </form>
}
