// A table with a row for each piece of wood. It shows every figure that a price comes from, so that
// the grower and the buyer can check it on a calculator.
import fields
import locale
import extra/data_table
import ../rules/bill { Line, TrunkLines }
import ../rules/buyer { Buyer }
import ../rules/pieces { Piece }
import ../rules/prices { Grade }
import ../wording { grade_letter, in_cubic_metres, in_metres, refusal_reason }
import ../words { Say, say }

pub data Row {
  id: Text,
  number: Text = "",
  trunk: Text = "",
  span: Text,
  sawn: Text,
  length: Text = "",
  mean: Text = "",
  diameter: Text = "",
  class: Text = "",
  grade: Grade? = none,
  volume: Text = "",
  rate: Text = "",
  price: Text = "",
}

pub Row is fields.Fields

fn bare_row(trunk_name: Str, from: Int, to: Int) -> Row {
  Row {
    id: "{trunk_name} {from} {to}",
    trunk: trunk_name,
    span: "{in_metres(from)}–{in_metres(to)}",
    sawn: in_metres(to - from),
  }
}

pub fn log_row(line: Line, trunk_name: Str, terms: Buyer) -> Row {
  log = line.log
  Row {
    ..bare_row(trunk_name, line.from, line.to),
    id: "{line.number}",
    number: "{line.number}",
    length: in_metres(log.length),
    mean: if log.mean is some(mean) { "{mean}" } else { "" },
    diameter: "{log.diameter}",
    class: terms.prices.classes[log.row].name,
    grade: log.grade,
    volume: in_cubic_metres(log.volume, terms.scaling),
    rate: locale.number(log.rate),
    price: locale.number(log.price),
  }
}

// The rows for all of one trunk's pieces, where waste says why it isn't bought.
pub fn piece_rows(pieces: [Piece], lines: TrunkLines, terms: Buyer) -> List<Row> {
  pieces.map(piece => match piece.verdict {
    :log(_) => log_row(lines[piece.from], "", terms)
    :waste(why) => Row { ..bare_row("", piece.from, piece.to), class: refusal_reason(why) }
  })
}

fn columns(shows_trunk: Bool, shows_mean: Bool) -> List<data_table.Column> {
  [
    column("number", :number_column),
    column("trunk", :trunk, hidden: not shows_trunk),
    column("span", :span_column),
    column("sawn", :sawn_column, numeric: true),
    column("length", :length_column, numeric: true),
    column("mean", :mean_column, hidden: not shows_mean, numeric: true),
    column("diameter", :diameter_column, numeric: true),
    column("class", :class_column),
    column("grade", :grade_column),
    column("volume", :volume_column, numeric: true),
    column("rate", :rate_column, numeric: true),
    column("price", :price_column, numeric: true),
  ]
}

// The styles know a column by its class, such as `column-price`.
fn column(
  field: Str,
  heading: Say,
  hidden: Bool = false,
  numeric: Bool = false,
) -> data_table.Column {
  data_table.column(
    field,
    say(heading),
    sortable: false,
    hidden: hidden,
    numeric: numeric,
    cell_class: "column-{field}",
  )
}

pub view LogTable(
  rows: List<Row>,
  label: Str,
  shows_mean: Bool,
  shows_trunk: Bool = false,
  has_left_behind: Bool = false,
) {
  live table =
    data_table.table(rows, row => row.id, columns(shows_trunk, shows_mean), is_paged: false)

  <data_table.Table
    table={@table}
    label={label}
    empty={say(if has_left_behind { :all_left_behind } else { :no_logs })}
    cards={false}
    class="log-table"
    class.with-trunk={shows_trunk}
    class.with-mean={shows_mean}
  >
    // data_table's own heading doesn't take its column's class.
    view header(_, shown) {
      <th scope="col" class={shown.cell_class} class.numeric={shown.numeric}>{shown.label}</th>
    }
    view cell(row, field) {
      match field {
        "number" if row.number.is_empty() => <span class="muted">{say(:waste)}</span>
        "number" => <span class="log-number" data-grade={row.grade}>{row.number}</span>
        "grade" => if row.grade is some(grade) { {grade_letter(grade)} }
        "price" => <strong>{row.price}</strong>
        else => "{@table.cell_text(row, field)}"
      }
    }
  </data_table.Table>
}
