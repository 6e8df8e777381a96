// Turns the rules' values into text, in the reader's language.
import locale
import ./rules/buyer { Refusal }
import ./rules/costs { CostKind }
import ./rules/prices { Band, Grade, PriceTable }
import ./rules/rounding { Direction, Scaling }
import ./rules/stem { DefectKind }
import ./words { say }

pub fn rupiah(amount: Int) -> Text {
  "{if amount < 0 { "−" } else { "" }}Rp {locale.number(amount.abs())}"
}

pub fn in_metres(cm: Int) -> Text { locale.number(F64(cm) / 100.0, decimals: 2) }
pub fn metres(cm: Int) -> Text { "{in_metres(cm)} m" }

// A volume has as many decimals as the buyer rounds it to.
pub fn in_cubic_metres(volume: Int, scaling: Scaling) -> Text {
  step = scaling.volume.step
  decimals = if step % 100 == 0 { 2 } else if step % 10 == 0 { 3 } else { 4 }
  locale.number(F64(volume) / 10_000.0, decimals: decimals)
}

pub fn cubic_metres(volume: Int, scaling: Scaling) -> Text {
  "{in_cubic_metres(volume, scaling)} m³"
}

pub fn grade_letter(grade: Grade) -> Text { grade.name.upper_ascii() }

pub fn defect_name(kind: DefectKind) -> Text {
  say(match kind {
    :slight_bend => :slight_bend
    :sharp_bend => :sharp_bend
    :surface_rot => :surface_rot
    :heart_rot => :heart_rot
  })
}

pub fn refusal_reason(refusal: Refusal) -> Text {
  say(match refusal {
    :too_short => :too_short
    :too_long => :too_long
    :between_lengths => :between_lengths
    :too_thin => :too_thin
    :defective => :defective
    :no_price => :no_price
    :not_worth_hauling => :not_worth_hauling
  })
}

pub fn cost_name(kind: CostKind) -> Text {
  say(match kind {
    :felling => :felling
    :sawing => :sawing
    :loading => :loading
    :hauling => :hauling
    :papers => :papers
  })
}

pub fn grade_name(grade: Grade) -> Text {
  say(if grade == :rejected { :rejected } else { :grade(grade_letter(grade)) })
}

pub fn band_range(band: Band) -> Text {
  if band.shortest == band.longest { return metres(band.longest) }
  "{in_metres(band.shortest)}–{metres(band.longest)}"
}

// Unlike locale.list, this puts no comma before the "and".
pub fn listing(items: [Text]) -> Text {
  if items.size < 2 { return items.join("") }
  say(:and_last(items[..items.size - 1].join(", "), items[items.size - 1]))
}

pub fn class_range(sheet: PriceTable, row: Size) -> Text {
  from = sheet.classes[row].from
  next = sheet.classes.get(row + 1) else return say(:and_up("{from} cm"))
  if next.from == from + 1 { "{from} cm" } else { "{from}–{next.from - 1} cm" }
}

pub fn volume_rule(scaling: Scaling) -> Text {
  say(if scaling.volume_at == :mean { :mean_hint } else { :thinner_end_hint })
}

pub fn direction_name(direction: Direction) -> Text {
  say(if direction == :down { :round_down } else { :round_to_nearest })
}

pub fn volume_step(step: Int) -> Text {
  "{locale.number(F64(step) / 10_000.0, max_decimals: 4)} m³"
}
