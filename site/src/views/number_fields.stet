// Fields for numbers. They say what's wrong with an entry in a toast.
import locale
import ../rules/entry { Quantity }
import ./text_fields { TextDraft, TextField, refuse }

table unit(quantity: Quantity) -> Str {
  :place or :length        => "m"
  :girth or :diameter      => "cm"
  :percent                 => "%"
  :rate or :offer or :cost => "Rp"
}

// Only rupiah have their thousands set off, since a girth of "1,000" wouldn't read back.
fn written(quantity: Quantity, value: Int) -> Text {
  mark = locale.decimal_mark()
  match quantity {
    :place | :length => "{value / 100}{mark}{(value % 100).zero_pad(2)}"
    :girth => if value % 10 == 0 { "{value / 10}" } else { "{value / 10}{mark}{value % 10}" }
    :diameter | :percent => "{value}"
    :rate | :offer | :cost => locale.number(value)
  }
}

pub fn read_or_refuse(quantity: Quantity, label: Str, typed: Str) -> Int? {
  value = quantity.read(typed)
  if value is none {
    (least, most) = (written(quantity, quantity.least), written(quantity, quantity.most))
    refuse(:number_needed(label, least, most, unit(quantity)))
  }

  value
}

// Shows a value of the sale. If an entry is refused, the field goes back to that value.
pub view NumberField(
  quantity: Quantity,
  label: Str,
  number: Int?,
  on.enter: Int,
  on.clear,
  is_optional: Bool = false,
  placeholder: Str = "",
) {
  fn enter(typed: Str) {
    if is_optional and typed.is_blank() { return on.clear() }
    on.enter(read_or_refuse(quantity, label, typed) else return)
  }

  <WithUnit quantity={quantity}>
    <TextField
      class="digits"
      inputmode="decimal"
      autocomplete="off"
      aria-label={label}
      placeholder={placeholder}
      text={number.map(it => written(quantity, it)) else ""}
      on.enter={enter(value)}
    />
  </WithUnit>
}

// A TextDraft for a number, which its form reads with `read_or_refuse`.
pub view NumberDraft(quantity: Quantity, label: Str, edit text: Text, entered: Str = "", ...input) {
  <WithUnit quantity={quantity}>
    <TextDraft
      class="digits"
      inputmode="decimal"
      autocomplete="off"
      aria-label={label}
      text={edit @text}
      entered={entered}
      ...
    />
  </WithUnit>
}

view WithUnit(quantity: Quantity, children: view()) {
  is_money = quantity is :rate | :offer | :cost

  <span class="input number-field" class.money={is_money}>
    if is_money { <span class="unit">{unit(quantity)}</span> }
    children()
    if not is_money { <span class="unit">{unit(quantity)}</span> }
  </span>
}
