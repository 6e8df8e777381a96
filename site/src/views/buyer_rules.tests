import test_tabs { BrowserTab }
import ../helpers { add_defect, enter, open_prices, plain_sale, stored_sale, table_rows, worth }

with test_tabs

// Each field, what's chosen in it, and the value that it then has.
const fussy_choices = [
  ("Diameter: which way to round", "to the nearest", "nearest"),
  ("Diameter: step to round to", "2 cm", "2"),
  ("Length: step to round to", "5 cm", "5"),
  ("Length: which way to round", "to the nearest", "nearest"),
  ("Volume: which way to round", "to the nearest", "nearest"),
  ("Volume: step to round to", "0.01 m³", "100"),
  ("Bark taken off the diameter", "3 cm", "3"),
  ("Width of a saw cut", "4 cm", "4"),
]

// The second piece runs from 2.01 to 4.08 m, and its thin end is 25.2 cm across.
fn second_row(tab: BrowserTab) -> Text {
  tab.click("Trunks")
  enter(tab, "Place of cut 2", "4.08")
  table_rows(tab)[1]
}

test "diameter is rounded as the table says, after the bark comes off" {
  tab = open_prices()
  tab.type("Bark taken off the diameter", "2 cm")
  tab.type("Diameter: which way to round", "to the nearest")
  tab.type("Diameter: step to round to", "2 cm")
  expect second_row(tab) == "2 2.01–4.08 2.07 2.00 24 Thin A 0.090 2,000,000 180,000"
}

test "length is rounded as the table says" {
  tab = open_prices()
  tab.type("Length: which way to round", "to the nearest")
  expect second_row(tab) == "2 2.01–4.08 2.07 2.10 25 Thin A 0.103 2,000,000 206,000"
}

test "volume is rounded as the table says, and shown with as many decimals" {
  tab = open_prices()
  tab.type("Volume: step to round to", "0.01 m³")
  expect second_row(tab) == "2 2.01–4.08 2.07 2.00 25 Thin A 0.09 2,000,000 180,000"
}

test "volume is rounded to the nearest, whether the direction or the step is chosen first" {
  tab = open_prices()
  choices = [
    ("Volume: which way to round", "to the nearest"),
    ("Volume: step to round to", "0.01 m³"),
  ]
  first = each(0, 1)
  for (field, choice) in [choices[first], choices[1 - first]] { tab.type(field, choice) }

  // 2 m at 25 cm is 0.098175 m³.
  expect second_row(tab) == "2 2.01–4.08 2.07 2.00 25 Thin A 0.10 2,000,000 200,000"
}

test "each choice changes its own rule and no other, and is shown again after a reload" {
  tab = open_prices()
  var wanted = plain_sale()
  for (field, choice, shown) in fussy_choices {
    tab.type(field, choice)
    edit terms = wanted.terms
    match field {
      "Diameter: which way to round" => terms.scaling.diameter.direction = :nearest
      "Diameter: step to round to" => terms.scaling.diameter.step = 2
      "Length: which way to round" => terms.scaling.length.direction = :nearest
      "Length: step to round to" => terms.scaling.length.step = 5
      "Volume: which way to round" => terms.scaling.volume.direction = :nearest
      "Volume: step to round to" => terms.scaling.volume.step = 100
      "Bark taken off the diameter" => terms.scaling.bark = 3
      else => terms.kerf = 4
    }

    expect stored_sale(tab) == wanted and tab.value(field) == shown
  }

  tab.reload()
  tab.click("Buyer's table")
  for (field, _, shown) in fussy_choices { expect tab.value(field) == shown }
}

test "a wider saw takes more from the piece above each cut" {
  tab = open_prices()
  tab.type("Width of a saw cut", "3 cm")
  expect second_row(tab) == "2 2.03–4.08 2.05 2.00 25 Thin A 0.098 2,000,000 196,000"
}

test "the buyer decides what a defect does to the grade" {
  tab = open_prices()
  tab.type("Heart rot", "Grade B")
  tab.click("Trunks")
  add_defect(tab, "Heart rot", "3", "3.1")
  expect second_row(tab) == "2 2.01–4.08 2.07 2.00 25 Thin B 0.098 1,000,000 98,000"
}

test "a grade that's chosen for one kind of defect goes to the logs with just that kind" {
  set_time_limit(120s)
  kinds = ["Slight bend", "Sharp bend", "Surface rot", "Heart rot"]
  chosen = each(0..4)
  tab = open_prices()
  for kind in kinds { tab.type(kind, "Grade A") }
  tab.type(kinds[chosen], "Grade B")
  for index, kind in kinds {
    expect tab.value(kind) == if index == chosen { "b" } else { "a" }
  }

  tab.click("Trunks")
  add_defect(tab, "Slight bend", "3", "3.1")
  for index, kind in kinds {
    tab.type("Kind of defect 1", kind)
    expect worth(tab) == if index == chosen { "Rp 998,000" } else { "Rp 1,096,000" }
  }
}
