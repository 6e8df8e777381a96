import test_tabs { BrowserTab }
import ../helpers { enter, open_prices, table_rows, worth }

with test_tabs

// The second piece runs from 2.01 to 4.08 m, and its thin end is 25.2 cm across.
fn second_row(tab: BrowserTab) -> Text {
  tab.click("Trunks")
  enter(tab, "Place of cut 2", "4.08")
  table_rows(tab)[1]
}

test "diameter is rounded as the table says, after the bark comes off" {
  tab = open_prices()
  tab.type("Bark taken off the diameter", "2 cm")
  tab.type("Diameter: which way to round", "to the nearest")
  tab.type("Diameter: step to round to", "2 cm")
  expect second_row(tab) == "2 2.01–4.08 2.07 2.00 24 Thin A 0.090 2,000,000 180,000"
}

test "length is rounded as the table says" {
  tab = open_prices()
  tab.type("Length: which way to round", "to the nearest")
  expect second_row(tab) == "2 2.01–4.08 2.07 2.10 25 Thin A 0.103 2,000,000 206,000"
}

test "volume is rounded as the table says, and shown with as many decimals" {
  tab = open_prices()
  tab.type("Volume: step to round to", "0.01 m³")
  expect second_row(tab) == "2 2.01–4.08 2.07 2.00 25 Thin A 0.09 2,000,000 180,000"
}

test "a wider saw takes more from the piece above each cut" {
  tab = open_prices()
  tab.type("Width of a saw cut", "3 cm")
  expect second_row(tab) == "2 2.03–4.08 2.05 2.00 25 Thin A 0.098 2,000,000 196,000"
}

test "the buyer decides what a defect does to the grade" {
  tab = open_prices()
  tab.type("Heart rot", "Grade B")
  tab.click("Trunks")
  tab.type("Kind of a new defect", "Heart rot")
  tab.type("Start of a new defect", "3")
  enter(tab, "End of a new defect", "3.1")
  expect second_row(tab) == "2 2.01–4.08 2.07 2.00 25 Thin B 0.098 1,000,000 98,000"
}

test "a grade that's chosen for one kind of defect goes to the logs with just that kind" {
  kinds = ["Slight bend", "Sharp bend", "Surface rot", "Heart rot"]
  chosen = each(0..4)
  tab = open_prices()
  for kind in kinds { tab.type(kind, "Grade A") }
  tab.type(kinds[chosen], "Grade B")
  for index, kind in kinds {
    expect tab.value(kind) == if index == chosen { "b" } else { "a" }
  }

  tab.click("Trunks")
  tab.type("Start of a new defect", "3")
  enter(tab, "End of a new defect", "3.1")
  for index, kind in kinds {
    tab.type("Kind of defect 1", kind)
    expect worth(tab) == if index == chosen { "Rp 998,000" } else { "Rp 1,096,000" }
  }
}
