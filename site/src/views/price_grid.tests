import test_tabs { css }
import ../helpers { enter, open_prices, stored_sale, worth }
import ../rules/prices { Cell }

with test_tabs

test "a price reprices just the logs of its class, length and grade" {
  tab = open_prices()
  expect tab.texts(css(".price-grid .class")) == ["Thin 15–29 cm", "Thick 30 cm and up"]
  expect tab.value("Thick, 1.00–1.50 m") == "4,000,000"
  enter(tab, "Thin, 2.00–2.90 m", "3.000.000")
  expect worth(tab) == "Rp 1,194,000"
  tab.click("Grade B")
  expect tab.value("Thin, 2.00–2.90 m") == "1,000,000"
  enter(tab, "Thick, 2.00–2.90 m", "1")
  expect worth(tab) == "Rp 1,194,000"
}

test "a blank price means that such logs aren't bought" {
  tab = open_prices()
  enter(tab, "Thick, 2.00–2.90 m", "")
  expect worth(tab) == "Rp 196,000"
}

test "a price that can't be read leaves the old one" {
  tab = open_prices()
  enter(tab, "Thick, 2.00–2.90 m", "6,5")
  expect tab.value("Thick, 2.00–2.90 m") == "6,000,000" and tab.is_disabled("Undo")
}

test "a price that's still being typed goes to the grade that it was typed under" {
  tab = open_prices()
  tab.type("Thick, 2.00–2.90 m", "5000000")
  tab.click("Grade B")
  expect tab.value("Thick, 2.00–2.90 m") == "3,000,000" and worth(tab) == "Rp 946,000"
}

test "a lower grade is filled in from grade A" {
  tab = open_prices()
  tab.click("Grade C")
  expect tab.value("Thick, 2.00–2.90 m") == ""
  enter(tab, "Share of the grade A price", "40")
  expect tab.value("Thick, 2.00–2.90 m") == "2,400,000"
  expect tab.value("Thin, 1.00–1.50 m") == "400,000"
}

test "a price that's typed or filled in under one grade leaves the other grades alone" {
  tab = open_prices()
  tab.click("Grade C")
  enter(tab, "Thick, 1.00–1.50 m", "700000")
  tab.click("Grade B")
  expect tab.value("Thick, 1.00–1.50 m") == "2,000,000"
  enter(tab, "Share of the grade A price", "80")
  expect stored_sale(tab).map(it => it.terms.prices.classes[1].cells)
    == [Cell { a: 4_000_000, b: 3_200_000, c: 700_000 }, Cell { a: 6_000_000, b: 4_800_000 }]
}
