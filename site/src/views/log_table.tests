import test_tabs { css }
import ../helpers { enter, open_sale, plain_sale, table_rows }

with test_tabs

test "each piece shows the figures behind its price, or why it has none" {
  tab = open_sale(plain_sale())
  enter(tab, "Place of a new cut", "5.5")
  expect table_rows(tab) == [
    "1 0.00–2.00 2.00 2.00 31 Thick A 0.150 6,000,000 900,000",
    "2 2.01–4.05 2.04 2.00 25 Thin A 0.098 2,000,000 196,000",
    "3 4.06–5.50 1.44 1.40 20 Thin A 0.043 1,000,000 43,000",
    "Waste 5.51–6.00 0.49 Too short",
  ]
}

test "a later trunk's logs carry on from the numbers of the one before" {
  var two = plain_sale()
  two.trunks.push(copy two.trunks[0])
  two.trunks[1].name = "Second"
  tab = open_sale(two)
  tab.click(css(".tile", showing: "Second"))
  expect tab.texts(css(".log-table .log-number")) == ["3", "4"]
  expect tab.texts(css(".piece-labels .log-number")) == ["3", "4"]
}
