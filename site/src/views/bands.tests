import test_tabs { css }
import ../helpers { enter, open_prices, worth }

with test_tabs

test "a single new length gets a column, and turns an offcut into a log" {
  tab = open_prices()
  enter(tab, "Shortest of a new band", "1.9")
  expect tab.texts(css(".price-grid thead th")).has("1.90 m")
  expect tab.value("Thin, 2.00–2.90 m") == "2,000,000"

  // The top piece is 19 cm across, so it's 0.053 m³.
  enter(tab, "Thin, 1.90 m", "1000000")
  expect worth(tab) == "Rp 1,149,000"
  tab.click("Remove the band 2.00–2.90 m")
  expect worth(tab) == "Rp 53,000"
}

test "bands can't overlap or run backward" {
  tab = open_prices()
  enter(tab, "Longest of band 1", "2")
  expect tab.is_visible("A length can only be in one band.")
  tab.type("Shortest of a new band", "5")
  enter(tab, "Longest of a new band", "4")
  expect tab.is_visible("The shortest length can't be more than the longest.")
  expect tab.is_disabled("Undo")
}

test "a band is moved up by typing its shortest length first" {
  tab = open_prices()
  enter(tab, "Shortest of band 2", "3")
  enter(tab, "Longest of band 2", "4")
  expect tab.value("Thick, 3.00–4.00 m") == "6,000,000"
}

test "a band that no rounded length can fall in gets a warning" {
  tab = open_prices()
  enter(tab, "Shortest of a new band", "3.05")
  warning = "No log can count as 3.05 m, since lengths are rounded to 10 cm."
  expect tab.is_visible(warning)
  tab.type("Length: step to round to", "5 cm")
  expect tab.count(css(".alert.warning")) == 0
}

test "the band that's changed or removed is the one in that row" {
  tab = open_prices()
  enter(tab, "Longest of band 1", "1.7")
  expect tab.texts(css(".price-grid thead th"))[1..] == ["1.00–1.70 m", "2.00–2.90 m"]
  tab.click("Remove the band 1.00–1.70 m")
  expect tab.texts(css(".price-grid thead th"))[1..] == ["2.00–2.90 m"]
  expect worth(tab) == "Rp 1,096,000"
}
