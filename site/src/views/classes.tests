import test_tabs { css }
import ../helpers { enter, open_prices, worth }

with test_tabs

test "a new class gets a row in its place, and takes over the logs that reach it" {
  tab = open_prices()
  enter(tab, "Diameter of a new class", "25")
  expect tab.texts(css(".price-grid .class"))
    == ["Thin 15–24 cm", "Ø25 25–29 cm", "Thick 30 cm and up"]
  expect worth(tab) == "Rp 900,000"
  enter(tab, "Ø25, 2.00–2.90 m", "3000000")
  expect worth(tab) == "Rp 1,194,000"
  tab.click("Remove class Ø25")
  expect worth(tab) == "Rp 1,096,000"
}

test "a class is renamed and moved, but not onto another" {
  tab = open_prices()
  enter(tab, "Name of class 2", "A3")
  enter(tab, "Least diameter of A3", "15")
  expect tab.is_visible("Another class already starts at 15 cm.")
  enter(tab, "Least diameter of A3", "32")
  expect tab.texts(css(".price-grid .class")) == ["Thin 15–31 cm", "A3 32 cm and up"]
  expect worth(tab) == "Rp 496,000"
}

test "the class that's changed or removed is the one in that row" {
  tab = open_prices()
  enter(tab, "Least diameter of Thin", "29")
  expect tab.texts(css(".price-grid .class")) == ["Thin 29 cm", "Thick 30 cm and up"]
  tab.click("Remove class Thin")
  expect tab.texts(css(".price-grid .class")) == ["Thick 30 cm and up"]
  expect worth(tab) == "Rp 900,000"
}

test "a class that's moved past another is still the one that's being edited" {
  tab = open_prices()
  tab.type("Least diameter of Thin", "40")
  for key in ["shift+tab", "X", "enter"] { tab.press(key) }
  expect tab.texts(css(".price-grid .class")) == ["Thick 30–39 cm", "X 40 cm and up"]
}

test "a class that goes by its diameter isn't listed under its old one" {
  tab = open_prices()
  enter(tab, "Diameter of a new class", "25")
  enter(tab, "Least diameter of Ø25", "28")
  expect tab.texts(css(".price-grid .class"))[1] == "Ø28 28–29 cm"
}

test "a class's name follows its diameter just when she hasn't given it one" {
  tab = open_prices()
  (typed, before, after) = each(("", "Ø15", "Ø40"), ("A1", "A1", "A1"), ("Ø16", "Ø16", "Ø16"))
  enter(tab, "Name of class 1", typed)
  enter(tab, "Least diameter of {before}", "40")
  expect tab.texts(css(".price-grid .class")) == ["Thick 30–39 cm", "{after} 40 cm and up"]
}
