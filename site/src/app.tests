import test_tabs { css, open_tab }
import ./helpers {
  cut_marks, enter, fill_in_new_trunk, open_desktop, open_sale, plain_sale, said_on_screen, stroke,
  worth,
}

test "the example's first trunk is drawn with its logs and its waste" with test_tabs {
  tab = open_tab("/")
  expect tab.count(css(".cutter .piece")) == 5
  expect tab.texts(css(".length-sum"))
    == ["7.86 m of logs + 0.04 m of saw cuts + 2.10 m of waste = 10.00 m"]
}

test "the steps in README.md give the figures that it shows" with test_tabs {
  tab = open_desktop()
  tab.click("Start my own sale")
  tab.click("With a blank price table")
  tab.click("Buyer's table")
  enter(tab, "A3, 2.00–2.90 m", "6,000,000")
  tab.click("Trunks")
  fill_in_new_trunk(tab, "5", "120", "100")
  tab.click("Add")
  stroke(tab, :mouse, 200)
  enter(tab, "The offer", "2,000,000")

  // That's 2.00 m at 35 cm and 2.90 m at 31 cm, or 0.192 m³ and 0.218 m³.
  expect worth(tab) == "Rp 2,460,000"
  expect said_on_screen(tab).starts_with("The offer is Rp 460,000 short.")

  // And this is 2.50 m at 35 cm and 2.40 m at 31 cm, or 0.240 m³ and 0.181 m³.
  tab.click("Use these cuts")
  expect cut_marks(tab) == ["2.50"] and worth(tab) == "Rp 2,526,000"
  tab.click("Log list")
  expect tab.texts(css(".totals dt"))[0] == "2 logs, 0.421 m³"
  expect tab.has_text(css(".totals p"), "It pays 79% of what these logs are worth.")
}

test "no screen is wider than a phone or a tablet" with test_tabs {
  tab = open_tab("/")
  tab.resize(each(360, 820), 800)
  for name in ["Buyer's table", "Log list", "Trunks"] {
    tab.click(name)
    expect not tab.overflows_horizontally(css("html, .log-table"))
  }
}

test "in Indonesian it's the same sale, with Indonesian numbers" with test_tabs {
  tab = open_sale(plain_sale())
  tab.click("Bahasa Indonesia")
  expect worth(tab) == "Rp 1.096.000" and cut_marks(tab) == ["2,00", "4,05"]
  enter(tab, "Tawaran borongan", "900.000")
  expect tab.value("Tawaran borongan") == "900.000" and tab.value("Panjang batang") == "6,00"
  expect tab.is_visible("Tawaran kurang Rp 196.000, hanya 82% dari nilai gelondong ini.")
  tab.click("English")
  expect tab.value("The offer") == "900,000"
}

test "the warnings are in Indonesian too" with test_tabs {
  tab = open_sale(plain_sale())
  tab.type("Best cuts at steps of", "25 cm")
  tab.click("Remove cut 1")
  tab.click("Buyer's table")
  enter(tab, "Longest of band 1", "1")
  enter(tab, "Longest of band 2", "2")
  tab.click("Bahasa Indonesia")
  enter(tab, "Panjang batang", "4")
  expect tab.has_text(css("body"), "Tanda pada Jati yang melewati ujung barunya terhapus.")
  expect tab.has_text(css(".offer"), "4,00 m kayu masih perlu dipotong, dan belum dihitung.")
  expect tab.has_text(css(".offer"), "Kelipatan 25 cm melewatkan gelondong 1,00 m dan 2,00 m, jadi")
  expect tab.is_visible("Pakai kelipatan 10 cm")
}

test "the keys undo and redo, and an entry that changes nothing is no step" with test_tabs {
  tab = open_sale(plain_sale())
  tab.press_in("Cut 1", "right")
  enter(tab, "Girth at 0.00 m", "120,0")
  tab.press_in("Cut 1", "ctrl+z")
  expect cut_marks(tab) == ["2.00", "4.05"] and tab.is_disabled("Undo")
  tab.press(each("ctrl+y", "ctrl+shift+z"))
  expect cut_marks(tab) == ["2.10", "4.05"]
}

test "work goes on when the browser can't save it, and the page says so" with test_tabs {
  tab = open_sale(plain_sale())
  tab.set_storage_full(true)
  tab.click("Remove cut 2")
  expect cut_marks(tab) == ["2.00"]
  expect tab.is_visible("Your changes couldn't be saved on this device.")
}

test "a saved sale that can't be read is reported, and the example is shown" with test_tabs {
  tab = open_tab("/")
  tab.store(each(:unsent, :local), "teak-sale", `{"trunks": [`)
  tab.reload()
  expect tab.is_visible("The sale that was saved here can't be read, so this is the example.")
}

test "clicking and typing at random breaks nothing" with test_tabs {
  set_time_limit(120s)
  open_tab("/").run_random_steps(80)
}

test "each field for a name keeps just as many letters as that name may have" with test_tabs {
  (button, field, kept) = each(
    ("Trunks", "Name of the trunk", 30),
    ("Add a trunk", "Name", 30),
    ("Buyer's table", "Name of class 1", 12),
    ("Buyer's table", "Name of a new class", 12),
    ("Log list", "Grower", 60),
    ("Log list", "Buyer", 60),
  )

  tab = open_desktop()
  tab.click(button)
  tab.type(field, "w".repeat(70))
  expect tab.value(field) == "w".repeat(kept)
}
