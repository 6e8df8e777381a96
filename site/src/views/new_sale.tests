import test_tabs { css, open_tab, role }
import ../helpers { enter, fussy_sale, open_sale, plain_sale, stored_sale, worth }

with test_tabs

const notice = css(".notice")

test "her own sale starts with no trunks, no offer and none of the made-up prices" {
  tab = open_tab("/")
  expect tab.is_visible(notice)
  tab.click("Log list")
  tab.click("Start my own sale")
  tab.click("With a blank price table")
  expect tab.is_visible("No trunks yet") and tab.value("The offer") == ""
  expect not tab.is_visible(notice)
  tab.click("Type them in")
  expect tab.value("A3, 2.00–2.90 m") == ""
  tab.click("Undo")
  expect worth(tab) == "Rp 3,247,125"
}

test "the next sale to the same buyer keeps his table" {
  tab = open_sale(Sale { ..plain_sale(), offer: 1000 })
  tab.click("New sale")
  tab.click("With the same buyer's table")
  expect tab.is_visible("No trunks yet") and tab.value("The offer") == ""
  tab.click("Buyer's table")
  expect tab.value("Thick, 2.00–2.90 m") == "6,000,000"
}

test "the next sale to the same buyer keeps his rounding, his grading and his saw" {
  tab = open_sale(fussy_sale())
  tab.click("New sale")
  tab.click("With the same buyer's table")
  expect stored_sale(tab) == Sale { terms: fussy_sale().terms }
}

test "the notice stays while a whole grade still has the example's prices" {
  tab = open_tab("/")
  tab.click("Buyer's table")
  enter(tab, "A3, 2.00–2.90 m", "6100000")
  expect tab.is_visible(notice) and not tab.is_visible("I've replaced them all")
}

test "the notice outlasts edits of every grade, until she says that the prices are the buyer's" {
  tab = open_tab("/")
  tab.click("Buyer's table")
  enter(tab, "A3, 2.00–2.90 m", "6100000")
  for (grade, share) in [("Grade B", "75"), ("Grade C", "45")] {
    tab.click(role(:tab, grade))
    enter(tab, "Share of the grade A price", share)
  }

  tab.reload()
  expect tab.is_visible(notice)
  tab.click("I've replaced them all")
  tab.click("Buyer's table")
  enter(tab, "A3, 2.00–2.90 m", "6200000")
  expect not tab.is_visible(notice)
}

test "the printed list still says that its prices are made up after a length is removed" {
  tab = open_tab("/")
  tab.click("Buyer's table")
  tab.click("Remove the band 1.00–1.90 m")
  tab.click("Log list")
  tab.set_printing(true)
  expect tab.texts(notice) == ["This sale has made-up prices, as an example."]
}

test "Cancel changes nothing, and the example can be brought back" {
  tab = open_sale(plain_sale())
  tab.click("New sale")
  tab.click("Cancel")
  expect worth(tab) == "Rp 1,096,000"
  tab.click("New sale")
  tab.click("With the example")
  expect worth(tab) == "Rp 3,247,125"
}
