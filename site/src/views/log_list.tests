import test_tabs { BrowserTab, css }
import ../helpers { enter, fussy_sale, open_sale, plain_sale, print_on_a4, stored_sale, table_rows }
import ../rules/fixtures { plain_stem }
import ../rules/prices { Band }
import ../rules/rounding { Rounding }
import ../rules/sale { Sale }
import ../rules/stem { Stem }

with test_tabs

// The second trunk has waste at the butt, so its one log is its second piece.
fn open_list() -> BrowserTab {
  var two = Sale { ..plain_sale(), offer: 1_500_000 }
  two.trunks.push(Trunk("Second", plain_stem()))
  two.trunks[1].set_cuts([50, 251])
  tab = open_sale(two)
  tab.click("Log list")
  tab
}

test "every log is listed once with its number, and the total is set against the offer" {
  tab = open_list()
  expect table_rows(tab) == [
    "1 Jati 0.00–2.00 2.00 2.00 31 Thick A 0.150 6,000,000 900,000",
    "2 Jati 2.01–4.05 2.04 2.00 25 Thin A 0.098 2,000,000 196,000",
    "3 Second 0.51–2.51 2.00 2.00 30 Thick A 0.141 6,000,000 846,000",
  ]

  expect tab.texts(css(".totals dt, .totals dd, .totals p")) == [
    "3 logs, 0.389 m³",
    "Rp 1,942,000",
    "The offer",
    "Rp 1,500,000",
    "The offer is Rp 442,000 short. It pays 77% of what these logs are worth."
      + " 3.48 m of wood is still to cut, and isn't counted. Better cuts would add Rp 586,000.",
  ]
}

test "each trunk's plan says where to cut, and accounts for its whole length" {
  tab = open_list()
  expect tab.texts(css(".plan h4")) == ["Jati Rp 1,096,000", "Second Rp 846,000"]
  expect tab.texts(css(".plan .log-number")) == ["1", "2", "3"]
  expect tab.texts(css(".plan .places")).last() == "Cut at 0.50 · 2.51 m from the butt."
  expect tab.texts(css(".plan .length-sum")).last()
    == "2.00 m of logs + 0.02 m of saw cuts + 3.98 m of waste = 6.00 m"
}

test "a trunk with one cut or none has a plan too, with its own length" {
  var few = Sale {
    ..plain_sale(),
    trunks: [Trunk("Once", plain_stem()), Trunk("Whole", Stem(250, 1100, 1000))],
  }

  few.trunks[0].add_cut(200)
  tab = open_sale(few)
  tab.click("Log list")
  expect tab.texts(css(".plan .places"))
    == ["Cut at 2.00 m from the butt.", "This trunk isn't cut."]
  expect tab.texts(css(".plan .length-sum")) == [
    "2.00 m of logs + 0.01 m of saw cuts + 3.99 m of waste = 6.00 m",
    "2.50 m of logs + 0.00 m of saw cuts + 0.00 m of waste = 2.50 m",
  ]
}

test "the grower's name and the buyer's are each saved as their own" {
  tab = open_list()
  enter(tab, "Grower", "Bu Sri")
  enter(tab, "Buyer", "Pak Joko")
  expect stored_sale(tab)?.grower_name == "Bu Sri" and stored_sale(tab)?.buyer_name == "Pak Joko"
  tab.click("Undo")
  expect tab.value("Grower") == "Bu Sri" and tab.value("Buyer") == ""
}

test "the largest logs at the highest price are still exact to the rupiah" {
  giant = Stem(4000, 10_000, 10_000)
  var huge = Sale { ..plain_sale(), offer: 1_000_000_000_000, step: 50, trunks: [] }
  for name in ["One", "Two", "Three", "Four"] { huge.trunks.push(Trunk(name, giant)) }
  huge.terms.prices.change_band(1, Band { shortest: 200, longest: 4000 })
  huge.terms.prices.set_rate(1, 1, :a, 999_999_999)
  huge.terms.scaling.volume.step = 1
  tab = open_sale(huge)
  tab.click("Log list")

  // 0.7854 × 3.18² × 40 is 317.69116 m³.
  expect table_rows(tab)[0]
    == "1 One 0.00–40.00 40.00 40.00 318 Thick A 317.6911 999,999,999 317,691,099,682"
  expect tab.texts(css(".totals dd, .totals p")) == [
    "Rp 1,270,764,398,728",
    "Rp 1,000,000,000,000",
    "The offer is Rp 270,764,398,728 short. It pays 78% of what these logs are worth.",
  ]
}

test "the small print gives the buyer's rules" {
  var picky = plain_sale()
  picky.terms.scaling.diameter = Rounding { direction: :nearest, step: 2 }
  picky.terms.scaling.bark = 3
  tab = open_sale(picky)
  tab.click("Log list")
  expect tab.texts(css(".small-print li")) == [
    "Diameter: to the nearest 2 cm",
    "Length: down to 10 cm",
    "Volume: down to 0.001 m³",
    "Bark taken off the diameter: 3 cm",
    "Width of a saw cut: 1 cm",
    "Slight bend: Grade B",
    "Sharp bend: Grade C",
    "Surface rot: Grade C",
    "Heart rot: Rejected",
  ]
}

test "the small print gives each size its own direction, and each defect its own grade" {
  var fussy = fussy_sale()
  var directions = ["to the nearest"; 3]
  odd_one = each(0..3)
  directions[odd_one] = "down to"
  match odd_one {
    0 => fussy.terms.scaling.diameter.direction = :down
    1 => fussy.terms.scaling.length.direction = :down
    else => fussy.terms.scaling.volume.direction = :down
  }

  tab = open_sale(fussy)
  tab.click("Log list")
  expect tab.texts(css(".small-print li")) == [
    "Diameter: {directions[0]} 2 cm",
    "Length: {directions[1]} 5 cm",
    "Volume: {directions[2]} 0.01 m³",
    "Bark taken off the diameter: 3 cm",
    "Width of a saw cut: 4 cm",
    "Slight bend: Grade A",
    "Sharp bend: Grade B",
    "Surface rot: Rejected",
    "Heart rot: Grade C",
  ]
}

test "on paper there's the list with its names, and none of the controls" {
  tab = open_list()
  enter(tab, "Grower", "Bu Sri")
  expect tab.is_visible("Print") and tab.is_visible(css(".offer")) and tab.is_visible("Undo")
  expect not tab.overflows_horizontally(css(".log-table"))
  tab.resize(700, 1000)
  tab.set_printing(true)
  expect not (tab.is_visible("Print") or tab.is_visible(css(".offer")) or tab.is_visible("Undo"))
  expect table_rows(tab).size == 3 and tab.texts(css(".parties p")).first() == "Bu Sri"
  expect not tab.overflows_horizontally(css("html, .log-table"))
}

test "a long name is printed whole" {
  name = "Raden Ayu Siti Nurhaliza Wulandari Kusumaningrum Hadiningrat"
  tab = open_list()
  enter(tab, "Grower", name)
  enter(tab, "Buyer", name)
  print_on_a4(tab)
  expect not tab.overflows_horizontally(css("html, .parties *"))
  expect tab.texts(css(".parties > *")) == ["Grower {name}", "Buyer {name}"]
}

test "nothing on paper is cut off, with every name as long as its field allows" {
  letters = each("WWWWWW", "Wulan ", "Kusuma")
  var wordy = Sale {
    ..plain_sale(),
    grower_name: letters.repeat(10),
    buyer_name: letters.repeat(10),
  }

  wordy.trunks[0].name = letters.repeat(5)
  wordy.terms.prices.change_class(1, letters.repeat(2), 30)
  wordy.terms.scaling.volume_at = each(:thinner_end, :mean)
  tab = open_sale(wordy)
  tab.click("Log list")
  print_on_a4(tab)
  expect not tab.overflows_horizontally(css(".log-table"))
  expect not tab.overflows_horizontally(css("html, .sheet :is(input, p, td, h4)"))
}

test "a name that's still being typed is printed, and a blank one has a line to write on" {
  tab = open_list()
  tab.type("Grower", "Bu Sri")
  print_on_a4(tab)
  expect tab.texts(css(".parties > *")) == ["Grower Bu Sri", "Buyer"]
  lines = tab.bounding_boxes(css(".parties p"))
  expect lines.size == 2 and lines.all(line => line.width > 250.0 and line.height > 30.0)
}

test "a long list is printed whole" {
  var many = plain_sale()
  for number in 2..=60 {
    many.trunks.push(copy many.trunks[0])
    many.trunks[number - 1].name = "Jati {number}"
  }

  tab = open_sale(many)
  tab.click("Log list")
  tab.set_printing(true)
  expect tab.count(css(".log-table .log-number")) == 120
}

test "a sale with no logs says so" {
  tab = open_sale(Sale { ..plain_sale(), trunks: [] })
  tab.click("Log list")
  expect tab.is_visible("No piece has a price yet.")
}
