import ./sale { Offer }

test "metres are read with either decimal mark" {
  expect Quantity.place.read(each("2.5", "2,5", " 2.50 ", "02,50")) == 250
  expect Quantity.place.read(".05") == 5
  expect Quantity.place.read("12") == 1200
  expect Quantity.girth.read("94,5") == 945
}

test "a length that's unclear or out of range is refused" {
  expect Quantity.place.read(each("", ".", "-1", "1.500", "1.2.", "2 m", "1e2", "40.01", "250"))
    is none
  expect Quantity.length.read("0") is none
  expect Quantity.girth.read("1.2") is none
}

test "rupiah are read with any mark between the thousands" {
  typed = each("1500000", "1.500.000", "1,500,000", "1 500 000", "Rp 1.500.000", "rp1500000")
  expect Quantity.offer.read(typed) == 1_500_000
}

test "rupiah that might have decimals are refused" {
  typed = each("1,5", "1.500,00", "1500.000", ".500", "0", "Rp", "99999999999999999999999")
  expect Quantity.offer.read(typed) is none
}

test "any place reads back as it's written" (cm: u16) {
  expect Quantity.place.read("{cm / 100}.{(cm % 100).zero_pad(2)}")
    == if cm <= 4000 { some(Int(cm)) } else { none }
}

test "any girth reads back as it's written" {
  for mm in 0..=10_001 {
    expect Quantity.girth.read("{mm / 10},{mm % 10}")
      == if mm is 100..=10_000 { some(mm) } else { none }
  }
}

test "any offer reads back with either mark between its thousands" (amount: Offer) {
  expect Quantity.offer.read(amount.with_commas().replace(",", each(",", ".", ""))) == amount
}

test "a cost is whole rupiah, from nothing to a hundred million" {
  expect Quantity.cost.read("0") == 0 and Quantity.cost.read("Rp 100.000.000") == 100_000_000
  expect Quantity.cost.read(each("-5", "abc", "100,000,001", "7.5", "Rp")) is none
}
