// Reads the numbers that a person types. Indonesians write 2,5 m and Rp 1.500.000 where others
// write 2.5 m and Rp 1,500,000, so both are read, and anything that could be either is refused.
import ./costs { max_cost }
import ./prices { max_diameter, max_rate }
import ./sale { max_offer }
import ./stem { max_girth, max_length, min_girth }

// A value is a whole number of the unit that its last decimal place counts.
pub table Quantity | decimals: Int | least: Int | most: Int {
  place            | 2             | 0          | max_length
  length           | 2             | 1          | max_length
  girth            | 1             | min_girth  | max_girth
  diameter         | 0             | 1          | max_diameter
  percent          | 0             | 1          | 100
  rate             | 0             | 1          | max_rate
  offer            | 0             | 1          | max_offer
  cost             | 0             | 0          | max_cost
}

pub fn Quantity.read(self, typed: Str) -> Int? {
  claim if result is some(value) { @least <= value <= @most }

  value = try if self is :rate | :offer | :cost {
    read_rupiah(typed)
  } else {
    read_decimal(typed, @decimals)
  }

  if @least <= value <= @most { value } else { none }
}

fn read_decimal(typed: Str, decimals: Int) -> Int? {
  plain = typed.trim().replace(",", ".")
  (whole, rest) = plain.cut('.')
  fraction = rest else ""
  if fraction.size > decimals or whole.size + fraction.size == 0 { return none }
  "{whole}{fraction}{"0".repeat(decimals - fraction.size)}".parse_digits(10)
}

// Marks between the digits have to set off thousands, so 1.500,00 isn't read as 150,000.
fn read_rupiah(typed: Str) -> Int? {
  lower = typed.trim().lower_ascii()
  digits = (lower.strip_prefix("rp") else lower).trim().replace(",", ".").replace(" ", ".")
  groups = digits.split('.').list()
  if groups.size > 1 and (groups[0].size is not 1..=3 or groups[1..].any(it => it.size != 3)) {
    return none
  }

  groups.join("").parse_digits(10)
}
