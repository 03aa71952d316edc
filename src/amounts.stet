// Lengths as they're written and printed. Everywhere else, a length is an Int that counts
// thousandths of the sheet's unit, so that sums are exact.

pub const max_amount = 999_999_999

// A length that can be written on a sheet.
pub type Amount = Int where 0 <= it <= max_amount

type Thousandths = Decimal(3)

// `step` is the finest mark on a tape, to which a square root is rounded. `tolerance` is the
// largest gap that's put down to the tape, unless the sheet sets its own.
pub table Unit | step: Int | tolerance: Amount | area_name: Str | squares_per_area: F64 {
  mm           | 1000      | 20_000            | "m²"           | 1_000_000.0
  cm           | 100       | 2000              | "m²"           | 10_000.0
  m            | 1         | 20                | "m²"           | 1.0
  inches       | 125       | 750               | "sq ft"        | 144.0
}

// Reads digits with at most three decimal places, such as "412" or "4.125".
pub fn parse(written: Str) -> Amount? {
  (whole, fraction) = written.cut('.')
  places = fraction else "0"
  if places.size > 3 { return none }
  units = try Amount.of(try whole.parse_digits(10))
  thousandths = try Amount.of(try places.parse_digits(10))
  Amount.of(units * 1000 + thousandths * 10.pow(3 - places.size))
}

pub fn show(length: Int) -> Text { Thousandths.units(length).text().without_trailing_zeros() }

// `area` is in square thousandths of the unit.
pub fn Unit.show_area(self, area: F64) -> Text {
  "{(area / 1_000_000.0 / @squares_per_area).to_fixed(2)} {@area_name}"
}

expect parse("412") == 412_000 and parse("4.12") == 4120 and parse("0.125") == 125
expect parse(each("", ".", "4.", ".5", "-4", "+4", "4,5", "1.2.3", "1.2345", "1000000")) is none
expect Unit.cm.show_area(400_000.0 * 305_000.0) == "12.20 m²"

test "a printed length reads back the same" (length: Amount) {
  expect parse(show(length)) == length
}
