// Lengths as they're written and printed. Everywhere else, a length is an Int that counts
// thousandths of the sheet's unit, so that sums are exact.

pub const max_amount = 999_999_999

// A length that can be written on a sheet.
pub type Amount = Int where 0 <= it <= max_amount

type Thousandths = Decimal(3)

// `step` is the finest mark on a tape, to which a square root is rounded. `tolerance` is the
// largest gap that's put down to the tape, unless the sheet sets its own. Quantities are in meters
// or feet, and `scale` of the unit make one of those.
pub table Unit | step: Int | tolerance: Amount | scale: Int | length_name: Str | area_name: Str {
  mm           | 1000      | 20_000            | 1000       | "m"              | "m²"
  cm           | 100       | 2000              | 100        | "m"              | "m²"
  m            | 1         | 20                | 1          | "m"              | "m²"
  inches       | 125       | 750               | 12         | "ft"             | "sq ft"
}

// Reads digits with at most three decimal places, such as "412" or "4.125".
pub fn parse(written: Str) -> Amount? {
  (whole, fraction) = written.cut('.')
  places = fraction else "0"
  if places.size > 3 { return none }
  units = try Amount.of(try whole.parse_digits(10))
  thousandths = try Amount.of(try places.parse_digits(10))
  Amount.of(units * 1000 + thousandths * 10.pow(3 - places.size))
}

pub fn show(length: Int) -> Text { Thousandths.units(length).text().without_trailing_zeros() }

// `area` is in square thousandths of the unit.
pub fn Unit.show_area(self, area: F64) -> Text { "{@area_number(area)} {@area_name}" }

pub fn Unit.area_number(self, area: F64) -> Text {
  (area / 1_000_000.0 / F64(@scale.pow(2))).to_fixed(2)
}

pub fn Unit.exact_area_number(self, area: i128) -> Text {
  two_decimals(area, (1000 * @scale).pow(2))
}

pub fn Unit.length_number(self, length: i128) -> Text { two_decimals(length, 1000 * @scale) }

// Divides, and rounds a half up.
fn two_decimals(count: i128, divisor: Int) -> Text {
  require count >= 0 and divisor > 0

  hundredths = (200 * count + divisor) / (2 * divisor)
  "{hundredths / 100}.{Int(hundredths % 100).zero_pad(2)}"
}

expect parse("412") == 412_000 and parse("4.12") == 4120 and parse("0.125") == 125
expect parse(each("", ".", "4.", ".5", "-4", "+4", "4,5", "1.2.3", "1.2345", "1000000")) is none
expect Unit.cm.show_area(400_000.0 * 305_000.0) == "12.20 m²"
expect Unit.cm.length_number(1_310_500) == "13.11" and Unit.mm.length_number(4999) == "0.00"
expect Unit.inches.exact_area_number(12_000 * 12_600) == "1.05"

test "a printed length reads back the same" (length: Amount) {
  expect parse(show(length)) == length
}
