// Lengths as they're written and printed. Everywhere else, a length is an Int that counts
// half-thousandths of the sheet's unit, so that sums of decimals and of sixteenths are exact.
part forms

pub const thousandth = 2
const per_unit = 1000 * thousandth
const per_foot = 12 * per_unit
pub const max_amount = 1_000_000 * per_unit - 1

// A length that's below a million, as those on a sheet are.
pub type Amount = Int where 0 <= it <= max_amount

type Printed = Decimal(4)

// `step` is the finest mark on a tape, to which a square root is rounded. `tolerance` is the
// largest gap that's put down to the tape, unless the sheet sets its own. Quantities are in meters
// or feet, and `scale` of the unit make one of those.
pub table Unit | step: Int | tolerance: Amount | scale: Int | length_name: Str | area_name: Str {
  mm           | 2000      | 40_000            | 1000       | "m"              | "m²"
  cm           | 200       | 4000              | 100        | "m"              | "m²"
  m            | 2         | 40                | 1          | "m"              | "m²"
  inches       | 250       | 1500              | 12         | "ft"             | "sq ft"
}

// Reads a length in any form, such as 149.5 or 12'5-1/2". All but a plain decimal are in inches.
pub fn parse(written: Str) -> Amount? {
  claim never panics
  claim if result is some(length) { is_length(written, length) }
  claim every length: Int {
    if is_length(written, length) { result is some(found) and found == length }
  }

  (before, after) = written.cut('\'')
  rest = after else return parse_inches(written)
  feet = try Amount.of(try before.parse_digits(10))
  inches = if rest.is_empty() { 0 } else { try parse_inches(rest) }
  if inches >= per_foot { return none }
  Amount.of(feet * per_foot + inches)
}

fn parse_inches(written: Str) -> Amount? {
  claim if result is some(length) { is_inches(written, length) }
  claim every length: Int {
    if is_inches(written, length) and length <= max_amount {
      result is some(found) and found == length
    }
  }

  number = written.trim_suffix(`"`)
  if not number.has('/') { return parse_decimal(number) }
  (whole, after) = number.cut('-')
  fraction = after else return parse_fraction(number)
  inches = try Amount.of(try whole.parse_digits(10))
  Amount.of(inches * per_unit + try parse_fraction(fraction))
}

fn parse_fraction(written: Str) -> Amount? {
  claim if result is some(length) { is_fraction(written, length) }
  claim every length: Int {
    if is_fraction(written, length) { result is some(found) and found == length }
  }

  (before, after) = written.cut('/')
  top = try before.parse_digits(10)
  bottom = try (try after).parse_digits(10)
  if bottom is 2 | 4 | 8 | 16 and 1 <= top < bottom { top * (per_unit / bottom) } else { none }
}

// Reads digits with at most three decimal places, such as "412" or "4.125".
pub fn parse_decimal(written: Str) -> Amount? {
  claim if result is some(length) { is_decimal(written, length) }
  claim every length: Int {
    if is_decimal(written, length) and length <= max_amount {
      result is some(found) and found == length
    }
  }

  (whole, fraction) = written.cut('.')
  places = fraction else "0"
  if places.size > 3 { return none }
  units = try Amount.of(try whole.parse_digits(10))
  thousandths = try Amount.of(try places.parse_digits(10))
  Amount.of(units * per_unit + thousandths * 10.pow(3 - places.size) * thousandth)
}

// Whether it has feet, a fraction or an inch mark.
pub fn is_imperial(written: Str) -> Bool {
  claim every length: Int {
    if is_length(written, length) { result == not is_decimal(written, length) }
  }

  written.bytes.any(byte => byte is '\'' | '/' | '"')
}

pub fn show(length: Int) -> Text {
  Printed.units(length * (10_000 / per_unit)).text().without_trailing_zeros()
}

// `area` is the product of two lengths.
pub fn Unit.show_area(self, area: F64) -> Text { "{@area_number(area)} {@area_name}" }

pub fn Unit.area_number(self, area: F64) -> Text {
  (area / F64(per_unit.pow(2)) / F64(@scale.pow(2))).to_fixed(2)
}

pub fn Unit.exact_area_number(self, area: i128) -> Text {
  two_decimals(area, (per_unit * @scale).pow(2))
}

pub fn Unit.length_number(self, length: i128) -> Text { two_decimals(length, per_unit * @scale) }

// Divides, and rounds a half up.
fn two_decimals(count: i128, divisor: Int) -> Text {
  require count >= 0 and divisor > 0

  hundredths = (200 * count + divisor) / (2 * divisor)
  "{hundredths / 100}.{Int(hundredths % 100).zero_pad(2)}"
}

expect parse("412") == 824_000 and parse("4.12") == 8240 and parse("0.125") == 250
expect show(125) == "0.0625" and show(-824_000) == "-412"
expect parse(each("", ".", "4.", ".5", "-4", "+4", "4,5", "1.2.3", "1.2345", "1000000")) is none
expect Unit.cm.show_area(800_000.0 * 610_000.0) == "12.20 m²"
expect Unit.cm.length_number(2_621_000) == "13.11" and Unit.mm.length_number(9999) == "0.00"
expect Unit.inches.exact_area_number(24_000 * 25_200) == "1.05"

test "a length that's printed with up to three decimals reads back the same" (any_length: Amount) {
  length = any_length.round_down(thousandth)
  expect parse(show(length)) == length
}
