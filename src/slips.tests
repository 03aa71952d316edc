import random
import ./mistakes { lookalikes }
import ./model { Notation }

fn slip_between(original: Str, written: Str) -> Slip? {
  originals(written, try amounts.parse(written)).get(try amounts.parse(original))
}

expect slip_between("412", each("421", "142")) == :swapped_digits
expect slip_between("4.12", "1.42") == :swapped_digits
expect slip_between("412", each("4.12", "41.2", "4120")) == :moved_point
expect slip_between("412", each("712", "472", "417")) == :wrong_digit
expect slip_between("412", each("4112", "9412")) == :extra_digit
expect slip_between("405", each("45", "40")) == :dropped_digit
expect slip_between("412", each("412", "412.0", "214", "433")) is none
expect slip_between("15", "105") == :extra_digit
expect slip_between("5", "500") == :moved_point
expect slip_between("12", "201") is none

expect slip_between("12'5", each("21'5", `15'2"`)) == :swapped_digits
expect slip_between("1-3/4", "3-1/4") == :swapped_digits
expect slip_between("12'5-3/16", each("13'5-3/16", "12'6-3/16", "12'5-2/16")) == :wrong_digit
expect slip_between("12'1", each("112'1", "12'11")) == :extra_digit
expect slip_between("12'5", each("2'5", "12'")) == :dropped_digit
expect slip_between("12'5.5", "12'0.55") == :moved_point
expect slip_between("150", `15"`) == :moved_point

// These only look alike once they're turned into inches.
expect slip_between(each("194", "14.9", "1490"), "12'5") is none
expect slip_between("5", "1/2") is none

// Nobody reads 12'01 from a meter, unless the sheet shows that it pads its inches.
expect slip_between("12'1", "12'10") == :moved_point
expect slip_between("13'05", "12'05") == :wrong_digit

// A length that's written with leading zeros may have had them before the slip too.
expect slip_between(each("10", "20", "30", "40", "50"), "080") == :wrong_digit
expect slip_between("09'05", "06'05") == :wrong_digit

expect slip_between("2'1", "01'02") == :swapped_digits
expect without_padding("00'005-03/016") == "0'5-3/16" and without_padding("0100.05") == "100.05"

type Marks = Int where 0 <= it <= 9999

// Puts up to two zeros before each number in a length, but for its decimals.
fn with_zeros(edit rng: random.Rng, plain: Str) -> Text {
  var padded = "0".repeat(rng.below(3))
  for byte in plain.bytes {
    padded.push_char(Char(byte))
    if byte is '\'' | '-' | '/' { padded.add("0".repeat(rng.below(3))) }
  }

  padded
}

test "leading zeros cost no correction, and make none less likely" (
  seed: u32,
  notation: Notation,
  marks: Marks,
) {
  var rng = random.new(seed)
  value = marks * notation.mark
  plain = notation.write(value)
  found = originals(with_zeros(edit rng, plain), value)
  expect lookalikes(notation, value).all(original => found.has(original))
  for original, slip in originals(plain, value) {
    expect found.get(original) is some(padded) and Int(padded) <= Int(slip)
  }
}

test "a wrong digit is found wherever it is in a length with leading zeros" (
  seed: u32,
  notation: Notation,
  marks: Marks,
) {
  var rng = random.new(seed)
  value = marks * notation.mark
  right = with_zeros(edit rng, notation.write(value))
  for at, digit in right.bytes {
    // A sheet has to show that it pads its numbers, so the slip leaves the zeros alone.
    if digit is not '1'..='9' { continue }
    wrong = "{right[..at]}{rng.between(1, 9)}{right[at + 1..]}"
    if wrong == right or amounts.parse(wrong) is none { continue }
    expect slip_between(right, wrong) is some(:wrong_digit | :swapped_digits | :moved_point)
  }
}
