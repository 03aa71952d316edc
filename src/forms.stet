// The forms that a length may be written in, for the claims on reading one. A length counts
// half-thousandths here too, so 2000 make an inch.
part of amounts

spec fn is_whole(text: [u8]) -> Bool {
  text.size > 0 and every byte in text { '0' <= byte <= '9' }
}

spec fn number(text: [u8]) -> Int { value_of_digits(text, 10) }

// 149 or 149.125
spec fn is_decimal(text: [u8], length: Int) -> Bool {
  (is_whole(text) and length == 2000 * number(text)) or any at in 0..text.size {
    (whole, places) = (text[..at], text[at + 1..])
    text[at] == '.' and is_whole(whole) and is_whole(places) and match places.size {
      1 => length == 2000 * number(whole) + 200 * number(places)
      2 => length == 2000 * number(whole) + 20 * number(places)
      3 => length == 2000 * number(whole) + 2 * number(places)
      else => false
    }
  }
}

// 3/8
spec fn is_fraction(text: [u8], length: Int) -> Bool {
  any at in 0..text.size {
    (top, bottom) = (text[..at], text[at + 1..])
    text[at] == '/'
      and is_whole(top)
      and is_whole(bottom)
      and number(bottom) is 2 | 4 | 8 | 16
      and 1 <= number(top) < number(bottom)
      and length * number(bottom) == 2000 * number(top)
  }
}

// 30-3/8
spec fn is_mixed(text: [u8], length: Int) -> Bool {
  any at in 0..text.size {
    text[at] == '-'
      and is_whole(text[..at])
      and is_fraction(text[at + 1..], length - 2000 * number(text[..at]))
  }
}

spec fn is_unmarked(text: [u8], length: Int) -> Bool {
  is_decimal(text, length) or is_fraction(text, length) or is_mixed(text, length)
}

// Any of those, with or without a closing "
spec fn is_inches(text: [u8], length: Int) -> Bool {
  is_unmarked(text, length)
    or (text.size > 0 and text[text.size - 1] == '"' and is_unmarked(text[..text.size - 1], length))
}

// 12' or 12'5-1/2
spec fn is_feet(text: [u8], length: Int) -> Bool {
  any at in 0..text.size {
    (feet, rest) = (text[..at], text[at + 1..])
    inches = length - 12 * 2000 * number(feet)
    text[at] == '\''
      and is_whole(feet)
      and if rest.size == 0 { inches == 0 } else { is_inches(rest, inches) and inches < 12 * 2000 }
  }
}

// The text is in one of the forms, and stands for this length, which is below a million.
spec fn is_length(text: [u8], length: Int) -> Bool {
  (is_inches(text, length) or is_feet(text, length)) and length < 1_000_000 * 2000
}
