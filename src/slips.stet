// The ways in which a number gets miscopied.
import ./amounts { Amount, thousandth }
import ./sheets { Measurement }

// The likeliest come first. `misread` stands for any other mistake.
pub table Slip   | description: Str {
  swapped_digits | "digits swapped"
  moved_point    | "wrong unit or decimal point"
  wrong_digit    | "one digit wrong"
  extra_digit    | "one digit too many"
  dropped_digit  | "one digit left out"
  misread        | "misread"
}

// Returns each other length that one slip of the pen would turn into `written`, with the likeliest
// such slip. The digits are those that were copied down, so 21'5 may have come from 12'5.
pub fn originals(written: Str, value: Amount) -> Map<Amount, Slip> {
  require written.is_ascii()

  var found = Map<Amount, Slip>()

  // Leading zeros may have been added in copying, and would then part digits that were neighbors.
  var forms: List<Text> = [written.trim_suffix(`"`)]
  forms.push_unique(without_padding(forms[0]))
  for slip in Slip.all {
    for form in forms {
      for spelling in spellings(form, slip) {
        original = amounts.parse(spelling) else continue
        if original != value and not adds_padding(spelling, form) and not found.has(original) {
          found[original] = slip
        }
      }
    }
  }

  found
}

// The likeliest way for `original` to have become what's written.
pub fn between(original: Amount, measurement: Measurement) -> Slip {
  value = measurement.value else panic("only a written length is corrected")
  originals(measurement.written, value).get(original) else :misread
}

// Nobody reads "015" from a tape, so that's not where "105" came from. Some meters show 015 or
// 12'05, though, and then so does the sheet.
fn adds_padding(spelling: Str, written: Str) -> Bool {
  (is_padded(spelling) and not is_padded(written))
    or (has_padded_inches(spelling) and not has_padded_inches(written))
}

fn is_padded(spelling: Str) -> Bool {
  spelling.size > 1 and spelling[0] == '0' and spelling[1].is_digit()
}

fn has_padded_inches(spelling: Str) -> Bool {
  "'-/".bytes.any(mark => spelling.cut(mark).1 is some(rest) and is_padded(rest))
}

fn without_padding(written: Str) -> Text {
  var plain = "", is_leading = true
  for at, byte in written.bytes {
    if is_leading and is_padded(written[at..]) { continue }
    plain.push_char(Char(byte))
    is_leading = byte is '\'' | '-' | '/'
  }

  plain
}

// Only the inches after any feet have a point to move, and only if they have no fraction.
fn with_point_moved(written: Str) -> List<Text> {
  start = written.find('\'').map(mark => mark + 1) else 0
  value = amounts.parse_decimal(written[start..]) else return []
  var found = List<Int>()
  for factor in [10, 100, 1000] {
    found.push(value * factor)
    if value % (factor * thousandth) == 0 { found.push(value / factor) }
  }

  found.map(moved => written[..start] + amounts.show(moved))
}

// Some of the results may not be lengths.
fn spellings(written: Str, slip: Slip) -> List<Text> {
  positions = List.filled_by(written.size, at => at).filter(at => written[at].is_digit())
  var found = List<Text>()
  match slip {
    :swapped_digits => for i in 1..positions.size {
      var swapped = copy written.bytes
      swapped.swap(positions[i - 1], positions[i])
      found.push(swapped.utf8_lossy())
    }
    :moved_point => found = with_point_moved(written)
    :wrong_digit => for at in positions {
      for digit in 0..=9 { found.push("{written[..at]}{digit}{written[at + 1..]}") }
    }
    :extra_digit => for at in positions { found.push(written[..at] + written[at + 1..]) }
    :dropped_digit => for at in 0..=written.size {
      for digit in 0..=9 { found.push("{written[..at]}{digit}{written[at..]}") }
    }
    :misread => {}
  }

  found
}
