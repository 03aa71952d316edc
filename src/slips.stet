// The ways in which a number gets miscopied.
import ./amounts { Amount, thousandth }
import ./sheets { Measurement }

// The likeliest come first. `misread` stands for any other mistake.
pub table Slip   | description: Str {
  swapped_digits | "digits swapped"
  moved_point    | "wrong unit or decimal point"
  wrong_digit    | "one digit wrong"
  extra_digit    | "one digit too many"
  dropped_digit  | "one digit left out"
  misread        | "misread"
}

// Returns each other length that one slip of the pen would turn into `written`, with the likeliest
// such slip.
pub fn originals(written: Str, value: Amount) -> Map<Amount, Slip> {
  require written.is_ascii()

  var found = Map<Amount, Slip>()
  for slip in Slip.all {
    for spelling in spellings(written, value, slip) {
      original = amounts.parse(spelling) else continue
      if original != value and not is_padded(spelling) and not found.has(original) {
        found[original] = slip
      }
    }
  }

  found
}

// The likeliest way for `original` to have become what's written.
pub fn between(original: Amount, measurement: Measurement) -> Slip {
  value = measurement.value else panic("only a written length is corrected")
  originals(measurement.written, value).get(original) else :misread
}

// Nobody reads "015" from a tape, so that's not where "105" came from.
fn is_padded(spelling: Str) -> Bool {
  spelling.size > 1 and spelling[0] == '0' and spelling[1].is_digit()
}

// Some of the results may not be numbers.
fn spellings(written: Str, value: Amount, slip: Slip) -> List<Text> {
  positions = List.filled_by(written.size, at => at).filter(at => written[at].is_digit())
  var found = List<Text>()
  match slip {
    :swapped_digits => for i in 1..positions.size {
      var swapped = copy written.bytes
      swapped.swap(positions[i - 1], positions[i])
      found.push(swapped.utf8_lossy())
    }
    :moved_point => for factor in [10, 100, 1000] {
      found.push(amounts.show(value * factor))
      if value % (factor * thousandth) == 0 { found.push(amounts.show(value / factor)) }
    }
    :wrong_digit => for at in positions {
      for digit in 0..=9 { found.push("{written[..at]}{digit}{written[at + 1..]}") }
    }
    :extra_digit => for at in positions { found.push(written[..at] + written[at + 1..]) }
    :dropped_digit => for at in 0..=written.size {
      for digit in 0..=9 { found.push("{written[..at]}{digit}{written[at..]}") }
    }
    :misread => {}
  }

  found
}
