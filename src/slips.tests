fn slip_between(original: Str, written: Str) -> Slip? {
  originals(written, try amounts.parse(written)).get(try amounts.parse(original))
}

expect slip_between("412", each("421", "142")) == :swapped_digits
expect slip_between("4.12", "1.42") == :swapped_digits
expect slip_between("412", each("4.12", "41.2", "4120")) == :moved_point
expect slip_between("412", each("712", "472", "417")) == :wrong_digit
expect slip_between("412", each("4112", "9412")) == :extra_digit
expect slip_between("405", each("45", "40")) == :dropped_digit
expect slip_between("412", each("412", "412.0", "214", "433")) is none
expect slip_between("15", "105") == :extra_digit
expect slip_between("5", "500") == :moved_point
expect slip_between("12", "201") is none
