fn inches(written: Str) -> Text { parse(written).map(length => show(length)) else "refused" }

fn all_read_as(expected: Str, forms: Str) {
  for written in forms.words() { expect (written, inches(written)) == (written, expected) }
}

test "feet, inches and fractions are read exactly" {
  all_read_as("144", "12' 12'0")
  all_read_as("149", `12'5 12'5" 12'05 149"`)
  all_read_as("149.5", `12'5.5 12'5-1/2 12'5.5" 12'5-2/4"`)
  all_read_as("144.5", `12'1/2 12'0-1/2 12'8/16"`)
  all_read_as("30.375", `30-3/8 30-3/8"`)
  all_read_as("0.75", `3/4 3/4" 0-3/4 0'3/4`)
  expect inches("1/16") == "0.0625" and inches("12'11-15/16") == "155.9375"
  expect inches("12'11.999") == "155.999" and inches("0'") == "0"
}

test "any other form is refused" {
  all_read_as("refused", "' '5 9.5' 1/2' 1-1/2' -1' 1'2' 1'' 1'2''")
  all_read_as("refused", "12'12 12'12.0 12'12-1/2 12'-5 12'-1/2 12'.5 12'5.")
  all_read_as("refused", "1/3 1/1 1/0 1/32 0/4 4/4 5/4 1/2/4 1.0/2")
  all_read_as("refused", "/ 1/ /2 5- 5-1 -1/2 5--1/2 5.5-1/2 1-2-1/2")
  all_read_as("refused", `" 12'" 5"" "5 5"1/2 5"-1/2 5"' ?" ?'`)
  all_read_as("refused", "12’5 12′5\u{2033} 5½ 12ft 12'5.0625 149.0625")
}

test "a length is below a million inches" {
  all_read_as("999999.9375", "83333'3-15/16 999999-15/16")
  all_read_as("refused", `83333'4 83334' 1000000-1/2 1000000"`)
  huge = each("9223372036854775807", "99999999999999999999")
  all_read_as("refused", "{huge}' 1'{huge} {huge}-1/2 {huge}/2 1/{huge}")
}
