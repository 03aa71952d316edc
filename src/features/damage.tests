// Damaged and odd sheets, none of which may make the program panic or hang.
import random
import ../diagnosis
import ../drawing
import ../estimates
import ../reader
import ../report

const example: Str = embed "../../examples/apartment.txt"

// Does all that the command does with a sheet that can be read. It mustn't panic or hang.
fn process(text: Str) {
  sheet = reader.parse(text) catch _ { return }
  found = diagnosis.diagnose(sheet)
  expect report.write(sheet, found).contains("MEASURE AGAIN: nothing") == found.is_settled()
  expect report.quantities_section(sheet, estimates.estimate(sheet, found)).contains("\nTotal: ")
  expect drawing.draw(sheet, found).ends_with("</svg>\n")
}

test "a damaged sheet is refused or diagnosed" (position: u16, new_byte: u8?) {
  var input = copy example.bytes
  index = Int(position) % input.size
  if new_byte is some(byte) { input[index] = byte } else { input.truncate(index) }
  process(input.utf8_lossy())
}

const odd_lengths: [Str] = ["?", "?", "0", "0.001", "1", "80", "300", "999999.999"]
const odd_inches: [Str] = ["1/16", "0.063", "0'", `6'8"`, "12'05", "83333'3-15/16"]

test "a sheet with odd lengths and turns is diagnosed" (seed: u32, edit_count: u8) {
  set_time_limit(120s)
  process_with_edits(example, odd_lengths, seed, edit_count)
}

test "a sheet with odd feet and fractions is diagnosed" (seed: u32, edit_count: u8) {
  set_time_limit(120s)
  in_inches = example.replace("units cm", "units inches")
  process_with_edits(in_inches, odd_lengths + odd_inches, seed, edit_count)
}

fn process_with_edits(text: Str, lengths: [Str], seed: u32, edit_count: u8) {
  var rng = random.new(seed)
  var lines = text.lines().map(line => line.words().map(word => Text(word)))
  for _ in 0..edit_count % 40 {
    edit words = lines[rng.below(lines.size)]
    if words.is_empty() { continue }
    edit word = words[rng.below(words.size)]
    if word == "right" { word = "left" }
    if word[0].is_digit() { word = lengths[rng.below(lengths.size)] }
  }

  process(lines.map(words => words.join(" ")).join("\n"))
}
