// Short ways to write sheets in tests, and to read what comes out.

// Writes a room from walls such as "400r 300r ?l", which are named A, B, C and so on. Each of the
// `extras` is a further line.
pub fn room(name: Str, walls: Str, extras: [Str] = []) -> Text {
  var text = "room {name}\n"
  for index, wall in walls.words().list() {
    turn = if wall.ends_with("r") { "right" } else { "left" }
    text.add("wall {wall_name(index)} {wall[..wall.size - 1]} {turn}\n")
  }

  for line in extras { text.add("{line}\n") }
  text
}

pub fn wall_name(index: Int) -> Text { "{Char(u8('A' + index))}" }

// A length as the program counts it.
pub fn units(length: F64) -> Int {
  (length * 2000.0).round().to_int() else panic("it's a length")
}

// The text after the first `start`, up to the next `end` if there is one.
pub fn between(text: Str, start: Str, end: Str) -> Text {
  (text.cut_text(start).1 else panic("there's no {start} in {text}")).cut_text(end).0
}
