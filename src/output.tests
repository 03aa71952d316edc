// Reads the report and the picture of made-up apartments as a renovator would, and compares them
// with the sheet and with each other. Nothing here looks at the program's plan.
import random { Rng }
import ./builder { RoomCount, apartment }
import ./diagnosis { Diagnosis }
import ./drawing
import ./helpers { between, wall_name }
import ./layout
import ./mistakes {
  misread, rounded, some_missing, tolerance, with_errors, with_slip, with_tape_error,
}
import ./model { Sketch, SketchRoom, Spot, read_number }
import ./reader
import ./report
import ./sheets { Sheet }

data Run {
  sketch: Sketch,
  missing: List<Int>,
  sheet: Sheet,
  found: Diagnosis,
  report: Text,
  picture: Text,
}

fn run(seed: u32, room_count: Int) -> Run {
  var rng = random.new(seed)
  var sketch = rounded(apartment(edit rng, room_count, 100, has_windows: seed % 2 == 0))
  for _ in 0..rng.below(3) { sketch = with_slip(edit rng, sketch) }
  missing = if rng.chance(0.7) { some_missing(edit rng, sketch) } else { List<Int>() }
  run_on(sketch, missing)
}

fn run_on(take sketch: Sketch, take missing: List<Int>) -> Run {
  sheet = reader.parse(sketch.sheet(tolerance, missing))
  found = diagnosis.diagnose(sheet)
  Run {
    sketch,
    missing,
    report: report.write(sheet, found),
    picture: drawing.draw(sheet, found),
    found,
    sheet,
  }
}

fn number(written: Str) -> Int { read_number(written) else panic("{written} isn't a number") }

// The cells of each indented line.
fn rows(text: Str) -> List<List<Text>> {
  text.lines().filter(line => line.starts_with("  ")).map(line => {
    line.split_text("  ").map(cell => Text(cell.trim())).filter(cell => not cell.is_empty())
  })
}

table way_of(word: Str) -> Spot {
  "east"  => Spot { x: 1, y: 0 }
  "south" => Spot { x: 0, y: 1 }
  "west"  => Spot { x: -1, y: 0 }
  "north" => Spot { x: 0, y: -1 }
  else    => Spot { x: 0, y: 0 }
}

// A room as the report gives it. `rows` are keyed by their number's position in the Sketch, and
// `corners` begins and ends where wall A starts.
data Printed {
  room: Int,
  piece: Int,
  area: Text,
  rows: Map<Int, List<Text>> = Map(),
  corners: List<Spot>,
}

fn Printed.row(self, at: Int) -> List<Text> { @rows.get(at) else panic("each number has a row") }

fn Run.printed_rooms(self) -> List<Printed> {
  var found = List<Printed>(), piece = 0
  for paragraph in between(@report, "PLAN", "CHANGED").split_text("\n\n") {
    if paragraph.starts_with("Piece") { piece += 1 }
    if not paragraph.starts_with("R") { continue }
    room = number(between(paragraph, "R", ":")) / 2000
    var at = Spot {
      x: number(between(paragraph, " at ", " ")),
      y: number(between(paragraph, "east, ", " ")),
    }

    var printed = Printed { room, piece, area: between(paragraph, ": ", ","), corners: [at] }
    for index, row in rows(paragraph) {
      printed.rows[@sketch.rooms[room].walls[0].length + index] = row
      [_, length, way] = row else continue
      if way == "not drawn" { continue }
      at = at.plus(way_of(way), number(length))
      printed.corners.push(at)
    }

    found.push(printed)
  }

  found
}

fn Run.written(self, at: Int) -> Text {
  if @missing.has(at) { "?" } else { @sketch.notation.write(@sketch.numbers[at]) }
}

fn Run.is_changed(self, printed: Printed, at: Int) -> Bool {
  read_number(printed.row(at)[1]) != read_number(@written(at))
}

// Returns the rest of each row that names this thing, in the section with this heading.
fn Run.mentions(self, heading: Str, room: Int, label: Str, line: Int) -> List<List<Text>> {
  rows(between(@report, heading, "\nMEASURE AGAIN"))
    .filter(row => row[0] == "R{room}, {label} (line {line})")
    .map(row => row[1..].list())
}

test "the report lists just the lengths and turns that it prints differently from the sheet" (
  seed: u32,
  room_count: RoomCount,
) {
  set_time_limit(120s)
  output = run(seed, room_count)
  for printed in output.printed_rooms() {
    for at, row in printed.rows {
      line = output.sheet.measurements[at].line
      listed = output.mentions("CHANGED", printed.room, row[0], line)
      expect listed.size == Int(output.is_changed(printed, at))
      [[change, reason]] = listed else continue
      expect change == "{output.written(at)} -> {row[1]}"
      expect (reason == "filled in") == output.missing.has(at)
      if reason == "corrected" {
        expect not output.mentions("MEASURE AGAIN", printed.room, row[0], line).is_empty()
      } else if reason != "filled in" {
        expect reason == "within the tolerance"
        expect (number(row[1]) - output.sketch.numbers[at]).abs()
          <= tolerance * output.sketch.notation.mark
      }
    }

    walls = output.sketch.rooms[printed.room].walls
    ways = walls.map(wall => way_of(printed.row(wall.length)[2]))
    for at, wall in walls {
      is_reversed = ways[at].turned(output.sketch.turns[wall.turn]) != ways[(at + 1) % ways.size]
      expect output.mentions(
        "CHANGED",
        printed.room,
        "turn after wall {wall_name(at)}",
        output.sheet.walls[wall.turn].line,
      ).size == Int(is_reversed)
    }
  }
}

// By the shoelace formula, in square meters or square feet.
fn area(sketch: Sketch, corners: [Spot]) -> F64 {
  var twice = 0
  for at in 1..corners.size {
    twice += corners[at - 1].x * corners[at].y - corners[at].x * corners[at - 1].y
  }

  side = if sketch.notation is :inches { 24_000 } else { 1000 * sketch.notation.mark }
  F64(twice.abs()) / F64(2 * side * side)
}

test "the printed rooms close, and are where the judge puts them" (
  seed: u32,
  room_count: RoomCount,
) {
  set_time_limit(120s)
  output = run(seed, room_count)
  rooms = output.printed_rooms().sorted_by(printed => printed.room)
  var copied = copy output.sketch, is_complete = rooms.size == room_count
  for printed in rooms {
    expect printed.corners.first() == printed.corners.last()
    expect (F64(number(printed.area.cut(' ').0)) / 2000.0 - area(copied, printed.corners)).abs()
      < 0.0051
    for at, row in printed.rows {
      if row[1] == "?" { is_complete = false } else { copied.numbers[at] = number(row[1]) }
    }

    ring = printed.corners + [printed.corners[1]]
    for at, wall in output.sketch.rooms[printed.room].walls {
      is_right = ring[at].way_to(ring[at + 1]).turned(1) == ring[at + 1].way_to(ring[at + 2])
      copied.turns[wall.turn] = if is_right { 1 } else { -1 }
    }
  }

  if not is_complete { return }
  expect copied.is_plan(tolerance * copied.notation.mark)
  for piece in copied.pieces() else [] {
    origin = rooms[piece.keys()[0]].corners[0]
    for room, outline in piece {
      expect rooms[room].piece == rooms[piece.keys()[0]].piece
      expect rooms[room].corners.starts_with(outline.map(corner => corner.plus(origin, 1)))
    }
  }
}

test "the report prints every correction that was found" (seed: u32, room_count: RoomCount) {
  set_time_limit(120s)
  output = run(seed, room_count)
  sheet = output.sheet
  for correction in output.found.gaps.flat_map(gap => gap.corrections) {
    (label, line) = match correction {
      :length(at, _, _) => (Text(sheet.measurements[at].label), sheet.measurements[at].line)
      :turn(at) => ("turn after wall {sheet.walls[at].name}", sheet.walls[at].line)
    }

    expect output.mentions("MEASURE AGAIN", correction.room(sheet), label, line).any(row => {
      between(row[0], "->", "\n").replace(",", "").words().any(word => match correction {
        :length(_, value, _) => read_number(word) == Int(value)
        :turn(at) => word == if output.sketch.turns[at] > 0 { "left" } else { "right" }
      })
    })
  }
}

test "a window gets the report that a door which leads outside would" (
  seed: u32,
  room_count: RoomCount,
) {
  set_time_limit(120s)
  output = run(seed & ~1, room_count)
  var sketch = copy output.sketch
  for edit room in sketch.rooms {
    for edit door in room.doors { door.is_window = false }
  }

  // The word's length changes how the columns line up.
  expect output.report.replace("window", "door").words().list()
    == run_on(sketch, output.missing).report.words().list()
}

fn Run.is_listed(self, at: Int) -> Bool {
  measurement = @sheet.measurements[at]
  not @mentions("MEASURE AGAIN", measurement.room, measurement.label, measurement.line).is_empty()
}

fn check_mistake_is_listed(seed: u32, room_count: Int) {
  var rng = random.new(seed)
  right = with_tape_error(edit rng, apartment(edit rng, room_count, 100), tolerance)
  check_mistakes_in(edit rng, right, some_missing(edit rng, right))
}

fn check_mistakes_in(edit rng: Rng, right: Sketch, missing: List<Int>) {
  for _ in 0..4 {
    sketch = if rng.chance(0.5) {
      with_slip(edit rng, right)
    } else {
      misread(edit rng, right, rng.below(right.numbers.size))
    }

    output = run_on(copy sketch, copy missing)
    if output.found.gaps.is_empty() and output.found.misfits.is_empty() { continue }
    for at, number in sketch.numbers {
      if number != right.numbers[at] { expect output.is_listed(at) }
    }

    for at, wall in output.sheet.walls {
      if sketch.turns[at] == right.turns[at] { continue }
      expect output.report.contains("in the room (line {output.sheet.rooms[wall.room].line})")
        or output.mentions(
          "MEASURE AGAIN",
          wall.room,
          "turn after wall {wall.name}",
          wall.line,
        ).size == 1
    }
  }
}

test "if one mistake makes a sheet wrong, it's among the things to measure again" (
  seed: u32,
  room_count: RoomCount,
) {
  set_time_limit(120s)
  check_mistake_is_listed(seed, room_count)
}

fn check_mistake_among_errors(seed: u32, room_count: Int) {
  var rng = random.new(seed)
  right = with_errors(edit rng, apartment(edit rng, room_count, 100), tolerance / 2)
  missing = some_missing(edit rng, right)
  sheet = reader.parse(right.sheet(tolerance, missing))
  _ = layout.lay_out(sheet, sheet.readings(), sheet.all_rooms()) catch _ { return }
  check_mistakes_in(edit rng, right, missing)
}

test "one mistake is listed, though every length has an error" (seed: u32, room_count: RoomCount) {
  set_time_limit(300s)
  check_mistake_among_errors(seed, room_count)
}

test "a mistaken door is listed where the other lengths would put it past its corner" {
  check_mistake_among_errors(1_379_305_106, 11)
}

test "a mistake is listed where two corrections elsewhere would make up for it" {
  check_mistake_is_listed(4596, 5)
}

// The corners of each polygon that has this color, in half-thousandths of a pixel.
fn polygons(picture: Str, color: Str) -> List<List<Spot>> {
  picture.lines()
    .filter(line => line.starts_with("<polygon") and line.contains(color))
    .map(line => {
      between(line, "points='", "'").words().map(pair => {
        Spot { x: number(pair.cut(',').0), y: number(between(pair, ",", " ")) }
      })
    })
}

// Whether the polygon has these corners, to within the picture's rounding. Both are taken from a
// point of reference.
fn shows(polygon: [Spot], from: Spot, corners: [Spot], origin: Spot, scale: F64) -> Bool {
  polygon.size == corners.size and List.filled_by(corners.size, at => at).all(at => {
    (drawn, real) = (polygon[at].plus(from, -1), corners[at].plus(origin, -1))
    (F64(drawn.x) - F64(real.x) * scale).hypot(F64(drawn.y) - F64(real.y) * scale) < 1000.0
  })
}

fn extent(spots: [Spot]) -> F64 {
  (xs, ys) = (spots.map(spot => spot.x).sorted(), spots.map(spot => spot.y).sorted())
  F64(xs[xs.size - 1] - xs[0] + ys[ys.size - 1] - ys[0])
}

test "the picture has the printed rooms, doors and windows, all to one scale" (
  seed: u32,
  room_count: RoomCount,
) {
  set_time_limit(120s)
  output = run(seed, room_count)
  rooms = output.printed_rooms()
  (outlines, openings) = (polygons(output.picture, "#3b3f45"), polygons(output.picture, "#e9d9b4"))
  panes = polygons(output.picture, "#a8dcf5")
  expect outlines.size == rooms.size and outlines == polygons(output.picture, "#faf6ec")
  pieces = List.filled_by(rooms.size, at => at).group_by(at => rooms[at].piece).values()
  largest = pieces.max_by(piece => extent(piece.flat_map(at => outlines[at]))) else return
  scale =
    extent(largest.flat_map(at => outlines[at])) / extent(largest.flat_map(at => rooms[at].corners))
  for piece in pieces {
    (from, origin) = (outlines[piece[0]][0], rooms[piece[0]].corners[1])
    for at in piece {
      printed = rooms[at]
      expect shows(outlines[at], from, printed.corners[1..], origin, scale)
      for door in output.sketch.rooms[printed.room].doors {
        way = printed.corners[door.wall].way_to(printed.corners[door.wall + 1])
        near = printed.corners[door.wall].plus(
          way,
          read_number(printed.row(door.offset)[1]) else continue,
        )
        far = near.plus(way, read_number(printed.row(door.width)[1]) else continue)
        drawn = if door.is_window { panes } else { openings }
        expect drawn.any(opening => shows(opening[..2], from, [near, far], origin, scale))
      }
    }
  }
}

// The numbers that a room's picture has to have, each with what comes before it.
fn labeled(printed: Printed, room: SketchRoom) -> List<(Text, Int)> {
  var found = List.filled_by(room.walls.size, at => ("{wall_name(at)}=", room.walls[at].length))
  for diagonal in room.diagonals { found.push(("", diagonal.length)) }
  for door in room.doors {
    if printed.row(door.offset)[1] == "?" or printed.row(door.width)[1] == "?" { continue }
    for at in [door.offset, door.width] { found.push(("", at)) }
  }

  found
}

data Label { text: Text, is_marked: Bool, is_red: Bool }

test "the picture has the printed lengths, and marks those that are changed or in doubt" (
  seed: u32,
  room_count: RoomCount,
) {
  set_time_limit(120s)
  output = run(seed, room_count)
  var rest = output.picture.lines().filter(line => line.contains("text-anchor")).map(line => {
    Label {
      text: between(line, ">", "<"),
      is_marked: not line.contains("#333333"),
      is_red: line.contains("#c9281c"),
    }
  })

  for printed in output.printed_rooms() {
    // A room's labels end with its name and its area.
    end = rest.find_where(label => label.text == "R{printed.room}") else panic("a room has a name")
    expect rest[end + 1].text == printed.area
    var labels = rest[..end].list()
    rest.remove_range(0, end + 2)

    room = output.sketch.rooms[printed.room]
    for (prefix, at) in labeled(printed, room)
        .sorted_by(((_, at)) => not output.is_changed(printed, at)) {
      index = labels.find_where(label => output.is_label(label, prefix, printed, at))
        else panic("R{printed.room} has no label for {printed.row(at)}")
      labels.remove(index)
    }

    // A wall's thickness is only written on one of its sides.
    thicknesses = room.doors.filter_map(door => door.thickness)
    expect labels.all(label => thicknesses.any(at => output.is_label(label, "wall ", printed, at)))
  }
}

// A turn that's in doubt marks the wall that it ends.
fn Run.is_in_doubt(self, at: Int) -> Bool {
  @is_listed(at) or @sheet.walls.any(wall => {
    wall.length == at
      and not @mentions("MEASURE AGAIN", wall.room, "turn after wall {wall.name}", wall.line)
        .is_empty()
  })
}

fn Run.is_label(self, label: Label, prefix: Str, printed: Printed, at: Int) -> Bool {
  label.text == "{prefix}{printed.row(at)[1]}"
    and (label.is_marked or not @is_changed(printed, at))
    and label.is_red == @is_in_doubt(at)
}
