// Reads a sheet's text. README.md describes the format.
import printf
import ./amounts { Amount, Unit, show }
import ./sheets { Diagonal, Opening, OpeningKind, Measurement, Room, Sheet, Side, Turn, Wall }

pub data SheetError { line: Int, message: Text }

type Reader {
  sheet: Sheet,
  line: Int = 1,
  has_unit: Bool = false,
  has_tolerance: Bool = false,
  has_height: Bool = false,  // This is about the current room, once there is one.
  ceiling: Amount? = none,
  if_metric: SheetError? = none,  // A length may come before the units, so its refusal can wait.
}

pub fn parse(text: Str) -> Sheet {
  var reader = Reader { sheet: Sheet { unit: :cm, tolerance: Unit.cm.tolerance } }
  for index, line in text.lines() {
    reader.line = index + 1
    (content, _) = line.cut('#')

    // Names end up in a terminal and in an SVG file, where control characters don't belong.
    words = content.words().map(word => printf.replace_control_chars(word))
    reader.read_line(words.map(word => word[..]))
    if reader.is_metric() and reader.if_metric is some(error) { fail error }
  }

  reader.check_complete()
  reader.check_heights()
  reader.sheet
}

fn Reader.error(self, message: Str) -> SheetError { SheetError { line: @line, message } }

// This is false for as long as a later line could still make the units inches.
fn Reader.is_metric(self) -> Bool {
  @sheet.unit is not :inches and (@has_unit or not @sheet.rooms.is_empty())
}

const inch_examples = "such as 149.5, or in inches 12'5-1/2"

table expected_form(keyword: Str) -> Str {
  "units"     => "units mm|cm|m|inches"
  "tolerance" => "tolerance LENGTH"
  "height"    => "height LENGTH"
  "room"      => "room NAME"
  "wall"      => "wall NAME LENGTH left|right"
  "diagonal"  => "diagonal WALL WALL LENGTH"
  "door"      => "door NAME on WALL at LENGTH width LENGTH [thickness LENGTH] [height LENGTH]"
  "window"    => "window NAME on WALL at LENGTH width LENGTH [height LENGTH]"
  else        => "units, tolerance, height, room, wall, diagonal, door or window"
}

// A meter shows feet and inches with spaces between them, so that's the likely mistake.
fn Reader.wrong_form(self, keyword: Str) -> SheetError {
  form = expected_form(keyword)
  if @is_metric() or not form.contains("LENGTH") { return @error("expected {form}") }
  @error("expected {form}, where a length is one word, {inch_examples}")
}

fn Reader.read_line(edit self, words: [Str]) {
  match words {
    [] => {}
    ["units", name] if Unit.from_name(name) is some(unit) => @set_unit(unit)
    ["tolerance", written] => @set_tolerance(written)
    ["height", written] => @set_height(written)
    ["room", _, ..] => @add_room(words[1..].join(" "))
    ["wall", name, length, word] if Turn.from_name(word) is some(turn) =>
      @add_wall(name, length, turn)
    ["diagonal", from, to, length] => @add_diagonal(from, to, length)
    ["door" | "window", _, _, _, _, _, _, _, ..] if words[words.size - 2] == "height" =>
      @read_opening(words[..words.size - 2], words[words.size - 1])
    ["door" | "window", ..] => @read_opening(words, "?")
    else => fail @wrong_form(words[0])
  }
}

fn Reader.read_opening(edit self, words: [Str], height: Str) {
  match words {
    ["door", name, "on", wall, "at", offset, "width", width] =>
      @add_door(name, @read_side(:door, name, wall, offset, width, height), none)
    ["door", name, "on", wall, "at", offset, "width", width, "thickness", thickness] =>
      @add_door(name, @read_side(:door, name, wall, offset, width, height), thickness)
    ["window", name, "on", wall, "at", offset, "width", width] =>
      @add_window(name, @read_side(:window, name, wall, offset, width, height))
    else => fail @wrong_form(words[0])
  }
}

fn Reader.set_unit(edit self, unit: Unit) {
  if @has_unit or not @sheet.rooms.is_empty() {
    fail @error("the units are set once, before the first room")
  }

  @has_unit = true
  @sheet.unit = unit
  if not @has_tolerance { @sheet.tolerance = unit.tolerance }
}

fn Reader.set_tolerance(edit self, written: Str) {
  if @has_tolerance or not @sheet.rooms.is_empty() {
    fail @error("the tolerance is set once, before the first room")
  }

  @has_tolerance = true
  @sheet.tolerance = @amount(written)
}

fn Reader.set_height(edit self, written: Str) {
  if @has_height {
    fail @error("a height is set once before the first room, and once in each room")
  }

  @has_height = true
  height = @height(written)
  if @sheet.rooms.is_empty() {
    @ceiling = height
  } else {
    @sheet.rooms[@current_room()].height = height
  }
}

fn Reader.height(edit self, written: Str) -> Amount? {
  if written == "?" { return none }
  height = @amount(written)
  if height == 0 { fail @error("a height can't be 0") }
  height
}

fn Reader.amount(edit self, written: Str) -> Amount {
  length = amounts.parse(written) else fail @wrong_length(written)
  if amounts.is_imperial(written) and @if_metric is none {
    @if_metric = @error("{written} needs \"units inches\", or else write a number such as 30.5")
  }

  length
}

fn Reader.wrong_length(self, written: Str) -> SheetError {
  limits = "below a million with at most three decimals"
  if @is_metric() {
    return @error("{written} isn't a length {limits}, such as 30.5")
  }

  @error(
    "{written} isn't a length {inch_examples}. It has to be {limits}, with whole feet, "
      + "less than 12 inches after them, and any fraction a proper one over 2, 4, 8 or 16"
  )
}

fn Reader.add_room(edit self, name: Str) {
  if @sheet.rooms.any(room => room.name == name) { fail @error("there's already a room {name}") }
  @sheet.rooms.push(Room { name, line: @line, height: @ceiling })
  @has_height = false
}

fn Reader.current_room(self) -> Size {
  Size.of(@sheet.rooms.size - 1) else fail @error("expected a room line before this one")
}

fn Reader.add_measurement(edit self, label: Str, written: Str) -> Size {
  room = @current_room()
  value = if written == "?" { none } else { some(@amount(written)) }
  @sheet.measurements.push(Measurement { room, label, line: @line, written, value })
  @sheet.measurements.size - 1
}

// A room's walls form a ring, in which the newest wall leads back to the first.
fn Reader.add_wall(edit self, name: Str, written: Str, turn: Turn) {
  room = @current_room()
  if @sheet.rooms[room].walls.any(wall => @sheet.walls[wall].name == name) {
    fail @error("this room already has a wall {name}")
  }

  wall = @sheet.walls.size
  previous = @sheet.rooms[room].walls.last() else wall
  next = @sheet.rooms[room].walls.first() else wall
  length = @add_measurement("wall {name}", written)
  @sheet.walls.push(Wall { room, name, line: @line, previous, next, length, turn })
  @sheet.walls[previous].next = wall
  @sheet.walls[next].previous = wall
  @sheet.rooms[room].walls.push(wall)
}

fn Reader.wall_named(self, name: Str) -> Size {
  @sheet.rooms[@current_room()].walls.first_where(wall => @sheet.walls[wall].name == name)
    else fail @error("this room has no wall {name} above this line")
}

fn Reader.add_diagonal(edit self, from_name: Str, to_name: Str, written: Str) {
  from = @wall_named(from_name)
  to = @wall_named(to_name)
  if from == to { fail @error("a diagonal needs two different corners") }
  length = @add_measurement("diagonal {from_name} to {to_name}", written)
  @sheet.diagonals.push(Diagonal { from, to, length })
}

// A door's name is known throughout the sheet, but a window is always a new one.
fn Reader.opening_named(self, kind: OpeningKind, name: Str) -> Size {
  if kind is :window { return @sheet.openings.size }
  @sheet.openings.find_where(opening => opening.kind is :door and opening.name == name)
    else @sheet.openings.size
}

fn Reader.read_side(
  edit self,
  kind: OpeningKind,
  name: Str,
  wall: Str,
  offset: Str,
  width: Str,
  height: Str,
) -> Side {
  Side {
    opening: @opening_named(kind, name),
    line: @line,
    wall: @wall_named(wall),
    offset: @add_measurement("distance to {kind.name} {name}", offset),
    width: @add_measurement("width of {kind.name} {name}", width),
    thickness: none,
    height: @height(height),
  }
}

fn Reader.add_side(edit self, side: Side) -> Size {
  @sheet.walls[side.wall].sides.push(@sheet.sides.size)
  @sheet.sides.push(side)
  @sheet.sides.size - 1
}

fn Reader.add_window(edit self, name: Str, side: Side) {
  is_taken = @sheet.openings.any(other => {
    other.kind is :window
      and other.name == name
      and @sheet.room_of(@sheet.sides[other.front]) == @sheet.room_of(side)
  })

  if is_taken { fail @error("this room already has a window {name}") }
  front = @add_side(side)
  @sheet.openings.push(Opening { kind: :window, name, front })
}

fn Reader.add_door(edit self, name: Str, measured: Side, thickness: Str?) {
  var side = measured
  if thickness is some(written) {
    side.thickness = @add_measurement("thickness at door {name}", written)
  }

  added = @add_side(side)
  if side.opening == @sheet.openings.size {
    @sheet.openings.push(Opening { kind: :door, name, front: added })
    return
  }

  if @sheet.back_of(side.opening) is not none { fail @error("door {name} already joins two rooms") }
  front = @sheet.front_of(side.opening)
  if @sheet.room_of(front) == @current_room() { fail @error("this room already has a door {name}") }
  if front.thickness is none and side.thickness is none {
    fail @error("door {name} needs the wall's thickness on one side, or \"thickness ?\"")
  }

  @sheet.openings[side.opening].back = added
}

fn Reader.check_complete(self) {
  if @sheet.rooms.is_empty() { fail @error("the sheet has no rooms") }
  for room in @sheet.rooms {
    if room.walls.is_empty() {
      fail SheetError { line: room.line, message: "room {room.name} has no walls" }
    }
  }

  // A thickness lies between two rooms, so this is most likely a door whose name is misspelled.
  for door in @sheet.openings {
    front = @sheet.sides[door.front]
    if door.back is none and front.thickness is not none {
      message = "door {door.name} has a thickness, but no other room has a door of that name"
      fail SheetError { line: front.line, message }
    }
  }
}

// A room's height may come after its openings, so this waits for the whole sheet.
fn Reader.check_heights(self) {
  var errors = List<SheetError>()
  for index, opening in @sheet.openings {
    for side in @sheet.sides_of(index) {
      room = @sheet.rooms[@sheet.room_of(side)]
      source = @sheet.height_source(side)
      (some(height), some(ceiling)) = (source.height, room.height) else continue
      if height <= ceiling { continue }
      message = "{opening.label()} is {show(height)} high, but {room.name} is only {show(ceiling)}"
      errors.push(SheetError { line: source.line, message })
    }
  }

  if errors.min_by(error => error.line) is some(first) { fail first }
}
