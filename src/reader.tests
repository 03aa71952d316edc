import ./helpers { units }

const two_rooms = """
  units m  # as on the tape
  room Front hall
    wall A 4.12 right
    wall B ? left
    diagonal A B 4.12
    door hall on B at 0.5 width 0.8 thickness 0.12

  room Bath
    wall A 2 right
    door hall on A at 1 width ?
  """

test "reads rooms, walls, diagonals and doors" {
  sheet = parse(two_rooms)
  expect sheet.unit == :m and sheet.tolerance == units(0.02)
  expect sheet.rooms.map(room => room.name) == ["Front hall", "Bath"]
  expect sheet.walls.map(wall => (wall.previous, wall.next)) == [(1, 1), (0, 0), (2, 2)]
  expect sheet.walls.map(wall => wall.turn.name).join(" ") == "right left right"
  expect sheet.diagonals == [Diagonal { from: 0, to: 1, length: 2 }]
  expect sheet.sides_of(0).map(side => side.wall) == [1, 2]
  expect sheet.measurements[1].value is none
  expect sheet.measurements[5] == Measurement {
    room: 0,
    label: "thickness at door hall",
    line: 6,
    written: "0.12",
    value: units(0.12),
  }
}

test "a tolerance is in the sheet's units, whichever comes first" {
  top = each("units mm\ntolerance 5", "tolerance 5\nunits mm")
  expect parse("{top}\nroom R\nwall A 1 left").tolerance == units(5.0)
}

fn refusal(text: Str) -> Text {
  _ = parse(text) catch e { return "{e.line}: {e.message}" }
  "accepted"
}

test "a mistake is refused with its line" {
  room = "room R\nwall A 1 left\n"
  door = "door d on A at 0 width 1"
  expect refusal("") == "1: the sheet has no rooms"
  expect refusal("room R\n{room}") == "2: there's already a room R"
  expect refusal("room S\n{room}") == "1: room S has no walls"
  expect refusal("units feet") == "1: expected units mm|cm|m|inches"
  expect refusal("wall A 1 left") == "1: expected a room line before this one"
  expect refusal("{room}units m") == "3: the units are set once, before the first room"
  expect refusal("{room}tolerance 1") == "3: the tolerance is set once, before the first room"
  expect refusal("{room}stairs")
    == "3: expected units, tolerance, height, room, wall, diagonal, door or window"
  expect refusal("{room}wall B 1 up") == "3: expected wall NAME LENGTH left|right"
  expect refusal("{room}wall A 1 left") == "3: this room already has a wall A"
  expect refusal("{room}wall B 1,5 left")
    == "3: 1,5 isn't a length below a million with at most three decimals, such as 30.5"
  expect refusal("{room}diagonal A B 1") == "3: this room has no wall B above this line"
  expect refusal("{room}diagonal A A 1") == "3: a diagonal needs two different corners"
  expect refusal("{room}{door}\n{door}") == "4: this room already has a door d"
  expect refusal("{room}{door} thickness 1")
    == "3: door d has a thickness, but no other room has a door of that name"
  expect refusal("{room}{door}\nroom S\nwall A 1 left\n{door}")
    == "6: door d needs the wall's thickness on one side, or \"thickness ?\""
  expect refusal("{two_rooms}\n{room}door hall on A at 0 width 1")
    == "13: door hall already joins two rooms"
}

test "a window joins no rooms, and its name need only differ from its room's other windows" {
  room = "wall A 1 left\nwindow w on A at 0 width 1\n"
  door = "door w on A at 0 width 1 thickness 1\n"
  sheet = parse("room R\n{room}{door}room S\n{room}{door}")
  expect sheet.openings.map(one => one.label()).join(", ") == "window w, door w, window w"
  expect List.filled_by(sheet.openings.size, at => sheet.sides_of(at).size) == [1, 2, 1]
  expect sheet.walls.map(wall => wall.sides.map(side => sheet.sides[side].opening))
    == [[0, 1], [2, 1]]
  expect refusal("room R\n{room}wall B 1 left\nwindow w on B at 0 width 1")
    == "5: this room already has a window w"
  expect refusal("room R\n{room}window v on A at 0 width 1 thickness 1")
    == "4: expected window NAME on WALL at LENGTH width LENGTH [height LENGTH]"
}

test "a room has its own height, or else the ceiling's" {
  wall = "wall A 1 left\n"
  sheet =
    parse("height 2.5\nunits m\nroom R\n{wall}height 3\nroom S\n{wall}room T\nheight ?\n{wall}")
  expect sheet.rooms.map(room => room.height else 0) == [units(3.0), units(2.5), 0]
  expect sheet.measurements.size == 3
  expect parse("{each("", "height ?\n")}room R\n{wall}").rooms[0].height is none
}

// The door is on lines 3 and 7, in a hall that's 250 high and a loft that's 200.
fn hall_and_loft(hall_end: Str, loft_end: Str) -> Text {
  door = "wall A 1 left\ndoor d on A at 0 width 1"
  "room Hall\n{door} thickness 1 {hall_end}\nheight 250\nroom Loft\n{door} {loft_end}\nheight 200"
}

fn door_heights(hall_end: Str, loft_end: Str) -> List<Int> {
  sheet = parse(hall_and_loft(hall_end, loft_end))
  sheet.sides_of(0).map(side => (sheet.height_source(side).height else 0) / units(1.0))
}

test "a door's known height serves both its rooms, unless each gives one" {
  unknown = each("", "height ?")
  expect door_heights("height 200", unknown) == [200, 200]
  expect door_heights(unknown, "height 190") == [190, 190]
  expect door_heights("height 250", "height 190") == [250, 190]
  expect door_heights(unknown, unknown) == [0, 0]
}

test "a height is refused if it's 0, or given twice, or too great for a room that it serves" {
  room = "room R\nwall A 1 left\n"
  window = "window w on A at 0 width 1"
  twice = "a height is set once before the first room, and once in each room"
  expect refusal("height ?\nheight 1\n{room}") == "2: {twice}"
  expect refusal("height 1\n{room}height 1\nheight 1") == "5: {twice}"
  expect refusal("height 0\n{room}height 1") == "1: a height can't be 0"
  expect refusal("{room}{each("", window)} height 0.0") == "3: a height can't be 0"
  expect refusal("{room}height") == "3: expected height LENGTH"
  expect refusal("{room}{window} {each("height", "height 1 height 1")}")
    .starts_with("3: expected w")
  expect refusal("{room}door d on A at 0 width 1 height 1 thickness 1").starts_with("3: expected d")
  expect refusal("height 2\n{room}{window} height 2.001")
    == "4: window w is 2.001 high, but R is only 2"
  expect refusal("height 2\n{room}{window} height 3\nheight {each("3", "?")}") == "accepted"
  expect refusal(hall_and_loft("height 210", "")) == "3: door d is 210 high, but Loft is only 200"
  expect refusal(hall_and_loft("height 190", "height 210")).starts_with("7: ")
  expect refusal(hall_and_loft("", "height 260")).starts_with("7: ")
  expect refusal(hall_and_loft("height 190\n{window} height 251", "height 210")).starts_with("4: ")
}

test "any length in an inch sheet may have feet and fractions, even above the units" {
  sheet = parse("""
    tolerance 1/16
    height 8'
    units inches
    room R
      height 7'6"
      wall A 12'5-1/2 left
      wall B 10.5 left
      diagonal A B 1'1/4
      door d on A at 3/4 width 30" thickness 4-1/2 height 6'8
    room S
      wall A 1' left
      door d on A at 0' width 2'6
    """)
  expect show(sheet.tolerance) == "0.0625" and sheet.front_of(0).height == units(80.0)
  expect sheet.rooms.map(room => room.height else 0) == [units(90.0), units(96.0)]
  expect sheet.measurements.map(one => one.shown()).join(" ")
    == "149.5 10.5 12.25 0.75 30 4.5 12 0 30"
}

test "a metric sheet refuses feet, fractions and inch marks at the first line that has one" {
  length = each("8'", "3/4", "5-1/2", `96"`)
  metric = each("", "units mm", "units cm", "units m")
  message = "{length} needs \"units inches\", or else write a number such as 30.5"
  expect refusal("tolerance {length}\nheight 9'\n{metric}\nroom R\nstairs") == "1: {message}"
  expect refusal("{metric}\nheight {length}\nroom R\nwall A 1 left") == "2: {message}"
  expect refusal("{metric}\nroom R\nwall A {length} left") == "3: {message}"
  expect refusal("{metric}\nroom R\nwall A 1 left\nheight {length}") == "4: {message}"
}

test "a length in no known form is refused with one that's right" {
  room = "units inches\nroom R\n"
  examples = "such as 149.5, or in inches 12'5-1/2"
  expect refusal("{room}wall A 12'12 left")
    == "3: 12'12 isn't a length {examples}. It has to be below a million with at most three "
      + "decimals, with whole feet, less than 12 inches after them, and any fraction a proper one "
      + "over 2, 4, 8 or 16"
  expect refusal("height 7.5'\n{room}").starts_with("1: 7.5' isn't a length {examples}.")
  expect refusal("{room}wall A 12' 5 1/2\" left")
    == "3: expected wall NAME LENGTH left|right, where a length is one word, {examples}"
  expect refusal("{room}door d on A at 1' 3 width 30").ends_with(examples)
  expect refusal("height 7' 6\n{room}").ends_with(examples)
  expect refusal("height 0'0\n{room}") == "1: a height can't be 0"
}

expect parse("room a\u{1b}[2J\nwall A 1 left").rooms[0].name == "a\u{fffd}[2J"
