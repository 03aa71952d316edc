// An apartment's measurements, and a plain judge of whether they're a floor plan. The judge follows
// the tape from room to room, allows no error, and uses none of the program's code.
import ./helpers { wall_name }

// Each length is a position in the Sketch's `numbers`, and each turn a position in its `turns`.
// A height is just a number.
pub data SketchWall { length: Int, turn: Int }
pub data SketchDiagonal { from: Int, to: Int, length: Int }

pub data SketchDoor {
  name: Int,
  wall: Int,
  offset: Int,
  width: Int,
  thickness: Int?,
  is_window: Bool = false,
  height: Int? = none,
}

pub data SketchRoom {
  walls: List<SketchWall>,
  diagonals: List<SketchDiagonal>,
  doors: List<SketchDoor>,
  height: Int? = none,
}

// `mark` is the finest mark on the tape, in half-thousandths of the unit, and a diagonal is read to
// the nearest `step`. With `feet`, a length is written as 12'5-3/16.
pub table Notation | unit: Str | mark: Int | step: Int | decimals: Int {
  mm               | "mm"      | 2000      | 2000      | 0
  cm               | "cm"      | 200       | 200       | 1
  m                | "m"       | 2         | 2         | 3
  inches           | "inches"  | 250       | 250       | 3
  feet             | "inches"  | 125       | 250       | 3
}

// `numbers` and `turns` are in the order of the sheet. A number counts half-thousandths of the
// unit. A right turn is 1, and a left one is -1. A door whose offset is `unplaced` may overlap
// others.
pub data Sketch {
  notation: Notation,
  numbers: List<Int> = [],
  turns: List<Int> = [],
  rooms: List<SketchRoom> = [],
  unplaced: List<Int> = [],
  ceiling: Int? = none,
}

pub fn Notation.can_write(self, length: Int) -> Bool { length % 2 == 0 or length % @mark == 0 }

fn in_feet(length: Int) -> Text {
  (feet, rest) = (length / 24_000, length % 24_000)
  if rest % 125 != 0 { return "{feet}'{Notation.inches.write(rest)}" }
  (inches, sixteenths) = (rest / 2000, rest % 2000 / 125)
  if sixteenths == 0 { return "{feet}'{inches}" }
  common = sixteenths.gcd(16)
  "{feet}'{inches}-{sixteenths / common}/{16 / common}"
}

pub fn Notation.write(self, length: Int) -> Text {
  require @can_write(length)

  if self is :feet { return in_feet(length) }
  number = length / 2
  fraction = (number % 1000).zero_pad(3)
  decimals = if number % 10.pow(3 - @decimals) == 0 { @decimals } else { 3 }
  if decimals == 0 { "{number / 1000}" } else { "{number / 1000}.{fraction[..decimals]}" }
}

pub fn read_number(written: Str) -> Int? { (try written.to_float() * 2000.0).round().to_int() }

pub fn Sketch.with_number(self, at: Int, number: Int) -> Sketch {
  var changed = copy self
  changed.numbers[at] = number
  changed
}

pub fn Sketch.with_turn_reversed(self, at: Int) -> Sketch {
  var changed = copy self
  changed.turns[at] *= -1
  changed
}

// `tolerance` counts marks.
pub fn Sketch.sheet(self, tolerance: Int, missing: [Int] = []) -> Text {
  var words = @numbers.map(number => @notation.write(number))
  for at in missing { words[at] = "?" }
  var text = "units {@notation.unit}\ntolerance {@notation.write(tolerance * @notation.mark)}\n"
  if @ceiling is some(height) { text.add("height {@notation.write(height)}\n") }
  for index, room in @rooms {
    text.add("room R{index}\n")
    if room.height is some(height) { text.add("height {@notation.write(height)}\n") }
    for at, wall in room.walls {
      turn = if @turns[wall.turn] > 0 { "right" } else { "left" }
      text.add("wall {wall_name(at)} {words[wall.length]} {turn}\n")
    }

    for diagonal in room.diagonals {
      text.add("diagonal {wall_name(diagonal.from)} {wall_name(diagonal.to)} ")
      text.add("{words[diagonal.length]}\n")
    }

    for door in room.doors {
      kind = if door.is_window { "window" } else { "door" }
      text.add("{kind} d{door.name} on {wall_name(door.wall)} at {words[door.offset]} ")
      text.add("width {words[door.width]}")
      if door.thickness is some(at) { text.add(" thickness {words[at]}") }
      if door.height is some(height) { text.add(" height {@notation.write(height)}") }
      text.add("\n")
    }
  }

  text
}

pub data Spot { x: Int, y: Int }

pub fn Spot.plus(self, way: Spot, times: Int) -> Spot {
  Spot { x: @x + way.x * times, y: @y + way.y * times }
}

pub fn Spot.turned(self, turn: Int) -> Spot { Spot { x: -@y * turn, y: @x * turn } }

pub fn Spot.distance(self, other: Spot) -> Int {
  F64(@x - other.x).hypot(F64(@y - other.y)).round().to_int() else panic("a sketch is small")
}

pub fn Spot.way_to(self, other: Spot) -> Spot {
  Spot { x: (other.x - @x).sign(), y: (other.y - @y).sign() }
}

// Follows the tape from the start of one wall, and returns each wall's start if the room closes.
fn Sketch.trace(self, room: SketchRoom, first: Int, start: Spot, first_way: Spot) -> List<Spot>? {
  var corners = List.filled(room.walls.size, start), at = start, way = first_way
  for step in 0..room.walls.size {
    index = (first + step) % room.walls.size
    corners[index] = at
    if @numbers[room.walls[index].length] <= 0 { return none }
    at = at.plus(way, @numbers[room.walls[index].length])
    way = way.turned(@turns[room.walls[index].turn])
  }

  if at == start and way == first_way { corners } else { none }
}

// The distance between two spots, to the nearest step.
pub fn Sketch.taped(self, from: Spot, to: Spot) -> Int {
  steps = F64(from.x - to.x).hypot(F64(from.y - to.y)) / F64(@notation.step)
  @notation.step * (steps.round().to_int() else panic("a sketch is small"))
}

// Whether a walk around the corners never visits a spot twice. Only the order of the coordinates
// matters, so each is replaced by its rank, which keeps the walk short.
fn is_simple(corners: [Spot]) -> Bool {
  ranked = corners.map(corner => Spot {
    x: corners.count(other => other.x < corner.x),
    y: corners.count(other => other.y < corner.y),
  })

  var visited = Set<Spot>(), steps = 0
  for at, corner in ranked {
    next = ranked[(at + 1) % ranked.size]
    steps += corner.distance(next)
    for step in 0..corner.distance(next) { visited.add(corner.plus(corner.way_to(next), step)) }
  }

  visited.size == steps
}

// Each door ends before the other starts, or is so narrow that it doesn't matter.
fn Sketch.have_room(self, doors: [SketchDoor], overhang: Int) -> Bool {
  doors.all(door => doors.all(other => {
    door == other or door.wall != other.wall or [(door, other), (other, door)].any(((a, b)) => {
      @numbers[a.offset] + @numbers[a.width] <= @numbers[b.offset] + overhang
        or @numbers[a.width] <= overhang
    })
  }))
}

// A door may run past a corner, or into another door, by `overhang`.
pub fn Sketch.is_room(self, room: SketchRoom, overhang: Int = 0) -> Bool {
  compared = room.doors.filter(door => not @unplaced.has(door.offset))
  if not @have_room(compared, overhang) { return false }
  corners = @trace(room, 0, Spot { x: 0, y: 0 }, Spot { x: 1, y: 0 }) else return false
  for diagonal in room.diagonals {
    if @numbers[diagonal.length] != @taped(corners[diagonal.from], corners[diagonal.to]) {
      return false
    }
  }

  is_simple(corners) and room.doors.all(door => {
    end = @numbers[door.offset] + @numbers[door.width]
    @numbers[door.width] > 0
      and not (door.thickness is some(at) and @numbers[at] <= 0)
      and @numbers[door.offset] >= -overhang
      and end <= @numbers[room.walls[door.wall].length] + overhang
  })
}

pub fn Sketch.handedness(self, room: SketchRoom) -> Int {
  room.walls.sum(wall => @turns[wall.turn]).sign()
}

// Steps through a door of a room that's been placed, and traces the room on the other side.
fn Sketch.trace_beyond(
  self,
  room: SketchRoom,
  corners: [Spot],
  door: SketchDoor,
  far_room: SketchRoom,
  far_door: SketchDoor,
) -> List<Spot>? {
  width = @numbers[door.width]
  thicknesses = [door.thickness, far_door.thickness].filter_map(at => @numbers[try at])
  thickness = thicknesses[0]
  if width != @numbers[far_door.width] or thicknesses.last() != thickness { return none }
  way = corners[door.wall].way_to(corners[(door.wall + 1) % corners.size])
  outward = way.turned(-@handedness(room))
  far_way = outward.turned(-@handedness(far_room))
  along = @numbers[door.offset] + if far_way == way { 0 } else { width }
  jamb = corners[door.wall].plus(way, along).plus(outward, thickness)
  @trace(far_room, far_door.wall, jamb.plus(far_way, -@numbers[far_door.offset]), far_way)
}

// Whether the outline holds the unit square whose top left corner is at (x, y).
fn holds(corners: [Spot], x: Int, y: Int) -> Bool {
  var is_inside = false
  for at, corner in corners {
    next = corners[(at + 1) % corners.size]
    if corner.x > x and min(corner.y, next.y) <= y < max(corner.y, next.y) {
      is_inside = not is_inside
    }
  }

  is_inside
}

// Returns the outlines of the rooms that can be reached from this one, if their doors agree.
fn Sketch.piece(self, first: Int) -> Map<Int, List<Spot>>? {
  outline = try @trace(@rooms[first], 0, Spot { x: 0, y: 0 }, Spot { x: 1, y: 0 })
  var placed = Map.of_pairs([(first, outline)]), waiting: List<Int> = [first]
  while waiting.pop() is some(index) {
    for door in @rooms[index].doors {
      for far, far_room in @rooms {
        far_door = far_room.doors.first_where(other => other.name == door.name) else continue
        if far == index { continue }
        corners = placed.get(index) else panic("a room is placed before it waits")
        traced = try @trace_beyond(@rooms[index], corners, door, far_room, far_door)
        if not placed.has(far) { waiting.push(far) }
        if placed.get_or_insert(far, traced) != traced { return none }
      }
    }
  }

  placed
}

// Each piece has the outlines of rooms that doors join. Its earliest room starts eastward.
pub fn Sketch.pieces(self) -> List<Map<Int, List<Spot>>>? {
  var pieces = List<Map<Int, List<Spot>>>()
  for room in 0..@rooms.size {
    if not pieces.any(piece => piece.has(room)) { pieces.push(try @piece(room)) }
  }

  pieces
}

fn are_apart(outlines: [List<Spot>]) -> Bool {
  corners = outlines.flat_map(outline => outline)
  xs = Set.of(corners.map(corner => corner.x))
  ys = Set.of(corners.map(corner => corner.y))
  xs.all(x => ys.all(y => outlines.count(outline => holds(outline, x, y)) <= 1))
}

pub fn Sketch.is_plan(self, overhang: Int = 0) -> Bool {
  @rooms.all(room => @is_room(room, overhang))
    and @pieces() is some(pieces)
    and pieces.all(piece => are_apart(piece.values()))
}

// A room's floor, skirting and walls. The room has to close, and everything has to have a height.
fn Sketch.figures(self, room: SketchRoom) -> List<Int> {
  corners = @trace(room, 0, Spot { x: 0, y: 0 }, Spot { x: 1, y: 0 }) else panic("it closes")
  var twice = 0
  for at, corner in corners {
    next = corners[(at + 1) % corners.size]
    twice += corner.x * next.y - next.x * corner.y
  }

  around = room.walls.sum(wall => @numbers[wall.length])
  var skirting = around, paint = around * (room.height else @ceiling else panic("no height"))
  for door in room.doors {
    sides = @rooms.flat_map(one => one.doors).filter(other => other.name == door.name)
    paint -= @numbers[door.width] * (door.height else sides.filter_map(side => side.height)[0])
    if not door.is_window { skirting -= @numbers[door.width] }
  }

  [twice.abs() / 2, max(skirting, 0), max(paint, 0)]
}

// Each room's three figures, and then their totals.
pub fn Sketch.all_figures(self) -> List<Int> {
  rooms = @rooms.map(room => @figures(room))
  rooms.flat_map(figures => figures)
    + List.filled_by(3, kind => rooms.sum(figures => figures[kind]))
}
