// Made-up apartments, and a plain judge of whether one is a floor plan. The judge follows the tape
// from room to room, allows no error, and uses none of the program's code.
import random { Rng }
import ./helpers { wall_name }

// Each length is a position in the Sketch's `numbers`, and each turn a position in its `turns`.
pub data SketchWall { length: Int, turn: Int }
pub data SketchDoor { name: Int, wall: Int, offset: Int, width: Int, thickness: Int }
pub data SketchRoom { walls: List<SketchWall>, diagonal: Int?, doors: List<SketchDoor> }

// `mark` is the finest mark on the tape, in thousandths of the unit.
pub table Notation | mark: Int | decimals: Int {
  mm               | 1000      | 0
  cm               | 100       | 1
  m                | 1         | 3
  inches           | 125       | 3
}

// `numbers` and `turns` are in the order of the sheet. A number counts thousandths of the unit. A
// right turn is 1, and a left one is -1. A room's diagonal runs from its first corner to its third.
pub data Sketch {
  notation: Notation,
  numbers: List<Int> = [],
  turns: List<Int> = [],
  rooms: List<SketchRoom> = [],
}

pub fn Notation.write(self, number: Int) -> Text {
  fraction = (number % 1000).zero_pad(3)
  decimals = if number % 10.pow(3 - @decimals) == 0 { @decimals } else { 3 }
  if decimals == 0 { "{number / 1000}" } else { "{number / 1000}.{fraction[..decimals]}" }
}

pub fn read_number(written: Str) -> Int? { (try written.to_float() * 1000.0).round().to_int() }

pub fn Sketch.with_number(self, at: Int, number: Int) -> Sketch {
  var changed = copy self
  changed.numbers[at] = number
  changed
}

pub fn Sketch.with_turn_reversed(self, at: Int) -> Sketch {
  var changed = copy self
  changed.turns[at] *= -1
  changed
}

// `tolerance` counts marks, so 20 is the default of a metric sheet.
pub fn Sketch.sheet(self, tolerance: Int, missing: [Int] = []) -> Text {
  var words = @numbers.map(number => @notation.write(number))
  for at in missing { words[at] = "?" }
  var text = "units {@notation.name}\ntolerance {@notation.write(tolerance * @notation.mark)}\n"
  for index, room in @rooms {
    text.add("room R{index}\n")
    for at, wall in room.walls {
      turn = if @turns[wall.turn] > 0 { "right" } else { "left" }
      text.add("wall {wall_name(at)} {words[wall.length]} {turn}\n")
    }

    if room.diagonal is some(length) { text.add("diagonal A C {words[length]}\n") }
    for door in room.doors {
      text.add("door d{door.name} on {wall_name(door.wall)} at {words[door.offset]} ")
      text.add("width {words[door.width]} thickness {words[door.thickness]}\n")
    }
  }

  text
}

data Spot { x: Int, y: Int }

fn Spot.plus(self, way: Spot, times: Int) -> Spot {
  Spot { x: @x + way.x * times, y: @y + way.y * times }
}

fn Spot.turned(self, turn: Int) -> Spot { Spot { x: -@y * turn, y: @x * turn } }

fn Spot.distance(self, other: Spot) -> Int {
  F64(@x - other.x).hypot(F64(@y - other.y)).round().to_int() else panic("a sketch is small")
}

fn Spot.way_to(self, other: Spot) -> Spot {
  Spot { x: (other.x - @x).sign(), y: (other.y - @y).sign() }
}

// Making one up

data Doorway { name: Int, jambs: [Spot; 2], thickness: Int }

fn Sketch.add_number(edit self, marks: Int) -> Int {
  @numbers.push(marks * @notation.mark)
  @numbers.size - 1
}

// A grid of rooms with notched corners, all joined by doors, which often form loops. Every length
// is a multiple of `scale` marks, apart from the diagonals.
pub fn apartment(edit rng: Rng, columns: Int, rows: Int, scale: Int) -> Sketch {
  xs = spans(edit rng, columns, scale)
  ys = spans(edit rng, rows, scale)
  var doorways = List.filled(columns * rows, List<Doorway>())
  var sketch = Sketch { notation: Notation.all[rng.below(Notation.all.size)] }
  for room in 0..columns * rows {
    (column, row) = (room % columns, room / columns)
    if column > 0 {
      (from, to) = opening(edit rng, ys[row], scale)
      walls = [(room - 1, xs[column - 1].1), (room, xs[column].0)]
      for (side, x) in walls {
        jambs = [Spot { x, y: from }, Spot { x, y: to }]
        doorways[side].push(Doorway { name: 2 * room, jambs, thickness: walls[1].1 - walls[0].1 })
      }
    }

    if row > 0 and (column == 0 or rng.chance(0.5)) {
      (from, to) = opening(edit rng, xs[column], scale)
      walls = [(room - columns, ys[row - 1].1), (room, ys[row].0)]
      for (side, y) in walls {
        jambs = [Spot { x: from, y }, Spot { x: to, y }]
        thickness = walls[1].1 - walls[0].1
        doorways[side].push(Doorway { name: 2 * room + 1, jambs, thickness })
      }
    }
  }

  for room, doors in doorways {
    corners = outline(edit rng, xs[room % columns], ys[room / columns], scale)
    sketch.measure(corners, doors, rng.chance(0.3))
  }

  sketch
}

// Where each column or row starts and ends, with a wall between each and the next.
fn spans(edit rng: Rng, count: Int, scale: Int) -> List<(Int, Int)> {
  var found = List<(Int, Int)>(), start = 0
  for _ in 0..count {
    end = start + scale * rng.between(30, 70)
    found.push((start, end))
    start = end + scale * rng.between(1, 4)
  }

  found
}

// Doors keep clear of the notches, which reach at most 9 from a corner.
fn opening(edit rng: Rng, span: (Int, Int), scale: Int) -> (Int, Int) {
  width = rng.between(6, 9)
  from = span.0 + scale * rng.between(10, (span.1 - span.0) / scale - 10 - width)
  (from, from + scale * width)
}

// The corners, from any one of them, and in either direction.
fn outline(edit rng: Rng, xs: (Int, Int), ys: (Int, Int), scale: Int) -> List<Spot> {
  var corners = List<Spot>(), arriving = Spot { x: 0, y: -1 }
  for (x, y) in [(xs.0, ys.0), (xs.1, ys.0), (xs.1, ys.1), (xs.0, ys.1)] {
    leaving = arriving.turned(1)
    if rng.chance(0.2) {
      (back, on) = (scale * rng.between(4, 9), scale * rng.between(4, 9))
      early = Spot { x, y }.plus(arriving, -back)
      corners += [early, early.plus(leaving, on), Spot { x, y }.plus(leaving, on)]
    } else {
      corners.push(Spot { x, y })
    }

    arriving = leaving
  }

  if rng.chance(0.5) { corners.reverse() }
  start = rng.below(corners.size)
  corners[start..] + corners[..start]
}

fn Sketch.measure(edit self, corners: [Spot], doorways: [Doorway], has_diagonal: Bool) {
  ring = corners + corners[..2]
  var room = SketchRoom { walls: [], diagonal: none, doors: [] }
  for at in 0..corners.size {
    is_right = ring[at].way_to(ring[at + 1]).turned(1) == ring[at + 1].way_to(ring[at + 2])
    length = @add_number(ring[at].distance(ring[at + 1]))
    room.walls.push(SketchWall { length, turn: @turns.size })
    @turns.push(if is_right { 1 } else { -1 })
  }

  if has_diagonal { room.diagonal = @add_number(ring[0].distance(ring[2])) }
  for doorway in doorways {
    [a, b] = doorway.jambs
    for wall in 0..corners.size {
      if ring[wall].way_to(a) != a.way_to(ring[wall + 1]) { continue }
      if ring[wall].way_to(a) != ring[wall].way_to(ring[wall + 1]) { continue }
      room.doors.push(SketchDoor {
        name: doorway.name,
        wall,
        offset: @add_number(min(ring[wall].distance(a), ring[wall].distance(b))),
        width: @add_number(a.distance(b)),
        thickness: @add_number(doorway.thickness),
      })
    }
  }

  @rooms.push(room)
}

// Judging one

// Follows the tape from the start of one wall, and returns each wall's start if the room closes.
fn Sketch.trace(self, room: SketchRoom, first: Int, start: Spot, first_way: Spot) -> List<Spot>? {
  var corners = List.filled(room.walls.size, start), at = start, way = first_way
  for step in 0..room.walls.size {
    index = (first + step) % room.walls.size
    corners[index] = at
    if @numbers[room.walls[index].length] <= 0 { return none }
    at = at.plus(way, @numbers[room.walls[index].length])
    way = way.turned(@turns[room.walls[index].turn])
  }

  if at == start and way == first_way { corners } else { none }
}

// The distance between two spots, to the nearest mark.
fn Sketch.taped(self, from: Spot, to: Spot) -> Int {
  marks = F64(from.x - to.x).hypot(F64(from.y - to.y)) / F64(@notation.mark)
  @notation.mark * (marks.round().to_int() else panic("a sketch is small"))
}

// Whether a walk around the corners never visits a spot twice. Only the order of the coordinates
// matters, so each is replaced by its rank, which keeps the walk short.
fn is_simple(corners: [Spot]) -> Bool {
  ranked = corners.map(corner => Spot {
    x: corners.count(other => other.x < corner.x),
    y: corners.count(other => other.y < corner.y),
  })

  var visited = Set<Spot>(), steps = 0
  for at, corner in ranked {
    next = ranked[(at + 1) % ranked.size]
    steps += corner.distance(next)
    for step in 0..corner.distance(next) { visited.add(corner.plus(corner.way_to(next), step)) }
  }

  visited.size == steps
}

pub fn Sketch.is_room(self, room: SketchRoom) -> Bool {
  corners = @trace(room, 0, Spot { x: 0, y: 0 }, Spot { x: 1, y: 0 }) else return false
  if room.diagonal is some(length) and @numbers[length] != @taped(corners[0], corners[2]) {
    return false
  }

  is_simple(corners) and room.doors.all(door => {
    end = @numbers[door.offset] + @numbers[door.width]
    @numbers[door.width] > 0
      and @numbers[door.thickness] > 0
      and end <= @numbers[room.walls[door.wall].length]
  })
}

fn Sketch.handedness(self, room: SketchRoom) -> Int {
  room.walls.sum(wall => @turns[wall.turn]).sign()
}

// Steps through a door of a room that's been placed, and traces the room on the other side.
fn Sketch.trace_beyond(
  self,
  room: SketchRoom,
  corners: [Spot],
  door: SketchDoor,
  far_room: SketchRoom,
  far_door: SketchDoor,
) -> List<Spot>? {
  (width, thickness) = (@numbers[door.width], @numbers[door.thickness])
  if (width, thickness) != (@numbers[far_door.width], @numbers[far_door.thickness]) { return none }
  way = corners[door.wall].way_to(corners[(door.wall + 1) % corners.size])
  outward = way.turned(-@handedness(room))
  far_way = outward.turned(-@handedness(far_room))
  along = @numbers[door.offset] + if far_way == way { 0 } else { width }
  jamb = corners[door.wall].plus(way, along).plus(outward, thickness)
  @trace(far_room, far_door.wall, jamb.plus(far_way, -@numbers[far_door.offset]), far_way)
}

// Whether the outline holds the unit square whose top left corner is at (x, y).
fn holds(corners: [Spot], x: Int, y: Int) -> Bool {
  var is_inside = false
  for at, corner in corners {
    next = corners[(at + 1) % corners.size]
    if corner.x > x and min(corner.y, next.y) <= y < max(corner.y, next.y) {
      is_inside = not is_inside
    }
  }

  is_inside
}

pub fn Sketch.is_plan(self) -> Bool {
  if not @rooms.all(room => @is_room(room)) { return false }

  // Each room has a door to an earlier one, so it has been placed by the time it's reached.
  first = @trace(@rooms[0], 0, Spot { x: 0, y: 0 }, Spot { x: 1, y: 0 }) else return false
  var placed = Map.of_pairs([(0, first)])
  for index, room in @rooms {
    for door in room.doors {
      for far, far_room in @rooms {
        far_door = far_room.doors.first_where(other => other.name == door.name) else continue
        if far <= index { continue }
        corners = placed.get(index) else panic("rooms are placed in order")
        traced = @trace_beyond(room, corners, door, far_room, far_door) else return false
        if placed.get_or_insert(far, traced) != traced { return false }
      }
    }
  }

  outlines = placed.values()
  corners = outlines.flat_map(each_outline => each_outline)
  corners.all(a => corners.all(b => outlines.count(around => holds(around, a.x, b.y)) <= 1))
}
