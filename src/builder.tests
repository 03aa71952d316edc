// Makes up apartments, and measures them without error. Coordinates here count marks of the tape.
import random { Rng }
import ./model { Notation, Sketch, SketchDiagonal, SketchDoor, SketchRoom, SketchWall, Spot }

// How many rooms a test draws. The slower tests take fewer than an ordinary job may have.
pub type RoomCount = Int where 1 <= it <= 12
pub type UpToEight = Int where 1 <= it <= 8
pub type UpToSix = Int where 1 <= it <= 6
pub type TwoToSix = Int where 2 <= it <= 6
pub type TwoToFour = Int where 2 <= it <= 4

// A room is some 50 times `scale` across. A small scale makes for many coincidences. The rooms come
// in any order, their doors often form loops, and now and then no door joins two parts.
pub fn apartment(
  edit rng: Rng,
  room_count: Int,
  scale: Int,
  has_windows: Bool = false,
  is_in_feet: Bool = false,
) -> Sketch {
  var builder = Builder { rng: random.new(rng.next()), scale }
  cells = if rng.chance(0.4) { builder.grid(room_count) } else { builder.partition(room_count) }
  for cell in cells { builder.add_room(cell) }
  rng.shuffle(edit builder.rooms)
  builder.add_doors()
  if has_windows { builder.add_windows() }

  decimal = Notation.all.filter(notation => notation is not :feet)
  var sketch = Sketch {
    notation: if is_in_feet { :feet } else { decimal[rng.below(decimal.size)] },
  }

  for room in builder.rooms { measure(edit rng, edit sketch, room) }
  sketch
}

// Gives everything a height, though some rooms have the ceiling's, and some doors their other
// side's.
pub fn with_heights(edit rng: Rng, take sketch: Sketch) -> Sketch {
  mark = sketch.notation.mark
  sketch.ceiling = 2500 * mark
  var named = Set<Int>()
  for edit room in reverse sketch.rooms {
    if rng.chance(0.3) { room.height = rng.between(2200, 3000) * mark }
    for edit door in room.doors {
      if not named.has(door.name) or rng.chance(0.3) { door.height = rng.between(900, 2200) * mark }
      named.add(door.name)
    }
  }

  sketch
}

// A rectangle. `bite` is the size of what another room takes from its top left corner.
data Cell { low: Spot, size: Spot, bite: Spot? = none }

data Doorway { name: Int, jambs: [Spot; 2], thickness: Int?, is_window: Bool = false }

// The corners go clockwise.
data Shape { corners: List<Spot>, doorways: List<Doorway> = [] }

// A stretch of a room's wall, which the wall of `far_room` faces from `thickness` away.
data Facing { room: Int, far_room: Int, start: Spot, end: Spot, thickness: Int }

type Builder { rng: Rng, scale: Int, rooms: List<Shape> = [], door_count: Int = 0 }

fn Builder.length(edit self, low: Int, high: Int) -> Int {
  @rng.between(low * @scale, high * @scale)
}

// Where each column or row starts and how wide it is, with a wall between each and the next.
fn Builder.strips(edit self, count: Int) -> List<(Int, Int)> {
  var found = List<(Int, Int)>(), start = 0
  for _ in 0..count {
    size = @length(30, 70)
    found.push((start, size))
    start += size + @length(1, 4)
  }

  found
}

fn Builder.grid(edit self, count: Int) -> List<Cell> {
  columns = @rng.between(1, 3)
  xs = @strips(columns)
  ys = @strips(count)
  List.filled_by(count, cell => {
    ((x, width), (y, depth)) = (xs[cell % columns], ys[cell / columns])
    Cell { low: Spot { x, y }, size: Spot { x: width, y: depth } }
  })
}

// Keeps dividing the largest rectangle, either across or by walling off a corner.
fn Builder.partition(edit self, count: Int) -> List<Cell> {
  side = (2500 * count).isqrt()
  whole = Spot { x: @length(side - 20, side + 20), y: @length(side - 20, side + 20) }
  var cells: List<Cell> = [Cell { low: Spot { x: 0, y: 0 }, size: whole }]
  while cells.size < count {
    largest = cells.find_max_by(cell => (cell.bite is none, cell.size.x * cell.size.y))
    Cell { low, size, .. } = cells.remove(largest else panic("there's a cell"))
    part = Spot { x: size.x * @rng.between(35, 55) / 100, y: size.y * @rng.between(35, 55) / 100 }
    taken = Spot { x: part.x + @length(1, 2), y: part.y + @length(1, 2) }
    if cells.size + 3 >= count and @rng.chance(0.4) {
      cells += [Cell { low, size: part }, Cell { low, size, bite: taken }]
    } else if size.x > size.y {
      cells.push(Cell { low, size: Spot { ..size, x: part.x } })
      cells.push(Cell { low: low.plus(east, taken.x), size: size.plus(east, -taken.x) })
    } else {
      cells.push(Cell { low, size: Spot { ..size, y: part.y } })
      cells.push(Cell { low: low.plus(south, taken.y), size: size.plus(south, -taken.y) })
    }
  }

  cells
}

const east = Spot { x: 1, y: 0 }
const south = Spot { x: 0, y: 1 }

fn along(way: Spot, spot: Spot) -> Int { way.x * spot.x + way.y * spot.y }

// Some corners get a notch, which may be as shallow as a chimney breast.
fn Builder.add_room(edit self, cell: Cell) {
  var corners = List<Spot>(), corner = cell.low, arriving = east.turned(-1), notch = cell.bite
  for _ in 0..4 {
    leaving = arriving.turned(1)
    if notch is none and @rng.chance(0.2) {
      notch = Spot {
        x: @rng.between(@scale, cell.size.x / 4),
        y: @rng.between(@scale, cell.size.y / 4),
      }
    }

    if notch.take() is some(size) {
      (back, on) = (along(arriving, size).abs(), along(leaving, size).abs())
      early = corner.plus(arriving, -back)
      corners += [early, early.plus(leaving, on), corner.plus(leaving, on)]
    } else {
      corners.push(corner)
    }

    corner = corner.plus(leaving, along(leaving, cell.size).abs())
    arriving = leaving
  }

  @rooms.push(Shape { corners })
}

fn walls(corners: [Spot]) -> List<(Spot, Spot)> {
  List.filled_by(corners.size, at => (corners[at], corners[(at + 1) % corners.size]))
}

// The stretches of wall between two rooms that are long enough for a door.
fn Builder.facings(self, room: Int, far_room: Int) -> List<Facing> {
  var found = List<Facing>()
  for (from, to) in walls(@rooms[room].corners) {
    way = from.way_to(to)
    for (far_from, far_to) in walls(@rooms[far_room].corners) {
      thickness = along(way.turned(-1), far_to.plus(from, -1))
      if far_to.way_to(far_from) != way or not (0 < thickness <= 4 * @scale) { continue }
      first = max(0, along(way, far_to.plus(from, -1)))
      last = min(from.distance(to), along(way, far_from.plus(from, -1)))
      if last - first < 9 * @scale { continue }
      (start, end) = (from.plus(way, first), from.plus(way, last))
      found.push(Facing { room, far_room, start, end, thickness })
    }
  }

  found
}

// The jambs of a door between these spots, which is sometimes flush with one of them.
fn Builder.opening(edit self, start: Spot, end: Spot) -> [Spot; 2] {
  width = @length(6, 9)
  spare = start.distance(end) - width
  offset = if @rng.chance(0.15) { spare * @rng.below(2) } else { @rng.between(0, spare) }
  @door_count += 1
  [start.plus(start.way_to(end), offset), start.plus(start.way_to(end), offset + width)]
}

// Whether the room already has a door in some of the wall between these jambs.
fn Builder.is_taken(self, room: Int, jambs: [Spot; 2]) -> Bool {
  [a, b] = jambs
  way = a.way_to(b)
  @rooms[room].doorways.any(doorway => {
    [c, d] = doorway.jambs
    (from, to) = (along(way, c.plus(a, -1)), along(way, d.plus(a, -1)))
    c == a.plus(way, from)
      and d == a.plus(way, to)
      and max(from, to) > 0
      and min(from, to) < a.distance(b)
  })
}

fn Builder.add_door(edit self, facing: Facing) {
  [a, b] = @opening(facing.start, facing.end)
  outward = facing.start.way_to(facing.end).turned(-1)
  unmeasured_side = @rng.below(3)
  beyond = [a.plus(outward, facing.thickness), b.plus(outward, facing.thickness)]
  if @is_taken(facing.room, [a, b]) or @is_taken(facing.far_room, beyond) { return }
  for side, room in [facing.room, facing.far_room] {
    depth = side * facing.thickness
    jambs = [a.plus(outward, depth), b.plus(outward, depth)]
    thickness = if side == unmeasured_side { none } else { some(facing.thickness) }
    @rooms[room].doorways.push(Doorway { name: @door_count, jambs, thickness })
  }
}

fn Builder.add_doors(edit self) {
  for room in 0..@rooms.size {
    for far_room in 0..room {
      for facing in @facings(room, far_room) {
        if @rng.chance(0.85) { @add_door(facing) }
        if @rng.chance(0.05) { @add_door(facing) }
      }
    }

    (start, end) = @rng.choice(walls(@rooms[room].corners)) else panic("a room has walls")
    if start.distance(end) >= 9 * @scale and @rng.chance(0.3) {
      jambs = @opening(start, end)
      if @is_taken(room, jambs) { continue }
      @rooms[room].doorways.push(Doorway { name: @door_count, jambs, thickness: none })
    }
  }
}

fn Builder.add_windows(edit self) {
  for room in 0..@rooms.size {
    for _ in 0..@rng.below(5) {
      (start, end) = @rng.choice(walls(@rooms[room].corners)) else panic("a room has walls")
      if start.distance(end) < 9 * @scale { continue }
      jambs = @opening(start, end)
      if @is_taken(room, jambs) { continue }
      window = Doorway { name: @door_count, jambs, thickness: none, is_window: true }
      @rooms[room].doorways.insert(@rng.between(0, @rooms[room].doorways.size), window)
    }
  }
}

fn write_down(edit sketch: Sketch, marks: Int) -> Int {
  sketch.numbers.push(marks * sketch.notation.mark)
  sketch.numbers.size - 1
}

// Walks around the room from any corner, and in either direction.
fn measure(edit rng: Rng, edit sketch: Sketch, shape: Shape) {
  var corners = if rng.chance(0.5) { shape.corners.reversed() } else { copy shape.corners }
  corners.rotate_left(rng.below(corners.size))
  var room = SketchRoom { walls: [], diagonals: [], doors: [] }
  for at, (from, to) in walls(corners) {
    is_right = from.way_to(to).turned(1) == to.way_to(corners[(at + 2) % corners.size])
    length = write_down(edit sketch, from.distance(to))
    room.walls.push(SketchWall { length, turn: sketch.turns.size })
    sketch.turns.push(if is_right { 1 } else { -1 })
  }

  while rng.chance(if room.diagonals.is_empty() { 0.4 } else { 0.55 }) {
    from = rng.below(corners.size)
    to = (from + rng.between(2, corners.size - 2)) % corners.size
    (origin, mark) = (Spot { x: 0, y: 0 }, sketch.notation.mark)
    taped = sketch.taped(origin.plus(corners[from], mark), origin.plus(corners[to], mark))
    length = write_down(edit sketch, taped / mark)
    room.diagonals.push(SketchDiagonal { from, to, length })
  }

  for doorway in shape.doorways {
    [a, b] = doorway.jambs
    wall = walls(corners)
        .find_where(((from, to)) => doorway.jambs.all(jamb => is_on(jamb, from, to)))
      else panic("a door is in a wall")
    offset = write_down(edit sketch, min(corners[wall].distance(a), corners[wall].distance(b)))
    width = write_down(edit sketch, a.distance(b))
    thickness = doorway.thickness.map(marks => write_down(edit sketch, marks))
    Doorway { name, is_window, .. } = doorway
    room.doors.push(SketchDoor { name, wall, offset, width, thickness, is_window })
  }

  sketch.rooms.push(room)
}

fn is_on(spot: Spot, from: Spot, to: Spot) -> Bool {
  spot == from or spot == to or from.way_to(spot) == spot.way_to(to)
}
