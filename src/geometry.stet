// Right-angled outlines on a page, where x runs east and y runs south.

pub data Point { x: Int, y: Int }

// The cases are in clockwise order.
pub table Heading | dx: Int | dy: Int {
  east            | 1       | 0
  south           | 0       | 1
  west            | -1      | 0
  north           | 0       | -1
}

// Turns clockwise by this many right angles.
pub fn Heading.turned(self, quarters: Int) -> Heading {
  Heading.all[(Int(self) + quarters).floor_mod(4)]
}

// 1 if the heading runs up its axis, and -1 if it runs down.
pub fn Heading.sign(self) -> Int { @dx + @dy }

pub fn Heading.is_horizontal(self) -> Bool { @dy == 0 }

pub data Leg { heading: Heading, length: Int }

spec fn eastward(legs: [Leg]) -> Int { legs.sum(leg => leg.heading.dx * leg.length) }

spec fn southward(legs: [Leg]) -> Int { legs.sum(leg => leg.heading.dy * leg.length) }

// Returns `start`, and then the end of each leg.
pub fn walk(start: Point, legs: [Leg]) -> List<Point> {
  claim result.size == legs.size + 1 and result[0] == start
  claim result[legs.size].x == start.x + eastward(legs)
  claim result[legs.size].y == start.y + southward(legs)

  var at = start, points: List<Point> = [start]
  for index, leg in legs {
    invariant points.size == index + 1 and points[0] == start and points[index] == at

    at = Point { x: at.x + leg.heading.dx * leg.length, y: at.y + leg.heading.dy * leg.length }
    points.push(at)
  }

  points
}

pub data Rectangle { left: Int, top: Int, right: Int, bottom: Int }

pub fn Rectangle.between(a: Point, b: Point) -> Rectangle {
  Rectangle { left: min(a.x, b.x), top: min(a.y, b.y), right: max(a.x, b.x), bottom: max(a.y, b.y) }
}

pub fn bounds(points: [Point]) -> Rectangle {
  require not points.is_empty()

  var low = points[0], high = points[0]
  for point in points {
    low = Point { x: min(low.x, point.x), y: min(low.y, point.y) }
    high = Point { x: max(high.x, point.x), y: max(high.y, point.y) }
  }

  Rectangle.between(low, high)
}

// Whether they'd still touch if either were moved by as much as `leeway`.
fn Rectangle.touches(self, other: Rectangle, leeway: Int) -> Bool {
  min(other.right - @left, @right - other.left) >= leeway
    and min(other.bottom - @top, @bottom - other.top) >= leeway
}

// Whether it covers the smallest square whose top left corner is at (x, y).
pub spec fn Rectangle.covers(self, x: Int, y: Int) -> Bool {
  @left <= x < @right and @top <= y < @bottom
}

// Rectangles that only share an edge don't overlap.
fn Rectangle.overlaps(self, other: Rectangle) -> Bool {
  claim result == any x: Int, y: Int { @covers(x, y) and other.covers(x, y) }

  spec x = max(@left, other.left)
  spec y = max(@top, other.top)
  prove (@covers(x, y) and other.covers(x, y))
    == (x < min(@right, other.right) and y < min(@bottom, other.bottom))
  max(@left, other.left) < min(@right, other.right)
    and max(@top, other.top) < min(@bottom, other.bottom)
}

// Returns the positions of two legs of a closed walk that meet, though they aren't neighbors, and
// that moving the corners by `leeway` wouldn't part.
pub fn first_crossing(points: [Point], leeway: Int = 0) -> (Size, Size)? {
  last = points.size - 2
  for i in 0..last {
    leg = Rectangle.between(points[i], points[i + 1])
    for j in i + 2..=last {
      are_neighbors = i == 0 and j == last
      if not are_neighbors and leg.touches(Rectangle.between(points[j], points[j + 1]), leeway) {
        return (i, j)
      }
    }
  }

  none
}

// What a closed walk encloses, cut into rectangles. The first of the points is also the last.
pub type Floor { pub readonly points: List<Point>, pub readonly tiles: List<Rectangle> }
  claim @points.size > 0 and @points[0] == @points[@points.size - 1]

// Returns none unless the legs lead back to `start`.
pub fn Floor.enclosed_by(start: Point, legs: [Leg]) -> Floor? {
  claim (result is not none) == (eastward(legs) == 0 and southward(legs) == 0)

  points = walk(start, legs)
  if points[points.size - 1] != start { return none }
  Floor { points, tiles: cut_into_tiles(points) }
}

// Between two neighboring levels of corners, the floor lies between every other pair of walls.
fn cut_into_tiles(points: [Point]) -> List<Rectangle> {
  var levels = points.map(point => point.y).sorted(), tiles = List<Rectangle>()
  levels.dedup()
  for level in 1..levels.size {
    top = levels[level - 1]
    var walls = List<Int>()
    for i in 1..points.size {
      if (points[i - 1].y <= top) != (points[i].y <= top) { walls.push(points[i].x) }
    }

    walls.sort()
    for pair in walls.chunks(2) {
      tiles.push(Rectangle { left: pair[0], top, right: pair[1], bottom: levels[level] })
    }
  }

  tiles
}

pub fn Floor.area(self) -> F64 {
  @tiles.sum(tile => F64(tile.right - tile.left) * F64(tile.bottom - tile.top))
}

pub spec fn Floor.is_apart_from(self, other: Floor) -> Bool {
  every mine in @tiles {
    every theirs in other.tiles {
      every x: Int, y: Int { not (mine.covers(x, y) and theirs.covers(x, y)) }
    }
  }
}

pub fn Floor.overlaps(self, other: Floor) -> Bool {
  claim result == not @is_apart_from(other)

  @tiles.any(mine => other.tiles.any(theirs => mine.overlaps(theirs)))
}
