// Right-angled outlines on a page, where x runs east and y runs south.
part proofs/geometry

pub data Point { x: Int, y: Int }

// The cases are in clockwise order.
pub table Heading | dx: Int | dy: Int {
  east            | 1       | 0
  south           | 0       | 1
  west            | -1      | 0
  north           | 0       | -1
}

// Turns clockwise by this many right angles.
pub fn Heading.turned(self, quarters: Int) -> Heading {
  Heading.all[(Int(self) + quarters).floor_mod(4)]
}

// 1 if the heading runs up its axis, and -1 if it runs down.
pub fn Heading.sign(self) -> Int { @dx + @dy }

pub fn Heading.is_horizontal(self) -> Bool { @dy == 0 }

pub data Leg { heading: Heading, length: Int }

spec fn eastward(legs: [Leg]) -> Int { legs.sum(leg => leg.heading.dx * leg.length) }

spec fn southward(legs: [Leg]) -> Int { legs.sum(leg => leg.heading.dy * leg.length) }

pub spec fn leads(from: Point, heading: Heading, length: Int, to: Point) -> Bool {
  match heading {
    :east => to.x == from.x + length and to.y == from.y
    :south => to.x == from.x and to.y == from.y + length
    :west => to.x == from.x - length and to.y == from.y
    :north => to.x == from.x and to.y == from.y - length
  }
}

// Each leg leads from one of the points to the next.
pub spec fn is_walk(points: [Point], legs: [Leg]) -> Bool {
  points.size == legs.size + 1
    and every at, leg in legs { leads(points[at], leg.heading, leg.length, points[at + 1]) }
}

// Returns `start`, and then the end of each leg.
pub fn walk(start: Point, legs: [Leg]) -> List<Point> {
  claim is_walk(result, legs) and result[0] == start
  claim result[legs.size].x == start.x + eastward(legs)
  claim result[legs.size].y == start.y + southward(legs)

  var at = start, points: List<Point> = [start]
  for index, leg in legs {
    invariant points.size == index + 1 and points[0] == start and points[index] == at

    at = Point { x: at.x + leg.heading.dx * leg.length, y: at.y + leg.heading.dy * leg.length }
    points.push(at)
  }

  points
}

pub data Rectangle { left: Int, top: Int, right: Int, bottom: Int }

pub fn Rectangle.between(a: Point, b: Point) -> Rectangle {
  Rectangle { left: min(a.x, b.x), top: min(a.y, b.y), right: max(a.x, b.x), bottom: max(a.y, b.y) }
}

pub fn bounds(points: [Point]) -> Rectangle {
  require not points.is_empty()

  var low = points[0], high = points[0]
  for point in points {
    low = Point { x: min(low.x, point.x), y: min(low.y, point.y) }
    high = Point { x: max(high.x, point.x), y: max(high.y, point.y) }
  }

  Rectangle.between(low, high)
}

// How far either could be moved and still touch the other. It's below 0 if they're apart.
fn Rectangle.reach_into(self, other: Rectangle) -> Int {
  min(min(other.right - @left, @right - other.left), min(other.bottom - @top, @bottom - other.top))
}

// Whether it covers the smallest square whose top left corner is at (x, y).
pub spec fn Rectangle.covers(self, x: Int, y: Int) -> Bool {
  @left <= x < @right and @top <= y < @bottom
}

// Rectangles that only share an edge don't overlap.
pub fn Rectangle.overlaps(self, other: Rectangle) -> Bool {
  claim result == any x: Int, y: Int { @covers(x, y) and other.covers(x, y) }

  spec x = max(@left, other.left)
  spec y = max(@top, other.top)
  prove (@covers(x, y) and other.covers(x, y))
    == (x < min(@right, other.right) and y < min(@bottom, other.bottom))
  max(@left, other.left) < min(@right, other.right)
    and max(@top, other.top) < min(@bottom, other.bottom)
}

// The legs at these positions meet, and still would if either were moved by as much as `depth`.
pub data Crossing { first: Size, second: Size, depth: Int }

// Returns each pair of legs of a closed walk that meet, though they aren't neighbors.
pub fn crossings(points: [Point]) -> List<Crossing> {
  last = points.size - 2
  var found = List<Crossing>()
  for first in 0..last {
    leg = Rectangle.between(points[first], points[first + 1])
    for second in first + 2..=last {
      are_neighbors = first == 0 and second == last
      depth = leg.reach_into(Rectangle.between(points[second], points[second + 1]))
      if not are_neighbors and depth >= 0 { found.push(Crossing { first, second, depth }) }
    }
  }

  found
}

// Whether the wall from `a` to `b` runs past the squares whose top edges are at `y`.
spec fn passes(a: Point, b: Point, y: Int) -> Bool { min(a.y, b.y) <= y < max(a.y, b.y) }

// How many walls lie due west of the smallest square whose top left corner is at (x, y).
spec fn walls_west(points: [Point], x: Int, y: Int) -> Int {
  range_list(1, points.size).count(i => passes(points[i - 1], points[i], y) and points[i].x <= x)
}

spec fn layers(tiles: [Rectangle], x: Int, y: Int) -> Int { tiles.count(tile => tile.covers(x, y)) }

// What a closed walk encloses, cut into rectangles. The first of the points is also the last.
pub type Floor { pub readonly points: List<Point>, pub readonly tiles: List<Rectangle> }
  claim @points.size > 0 and @points[0] == @points[@points.size - 1]

  // Each square inside the walls is in just one tile, and no other square is in any.
  claim every x: Int, y: Int { layers(@tiles, x, y) == walls_west(@points, x, y) % 2 }

// A square is inside if the way out of it crosses an odd number of walls.
spec fn Floor.holds(self, x: Int, y: Int) -> Bool { walls_west(@points, x, y) % 2 == 1 }

// Returns none unless the legs lead back to `start`.
pub fn Floor.enclosed_by(start: Point, legs: [Leg]) -> Floor? {
  claim (result is not none) == (eastward(legs) == 0 and southward(legs) == 0)
  claim if result is some(floor) { floor.points[0] == start and is_walk(floor.points, legs) }

  points = walk(start, legs)
  if points[points.size - 1] != start { return none }
  Floor { points, tiles: cut_into_tiles(points) }
}

// Between two neighboring levels of corners, the floor lies between every other pair of walls.
fn cut_into_tiles(points: [Point]) -> List<Rectangle> {
  claim every x: Int, y: Int { layers(result, x, y) == walls_west(points, x, y) % 2 }

  levels = levels_of(points)
  var tiles = List<Rectangle>()
  for level in 1..levels.size {
    invariant every x: Int, y: Int {
      layers(tiles, x, y)
        == if level > 1 and levels[0] <= y < levels[level - 1] {
          walls_west(points, x, y) % 2
        } else {
          0
        }
    }

    (top, bottom) = (levels[level - 1], levels[level])
    strip = tile_strip(walls_across(points, top), top, bottom)
    prove every x: Int, y: Int {
      if top <= y < bottom { walls_west(points, x, y) == walls_west(points, x, top) }
    } by {
      same_between_levels(points, x, top, y)
    }

    tiles += strip
  }

  prove every x: Int, y: Int {
    if levels.size == 0 or y < levels[0] or levels[levels.size - 1] <= y {
      walls_west(points, x, y) == 0
    }
  } by {
    none_beyond_levels(points, x, y)
  }

  tiles
}

fn levels_of(points: [Point]) -> List<Int> {
  claim every point in points { result.has(point.y) }
  claim every j in 0..result.size {
    every i in 0..j { result[i] < result[j] }
  }

  var levels = points.map(point => point.y).sorted()
  levels.dedup()
  levels
}

// Returns the x of each wall that passes this level, from west to east.
fn walls_across(points: [Point], y: Int) -> List<Int> {
  claim result.is_sorted()
  claim every x: Int { count_to(result, x) == walls_west(points, x, y) }

  var walls = List<Int>()
  for at in 1..points.size {
    if (points[at - 1].y <= y) != (points[at].y <= y) { walls.push(points[at].x) }
  }

  walls.sort()
  walls
}

spec fn count_to(walls: [Int], x: Int) -> Int { walls.count(wall => wall <= x) }

fn tile_strip(walls: [Int], top: Int, bottom: Int) -> List<Rectangle> {
  require walls.size % 2 == 0  // A closed walk comes back across each level that it crosses.
  proved require walls.is_sorted()
  claim every x: Int, y: Int {
    layers(result, x, y) == if top <= y < bottom { count_to(walls, x) % 2 } else { 0 }
  }

  var tiles = List<Rectangle>()
  for pair in 0..walls.size / 2 {
    // The tiles so far cover what has an odd number of the walls so far to its west.
    invariant every x: Int, y: Int {
      layers(tiles, x, y) == if top <= y < bottom { count_to(walls[..2 * pair], x) % 2 } else { 0 }
    }

    (left, right) = (walls[2 * pair], walls[2 * pair + 1])
    prove every x: Int {
      count_to(walls[..2 * pair + 2], x) % 2
        == count_to(walls[..2 * pair], x) % 2 + Int(left <= x < right)
    }

    tiles.push(Rectangle { left, top, right, bottom })
  }

  tiles
}

pub fn Floor.area(self) -> F64 {
  @tiles.sum(tile => F64(tile.right - tile.left) * F64(tile.bottom - tile.top))
}

// No spot is inside the walls of both.
pub spec fn Floor.is_apart_from(self, other: Floor) -> Bool {
  every x: Int, y: Int { not (@holds(x, y) and other.holds(x, y)) }
}

pub fn Floor.overlaps(self, other: Floor) -> Bool {
  claim result == not @is_apart_from(other)

  prove every x: Int, y: Int {
    @holds(x, y) == any tile in @tiles { tile.covers(x, y) }
  }

  prove every x: Int, y: Int {
    other.holds(x, y) == any tile in other.tiles { tile.covers(x, y) }
  }

  @tiles.any(mine => other.tiles.any(theirs => mine.overlaps(theirs)))
}

// The floors have a square of this size in common, and maybe a larger one.
pub fn Floor.depth_in(self, other: Floor) -> Int {
  var depth = 0
  for a in @tiles {
    for b in other.tiles {
      width = min(a.right, b.right) - max(a.left, b.left)
      depth = max(depth, min(width, min(a.bottom, b.bottom) - max(a.top, b.top)))
    }
  }

  depth
}
