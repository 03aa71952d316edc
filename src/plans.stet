// Rooms that have been put together.
import ./bearings { Bearing }
import ./geometry { Floor }
import ./sheets { Readings, Sheet, Side }

// Rooms are in the same piece if the measurements fix where one is from the other, both east to
// west and north to south. Coordinates in different pieces have nothing to do with each other.
pub data Piece { x_group: Size, y_group: Size }

pub data PlacedRoom { room: Size, piece: Piece, floor: Floor }

// `rooms` has just the rooms whose walls are all known. `lengths` has each measurement's length on
// the plan, if it's forced. Taking the measurements in `needed` would force all the others.
pub type Plan {
  pub readonly rooms: List<PlacedRoom>,
  pub readonly bearings: List<Bearing?>,
  pub readonly lengths: List<Int?>,
  pub readonly needed: List<Size>,
}
  claim are_apart(@rooms)

// No spot lies on the floors of two rooms.
spec fn are_apart(rooms: [PlacedRoom]) -> Bool {
  every j in 0..rooms.size {
    every i in 0..j {
      if rooms[i].piece == rooms[j].piece { rooms[i].floor.is_apart_from(rooms[j].floor) }
    }
  }
}

// Each of the room's walls leads from one corner of the floor to the next.
pub spec fn is_outline(
  floor: Floor,
  sheet: Sheet,
  room: Int,
  bearings: [Bearing?],
  lengths: [Int?],
) -> Bool {
  walls = sheet.rooms.get(room)?.walls else return false
  floor.points.size == walls.size + 1 and every at, index in walls {
    sheet.walls.get(index) is some(wall)
      and bearings.get(index) is some(some(bearing))
      and lengths.get(wall.length) is some(some(length))
      and geometry.leads(floor.points[at], bearing.along, length, floor.points[at + 1])
  }
}

// The floors are drawn with the lengths and the bearings that the plan lists.
pub spec fn Plan.is_drawn_as_listed(self, sheet: Sheet) -> Bool {
  every placed in @rooms {
    is_outline(placed.floor, sheet, placed.room, @bearings, @lengths)
  }
}

pub spec fn has_every_wall(sheet: Sheet, room: Int, lengths: [Int?]) -> Bool {
  walls = sheet.rooms.get(room)?.walls else return false
  every index in walls {
    sheet.walls.get(index) is some(wall) and lengths.get(wall.length) is some(some(_))
  }
}

// None of these rooms is left off, unless the length of a wall isn't known.
pub spec fn Plan.draws_all(self, sheet: Sheet, rooms: [Size]) -> Bool {
  every room in rooms {
    if has_every_wall(sheet, room, @lengths) {
      any placed in @rooms { placed.room == room }
    }
  }
}

// No length is further from its reading than the tolerance.
pub spec fn are_near(lengths: [Int?], readings: Readings, tolerance: Int) -> Bool {
  every at, length in lengths {
    if length is some(drawn) { is_near(drawn, readings, at, tolerance) }
  }
}

pub spec fn is_near(length: Int, readings: Readings, measurement: Int, tolerance: Int) -> Bool {
  not (readings.lengths.get(measurement) is some(some(given))
    and (given - length).abs() > tolerance)
}

// No stretch of wall that's longer than the tolerance lies within both openings.
pub spec fn are_clear(first: Side, second: Side, lengths: [Int?], tolerance: Int) -> Bool {
  every from: Int, to: Int {
    if covers(first, lengths, from, to) and covers(second, lengths, from, to) {
      to - from <= tolerance
    }
  }
}

spec fn covers(side: Side, lengths: [Int?], from: Int, to: Int) -> Bool {
  lengths.get(side.offset) is some(some(offset))
    and lengths.get(side.width) is some(some(width))
    and offset <= from
    and to <= offset + width
}

pub spec fn keeps_openings_apart(lengths: [Int?], sheet: Sheet) -> Bool {
  every wall in sheet.walls {
    every j in 0..wall.sides.size {
      every i in 0..j {
        sheet.sides.get(wall.sides[i]) is some(first)
          and sheet.sides.get(wall.sides[j]) is some(second)
          and are_clear(first, second, lengths, sheet.tolerance)
      }
    }
  }
}

// All of the above hold, for these readings.
pub spec fn Plan.is_plan_of(self, sheet: Sheet, readings: Readings, rooms: [Size]) -> Bool {
  @is_drawn_as_listed(sheet)
    and @draws_all(sheet, rooms)
    and are_near(@lengths, readings, sheet.tolerance)
    and keeps_openings_apart(@lengths, sheet)
}

pub data Overlap { first_room: Size, second_room: Size, depth: Int }

pub fn Plan.new(
  take rooms: List<PlacedRoom>,
  take bearings: List<Bearing?>,
  take lengths: List<Int?>,
  take needed: List<Size>,
) -> Plan {
  claim succeeds == are_apart(old rooms)
  claim if succeeds {
    result.rooms == old rooms and result.bearings == old bearings and result.lengths == old lengths
  }

  for j, second in rooms {
    for first in rooms[..j] {
      if first.piece == second.piece and first.floor.overlaps(second.floor) {
        depth = first.floor.depth_in(second.floor)
        fail Overlap { first_room: first.room, second_room: second.room, depth }
      }
    }
  }

  Plan { rooms, bearings, lengths, needed }
}

pub fn Plan.has_room(self, room: Size) -> Bool {
  claim result == any placed in @rooms { placed.room == room }

  @rooms.any(placed => placed.room == room)
}

// Returns the rooms of each piece, in the order of the sheet.
pub fn Plan.pieces(self) -> List<List<PlacedRoom>> {
  @rooms.group_by(placed => placed.piece).values()
}
