// Checks a frame whose lines are tied, places its rooms, and makes a plan of them.
//
// Each run of checks fails at the first flaw that no diagonal's error could explain, and returns
// the others. A plan may have none of those either, but they don't rule out a triangle's side.
part of layout

// Checks the lengths that are forced so far, which needs no room to be placed.
fn Frame.check_lengths(self) -> List<Flaw> {
  claim if succeeds and result.is_empty() { @meets_diagonals() }

  var flaws = List<Flaw>()
  for span in @spans {
    if @span_flaw(span) is some(flaw) { flaws.push(@put_down_to_blur(flaw)) }
  }

  for clearance in @clearances {
    if @clearance_flaw(clearance) is some(flaw) { flaws.push(@put_down_to_blur(flaw)) }
  }

  diagonals = @diagonals()
  for at, diagonal in diagonals {
    invariant if flaws.is_empty() {
      every done in 0..at { @meets_diagonal(diagonals[done]) }
    }

    if @diagonal_flaw(diagonal) is some(flaw) { flaws.push(@put_down_to_blur(flaw)) }
  }

  flaws
}

// `lengths` has each measurement's length, if it can be drawn. `rooms` are those whose walls are
// all known, and `flaws` are those that a diagonal's error could explain.
data Placement { lengths: List<Int?>, rooms: List<PlacedRoom>, flaws: List<Flaw> }

// Checks the openings in each wall, and then places and checks each of these rooms by itself.
fn Frame.placement(self, rooms: [Size]) -> Placement {
  claim if succeeds and result.flaws.is_empty() {
    plans.keeps_openings_apart(result.lengths, @sheet)
  }

  claim if succeeds and @meets_spans() and @meets_diagonals() {
    plans.are_near(result.lengths, @readings, @sheet.tolerance)
  }

  claim if succeeds {
    every placed in result.rooms {
      plans.is_outline(placed.floor, @sheet, placed.room, @bearings, result.lengths)
    }
  }

  claim if succeeds {
    every room in rooms {
      if plans.has_every_wall(@sheet, room, result.lengths) {
        any placed in result.rooms { placed.room == room }
      }
    }
  }

  lengths = @lengths()
  var flaws = @check_openings(lengths), placed_rooms = List<PlacedRoom>()
  for room in rooms {
    placed = @place(room, lengths) else continue
    for crossing in geometry.crossings(placed.floor.points) {
      flaws.push(@put_down_to_blur(:crossed_walls(room, crossing)))
    }

    placed_rooms.push(placed)
  }

  Placement { lengths, rooms: placed_rooms, flaws }
}

fn Frame.check_openings(self, lengths: [Int?]) -> List<Flaw> {
  claim if succeeds and result.is_empty() { plans.keeps_openings_apart(lengths, @sheet) }

  var flaws = List<Flaw>()
  for wall in @sheet.walls {
    for j, second in wall.sides {
      for first in wall.sides[..j] {
        flaw = @pair_flaw(@sheet.sides[first], @sheet.sides[second], lengths) else continue
        flaws.push(@put_down_to_blur(flaw))
      }
    }
  }

  flaws
}

// Returns none if the length of a wall isn't forced.
fn Frame.place(self, room: Size, lengths: [Int?]) -> PlacedRoom? {
  claim (result is not none) == plans.has_every_wall(@sheet, room, lengths)
  claim if result is some(placed) {
    placed.room == room and plans.is_outline(placed.floor, @sheet, room, @bearings, lengths)
  }

  walls = @sheet.rooms[room].walls
  var legs = List<Leg>()
  for wall in walls {
    legs.push(Leg { heading: @bearing(wall).along, length: try lengths[@sheet.walls[wall].length] })
  }

  (x_line, y_line) = @corner_lines(walls[0])
  x = @ties.place(x_line)
  y = @ties.place(y_line)
  floor = Floor.enclosed_by(Point { x: x.coordinate, y: y.coordinate }, legs)
    else panic("lengths that are differences of coordinates add up to nothing")
  PlacedRoom { room, piece: Piece { x_group: x.group, y_group: y.group }, floor }
}

fn Frame.plan(self) -> Plan {
  claim if succeeds {
    result.is_drawn_as_listed(@sheet) and result.draws_all(@sheet, @rooms)
  }

  claim if succeeds and @meets_spans() and @meets_diagonals() {
    plans.are_near(result.lengths, @readings, @sheet.tolerance)
  }

  claim if succeeds { plans.keeps_openings_apart(result.lengths, @sheet) }

  Placement { lengths, rooms, flaws } = take @placement(@rooms.sorted())
  @refuse(flaws)
  plan = Plan.new(rooms, @bearings, lengths, @needed()) catch plans.Overlap(overlap) {
    fail @overlap_fault(overlap.first_room, overlap.second_room, overlap.depth)
  }

  for door in 0..@sheet.openings.size { @check_slide(plan.rooms, door, (_, _) => 0) }
  plan
}

fn Frame.overlap_fault(self, first: Size, second: Size, depth: Int) -> Fault {
  @fault(
    :overlap(first, second),
    @sheet.rooms[first].walls + @sheet.rooms[second].walls,
    excess: depth,
  )
}
