// A side that's worked out from a diagonal is blurred, since its triangle magnifies the tape's
// error. A flaw that its blur could explain isn't the sheet's fault, so that side is left unknown.
// If the flaw only shows once every room is placed, that takes a new attempt.
part of layout

// The error in the sides that these diagonals fill in could explain all that's wrong.
data Blurred { diagonals: List<Size> }

// Returns the flaw if blur could explain it, and otherwise fails with it.
fn Frame.put_down_to_blur(self, take flaw: Flaw) -> Flaw {
  is_explained = match flaw {
    :past_limit(_, lines, excess) => excess <= @ties.blur(lines)
    :wrong_diagonal(diagonal, given, _) => @could_stretch(diagonal, given)
    :crossed_walls(room, crossing) => crossing.depth < @ties.blur(@sheet.rooms[room].walls)
  }

  if not is_explained { fail @fault_of(flaw) }
  flaw
}

// Whether the blur in its runs could bring a diagonal within the tolerance of this length.
fn Frame.could_stretch(self, diagonal: Diagonal, length: Int) -> Bool {
  (x, y) = @runs(diagonal)
  (some(width), some(depth)) = (@run_size(x), @run_size(y)) else return true
  (dx, dy) = (@ties.blur([x.from, x.to]), @ties.blur([y.from, y.to]))
  shortest = @hypotenuse(max(width - dx, 0), max(depth - dy, 0))
  shortest - @sheet.tolerance <= length <= @hypotenuse(width + dx, depth + dy) + @sheet.tolerance
}

fn Frame.diagonals_among(self, measurements: [Size]) -> List<Size> {
  @sheet.diagonals.map(diagonal => diagonal.length).filter(at => measurements.has(at))
}

// Returns the diagonals whose error could explain the plan's fault, if any. Fails if the plan also
// has a fault that none could explain.
fn Frame.diagonals_to_blame(self, fault: Fault) -> List<Size> {
  suspected = @diagonals_among(fault.suspects)
  if suspected.is_empty() { return [] }
  placed = @placement(@rooms.sorted()).rooms
  parting = @parting_diagonals(placed)
  for door in 0..@sheet.openings.size {
    @check_slide(placed, door, (rooms, is_horizontal) => @blur_among(rooms, is_horizontal))
  }

  if fault.problem is :overlap(_, _) { parting } else { suspected }
}

// Returns the diagonals that the overlaps among these rooms are put down to.
fn Frame.parting_diagonals(self, placed: [PlacedRoom]) -> List<Size> {
  var lines = List<List<Size>>()
  for at, second in placed {
    for first in placed[..at] {
      if first.piece == second.piece { lines += @parting_lines(first, second) }
    }
  }

  @diagonals_among(lines.flat_map(facing => @ties.reasons(facing)))
}

// Wherever the floors overlap, returns the walls whose blur could part them.
fn Frame.parting_lines(self, first: PlacedRoom, second: PlacedRoom) -> List<List<Size>> {
  var found = List<List<Size>>()
  for a in first.floor.tiles {
    for b in second.floor.tiles {
      if not a.overlaps(b) { continue }
      ways = @intrusions(first.room, a, second.room, b) + @intrusions(second.room, b, first.room, a)
      shallowest = ways.filter(way => way.depth <= @ties.blur(way.lines)).min_by(way => way.depth)
        else fail @overlap_fault(first.room, second.room, first.floor.depth_in(second.floor))
      found.push(shallowest.lines)
    }
  }

  found
}

// The edge of one tile is this far past the facing edge of another. They lie on these `lines`.
data Intrusion { depth: Int, lines: List<Size> }

// How far tile `a` reaches into tile `b` from the west, and from the north.
fn Frame.intrusions(self, room: Size, a: Rectangle, other: Size, b: Rectangle) -> List<Intrusion> {
  [(false, a.right, b.left), (true, a.bottom, b.top)].map(((is_horizontal, end, start)) => {
    lines = @walls_running(room, is_horizontal).filter(wall => @ties.place(wall).coordinate == end)
      + @walls_running(other, is_horizontal).filter(wall => @ties.place(wall).coordinate == start)
    Intrusion { depth: end - start, lines }
  })
}

fn Frame.walls_running(self, room: Size, is_horizontal: Bool) -> List<Size> {
  @sheet.rooms[room].walls.filter(wall => @bearing(wall).along.is_horizontal() == is_horizontal)
}

// The blur among those walls of these rooms that run one way.
fn Frame.blur_among(self, rooms: [Size], is_horizontal: Bool) -> Int {
  @ties.blur(rooms.flat_map(room => @walls_running(room, is_horizontal)))
}
