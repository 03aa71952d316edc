// Faults that only show once every room is placed, and that may just be the tape's error in a side
// that's worked out from a diagonal. The layout then starts again, and leaves that side unknown.
part of layout

// The error in the sides that these diagonals fill in could explain all that's wrong.
data Blurred { diagonals: List<Size> }

fn Frame.diagonals_among(self, measurements: [Size]) -> List<Size> {
  @sheet.diagonals.map(diagonal => diagonal.length).filter(at => measurements.has(at))
}

// Returns the diagonals whose error could explain the plan's fault, if any. Fails if the plan also
// has a fault that none could explain.
fn Frame.diagonals_to_blame(self, fault: Fault) -> List<Size> {
  suspected = @diagonals_among(fault.suspects)
  if suspected.is_empty() { return [] }
  trial = Frame { ..self, excuses_blur: true }
  parting = trial.check_placement()
  if fault.problem is :overlap(_, _) { parting } else { suspected }
}

// Checks the rooms as `plan` does, but with leeway. Returns the diagonals that overlaps are put
// down to.
fn Frame.check_placement(self) -> List<Size> {
  lengths = @lengths()
  @check_doors(lengths)
  placed = @rooms.sorted().filter_map(room => @place(room, lengths))
  var lines = List<List<Size>>()
  for at, second in placed {
    for first in placed[..at] {
      if first.piece == second.piece { lines += @parting_lines(first, second) }
    }
  }

  for door in 0..@sheet.doors.size { @check_slide(placed, door) }
  @diagonals_among(lines.flat_map(facing => @ties.reasons(facing)))
}

// Wherever the floors overlap, returns the walls whose leeway could part them.
fn Frame.parting_lines(self, first: PlacedRoom, second: PlacedRoom) -> List<List<Size>> {
  var found = List<List<Size>>()
  for a in first.floor.tiles {
    for b in second.floor.tiles {
      if not a.overlaps(b) { continue }
      ways = @intrusions(first.room, a, second.room, b) + @intrusions(second.room, b, first.room, a)
      shallowest = ways.filter(way => way.depth <= @leeway(way.lines)).min_by(way => way.depth)
        else fail @overlap_fault(first.room, second.room, first.floor.depth_in(second.floor))
      found.push(shallowest.lines)
    }
  }

  found
}

// The edge of one tile is this far past the facing edge of another. They lie on these `lines`.
data Intrusion { depth: Int, lines: List<Size> }

// How far tile `a` reaches into tile `b` from the west, and from the north.
fn Frame.intrusions(self, room: Size, a: Rectangle, other: Size, b: Rectangle) -> List<Intrusion> {
  [(false, a.right, b.left), (true, a.bottom, b.top)].map(((is_horizontal, end, start)) => {
    lines = @walls_running(room, is_horizontal).filter(wall => @ties.place(wall).coordinate == end)
      + @walls_running(other, is_horizontal).filter(wall => @ties.place(wall).coordinate == start)
    Intrusion { depth: end - start, lines }
  })
}

fn Frame.walls_running(self, room: Size, is_horizontal: Bool) -> List<Size> {
  @sheet.rooms[room].walls.filter(wall => @bearing(wall).along.is_horizontal() == is_horizontal)
}

// The leeway among those walls of these rooms that run one way.
fn Frame.leeway_among(self, rooms: [Size], is_horizontal: Bool) -> Int {
  if not @excuses_blur { return 0 }
  @leeway(rooms.flat_map(room => @walls_running(room, is_horizontal)))
}
