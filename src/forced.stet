// What the written numbers force, with no gap taken up or shared. This needs no plan, so it has an
// answer even for readings that have a fault.
part of layout

fn Frame.as_written(sheet: Sheet, readings: Readings, rooms: [Size]) -> Frame {
  var frame = Frame.new(sheet, readings, rooms)
  frame.tie_as_written()
  frame.solve_diagonals() catch _ {}  // What they haven't filled in by then stays unknown.
  frame
}

// Returns each length as the written numbers force it, with no gap shared among them.
pub fn forced_lengths(sheet: Sheet, readings: Readings, rooms: [Size]) -> List<Int?> {
  Frame.as_written(sheet, readings, rooms).lengths()
}

// Returns the measurements on which it depends what a missing one is forced to be.
pub fn grounds(sheet: Sheet, readings: Readings, rooms: [Size], missing: Size) -> List<Size> {
  frame = Frame.as_written(sheet, readings, rooms)
  var lines = List<Size>()
  for span in frame.spans {
    if span.measurement == missing { lines += [span.from, span.to] }
  }

  for diagonal in frame.diagonals() {
    (x, y) = frame.runs(diagonal)
    if diagonal.length == missing { lines += [x.from, x.to, y.from, y.to] }
  }

  reasons = frame.ties.reasons(lines)
  reasons + frame.rivals_of(reasons, with_triangles: true)
}
