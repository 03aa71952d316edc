// Limits on the sizes in many plans at once, without laying out any of them.
//
// A plan moves no measurement by more than the tolerance, and its loops close. So the limits hold
// whichever corrections it has, and however its gaps are shared.
part of layout

// The least and the most that a measurement may be read as.
pub data Latitude { low: Amount, high: Amount }

// Covers each plan of these rooms that has these turns, whose readings are within their latitudes,
// and that knows every length which `known` does. Returns none if there can't be one.
pub fn extremes(
  sheet: Sheet,
  readings: Readings,
  rooms: [Size],
  latitudes: [Latitude?],
  known: [Int?],
) -> Sizes? {
  frame = Frame.new(sheet, readings, rooms) catch _ { return none }
  spacing = frame.spacing(latitudes, known) catch _ { return none }
  var lengths = List<Interval?>.filled(sheet.measurements.size, none)
  for span in frame.spans {
    lengths[span.measurement] = apart(spacing, span.from, span.to)?.times(span.sign)
  }

  var floors = List<Interval?>.filled(sheet.rooms.size, none)
  for room in rooms { floors[room] = frame.floor_area(room, spacing, lengths) }
  Sizes { floors, lengths }
}

fn apart(spacing: Spacing, from: Size, to: Size) -> Interval? {
  (low, high) = try spacing.between(from, to)
  Interval { low, high }
}

fn Frame.spacing(self, latitudes: [Latitude?], known: [Int?]) -> Spacing {
  // Sixteenths and decimals can differ by less than a thousandth.
  has_fractions = @sheet.measurements.any(measurement => measurement.written.has('/'))
  finest = if has_fractions { 1 } else { @sheet.grain() }
  var spacing = Spacing.new(@ties.line_count())
  for span in @spans {
    (from, to) = if span.sign > 0 { (span.from, span.to) } else { (span.to, span.from) }
    if latitudes[span.measurement] is some(given) {
      spacing.confine(
        from,
        to,
        Int(given.low) - @sheet.tolerance,
        Int(given.high) + @sheet.tolerance,
      )
    }

    if span.kind is not :offset and known[span.measurement] is not none {
      spacing.limit(to, from, -finest)
    }
  }

  // What one diagonal fills in may be a side of another's triangle.
  diagonals = @diagonals().filter(diagonal => known[diagonal.length] is not none)
  play = Int(@sheet.tolerance) + @sheet.unit.step
  for _ in diagonals {
    for diagonal in diagonals {
      given = latitudes[diagonal.length] else continue
      (shortest, longest) = (max(given.low - play, 0), given.high + play)
      (x, y) = @runs(diagonal)
      for run in [x, y] { spacing.confine(run.from, run.to, -longest, longest) }
      narrow(edit spacing, x, y, shortest, longest)
      narrow(edit spacing, y, x, shortest, longest)
    }
  }

  spacing
}

// Narrows one side of a right triangle, given the limits on the other and on the hypotenuse.
fn narrow(edit spacing: Spacing, run: Run, other: Run, shortest: Int, longest: Int) {
  (low, high) = spacing.between(other.from, other.to) else panic("the hypotenuse limits it")
  most = third_side(longest, max(max(low, -high), 0))
  least = third_side(shortest, max(-low, high))
  spacing.confine(run.from, run.to, -most, most)

  // Its least size only helps if it can't be that long in one of its two directions.
  (back, forth) = spacing.between(run.from, run.to) else panic("it has just been confined")
  if back > -least { spacing.limit(run.to, run.from, -least) }
  if forth < least { spacing.limit(run.from, run.to, -least) }
}

// This works in whole thousandths, whose squares fit in an Int. The limits on a hypotenuse have
// half a step to spare, which is more than that loses.
fn third_side(hypotenuse: Int, side: Int) -> Int {
  thousandth * max((hypotenuse / thousandth).pow(2) - (side / thousandth).pow(2), 0).isqrt()
}

// Each wall that's parallel to a base wall adds or removes the strip between itself and that wall.
// Any base gives true limits, so this keeps the narrowest.
fn Frame.floor_area(self, room: Size, spacing: Spacing, lengths: [Interval?]) -> Interval? {
  walls = @sheet.rooms[room].walls
  var low: i128 = 0, high = i128.max_value()
  for base in walls {
    is_horizontal = @bearing(base).along.is_horizontal()
    parallel = @walls_running(room, is_horizontal)
    area = try intervals.total(parallel.map(wall => {
      depth = (try apart(spacing, wall, base)).times(@bearing(wall).inward.sign())
      depth.times_any(try lengths[@sheet.walls[wall].length])
    }))

    low = max(low, area.low)
    high = min(high, area.high)
  }

  Interval { low, high }
}
