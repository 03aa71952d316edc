// Puts rooms together from one set of readings, or finds a fault in them.
//
// Each wall is a line in the Ties, under its own number, and each opening adds a line for each
// jamb.
part attempts, blurs, diagonals, extremes, flaws, flush
part forced, gap_sharing, loops, placement, slides

import ./amounts { Amount, thousandth }
import ./bearings { Bearing }
import ./faults { Fault, Problem }
import ./geometry { Crossing, Floor, Leg, Point, Rectangle }
import ./intervals { Interval }
import ./plans { Piece, PlacedRoom, Plan }
import ./quantities { Sizes }
import ./sheets { Diagonal, Readings, Sheet, Side }
import ./spacings { Spacing }
import ./ties { Ties }
import ./truss { Rod }

// Measurements are tied in this order, and then shortest first. The one that completes a loop takes
// up the tape's error, so a room's own gap goes to its longest wall, and no door reshapes a room.
// If the error has to be shared instead, `stiffness` keeps it off the walls where that's possible.
table Kind  | stage: Int | stiffness: Int {
  wall      | 0          | 100
  width     | 1          | 1
  thickness | 2          | 1
  offset    | 2          | 1
}

// A measurement as the distance between two lines. `sign` is -1 if it runs down its axis.
data Span { measurement: Size, kind: Kind, from: Size, to: Size, sign: Int }
  where sign == 1 or sign == -1

// The span from an opening's jamb to the far end of its wall, which nobody measures.
data Clearance { opening: Size, wall: Size, jamb: Size, sign: Int }

type Frame {
  sheet: read Sheet,
  readings: read Readings,
  rooms: [Size],
  withheld: Withheld,
  bearings: List<Bearing?>,
  ties: Ties,
  spans: List<Span> = [],
  clearances: List<Clearance> = [],
  is_shared: Bool = false,
}

// Lays out these rooms, as if the sheet had no others.
pub fn lay_out(sheet: Sheet, readings: Readings, rooms: [Size]) -> Plan fails Fault {
  claim if succeeds { result.is_plan_of(sheet, readings, rooms) }

  lay_out_withholding(sheet, readings, rooms, Withheld {})
}

fn Frame.new(
  sheet: Sheet,
  readings: Readings,
  rooms: [Size],
  take withheld: Withheld = Withheld {},
) -> Frame {
  var frame = Frame {
    sheet,
    readings,
    rooms,
    withheld,
    bearings: bearings.find(sheet, readings.turns, rooms),
    ties: Ties.new(sheet.walls.size + 2 * sheet.openings.size),
  }

  frame.add_walls()
  frame.add_openings()
  frame
}

fn Frame.assemble(edit self) -> Plan {
  claim if succeeds { result.is_plan_of(@sheet, @readings, @rooms) }

  @tie_spans()
  @solve_diagonals()
  @check_filled_offsets()
  @plan() catch fault {
    diagonals = @diagonals_to_blame(fault)
    if diagonals.is_empty() { fail fault }
    fail Blurred { diagonals }
  }
}

// What's left of a fault's excess, if each suspect may move by `play`. Nothing is sure to be left
// if a diagonal fills in one of the lengths, since that magnifies a move.
fn Frame.margin(self, fault: Fault, play: Int) -> Int? {
  margin = fault.excess - fault.suspects.size * play
  if margin <= 0 { return none }
  is_magnified = @sheet.diagonals.any(diagonal => {
    fault.suspects.has(diagonal.length)
      and not (fault.problem is :gap(measurement, _, _) and measurement == diagonal.length)
  })

  if is_magnified { none } else { margin }
}

// Adds what it would take to remove the fault, in a plan whose lengths are within `play` of these.
fn Frame.weighed(self, fault: Fault, play: Int) -> Fault {
  margin = @margin(fault, play) else return Fault { ..fault, rivals: @rivals(fault) }
  Fault { ..fault, margin }
}

// A gap is found before any triangle fills in a length.
fn Frame.rivals(self, fault: Fault) -> List<Size> {
  @rivals_of(fault.suspects, with_triangles: fault.problem is not :gap(_, _, _))
}

// A suspect stays tied unless a span of the same stage, whose loop runs through it, comes first.
fn Frame.rivals_of(self, suspects: [Size], with_triangles: Bool) -> List<Size> {
  var is_suspect = List.filled(@sheet.measurements.size, false), stages = List<Int>()
  for suspect in suspects { is_suspect[suspect] = true }
  for span in @spans {
    if is_suspect[span.measurement] { stages.push_unique(span.kind.stage) }
  }

  rest = @ties.without(is_suspect)
  spans = @spans.filter(span => {
    stages.has(span.kind.stage)
      and rest.distance(span.from, span.to) is none
      and @length(span) is not none
  })

  var found = spans.map(span => span.measurement)
  if with_triangles { found += @rival_triangles(is_suspect, rest) }
  found.filter(at => @readings.lengths[at] is not none and not is_suspect[at])
}

fn Frame.bearing(self, wall: Size) -> Bearing {
  @bearings[wall] else panic("each wall of a room that's being laid out has a bearing")
}

fn Frame.wall_span(self, index: Size) -> Span {
  wall = @sheet.walls[index]
  sign = @bearing(index).along.sign()
  Span { measurement: wall.length, kind: :wall, from: wall.previous, to: wall.next, sign }
}

fn Frame.add_walls(edit self) {
  for wall in 0..@sheet.walls.size {
    if @bearings[wall] is not none { @spans.push(@wall_span(wall)) }
  }
}

fn Frame.add_openings(edit self) {
  for opening in 0..@sheet.openings.size {
    front = @sheet.front_of(opening)
    has_front = @bearings[front.wall] is not none
    if has_front { @add_side(front) }
    back = @sheet.back_of(opening) else continue
    if @bearings[back.wall] is none { continue }
    @add_side(back)
    if has_front { @add_thicknesses(front, back) }
  }
}

fn Frame.add_thicknesses(edit self, front: Side, back: Side) {
  sign = -@bearing(front.wall).inward.sign()
  for side in [front, back] {
    measurement = side.thickness else continue
    @spans.push(Span { measurement, kind: :thickness, from: front.wall, to: back.wall, sign })
  }
}

// Both sides of a door share its jambs, which is what lines their rooms up. The lower comes first.
fn Frame.jambs(self, opening: Size) -> (Size, Size) {
  low = @sheet.walls.size + 2 * opening
  (low, low + 1)
}

fn Frame.add_side(edit self, side: Side) {
  sign = @bearing(side.wall).along.sign()
  (low, high) = @jambs(side.opening)
  (near, far) = if sign > 0 { (low, high) } else { (high, low) }
  start = @sheet.walls[side.wall].previous
  @spans.push(Span { measurement: side.offset, kind: :offset, from: start, to: near, sign })
  @spans.push(Span { measurement: side.width, kind: :width, from: near, to: far, sign })
  for jamb in [far, near] {
    @clearances.push(Clearance { opening: side.opening, wall: side.wall, jamb, sign })
  }
}

fn Frame.length(self, span: Span) -> Int? { span.sign * try @ties.distance(span.from, span.to) }

// Blames the measurements that fix these lines, along with `others`.
fn Frame.fault(
  self,
  problem: Problem,
  lines: [Size],
  others: [Size] = [],
  excess: Int = 0,
) -> Fault {
  Fault { problem, suspects: ties.distinct_sorted(@ties.reasons(lines) + others), excess }
}

// If the span was measured, the ties force it to be within the tolerance of that.
spec fn is_met(span: Span, ties: Ties, readings: Readings, tolerance: Int) -> Bool {
  if readings.lengths.get(span.measurement) is not some(some(_)) { return true }
  distance = ties.apart(span.from, span.to)
  ties.joins(span.from, span.to)
    and plans.is_near(
      if span.sign > 0 { distance } else { -distance },
      readings,
      span.measurement,
      tolerance,
    )
}

spec fn Frame.meets_spans(self) -> Bool {
  every span in @spans { is_met(span, @ties, @readings, @sheet.tolerance) }
}

// The spans that were measured, with their lengths, in the order that they're tied.
fn Frame.given_spans(self) -> List<(Span, Int)> {
  @spans
    .filter_map(span => (span, Int(try @readings.lengths[span.measurement])))
    .sorted_by(((span, given)) => (span.kind.stage, given))
}

fn Frame.tie_spans(edit self) {
  claim if succeeds { @meets_spans() }

  given_spans = @given_spans()
  for at, (span, given) in given_spans {
    // A new tie changes no distance that was forced, so a span that's met stays met.
    invariant every done in 0..at {
      is_met(given_spans[done].0, @ties, @readings, @sheet.tolerance)
    }

    forced = @length(span) else {
      @ties.tie(span.from, span.to, span.sign * given, [span.measurement])
      continue
    }

    gap = (given - forced).abs()
    if gap > @sheet.tolerance {
      problem = Problem.gap(span.measurement, given, forced)
      fail @fault(problem, [span.from, span.to], [span.measurement], excess: gap)
    }
  }
}

// Ties the lengths as tie_spans does, but takes no notice of gaps.
fn Frame.tie_as_written(edit self) {
  for (span, given) in @given_spans() {
    if @length(span) is none {
      @ties.tie(span.from, span.to, span.sign * given, [span.measurement])
    }
  }
}

fn Frame.is_missing_wall(self, span: Span) -> Bool {
  span.kind is :wall and @readings.lengths[span.measurement] is none
}

// Whether the tape's error has left nothing of a missing wall.
fn Frame.is_swallowed(self, span: Span) -> Bool {
  @is_missing_wall(span) and @length(span) is some(forced) and forced <= 0
}

// Whether the ties force a length on a missing span, but not one that can be drawn. It's then left
// to be measured.
fn Frame.is_undrawable(self, span: Span) -> Bool { @is_swallowed(span) or @stays_below_zero(span) }

// Returns the lines that give the x and the y of the corner where a wall starts.
fn Frame.corner_lines(self, wall: Size) -> (Size, Size) {
  previous = @sheet.walls[wall].previous
  if @bearing(wall).along.is_horizontal() { (previous, wall) } else { (wall, previous) }
}

fn Frame.lengths(self) -> List<Int?> {
  claim if @meets_spans() and @meets_diagonals() {
    plans.are_near(result, @readings, @sheet.tolerance)
  }

  var lengths = List<Int?>.filled(@sheet.measurements.size, none)
  for span in @spans {
    if not @is_undrawable(span) { lengths[span.measurement] = @length(span) }
  }

  for diagonal in @diagonals() { lengths[diagonal.length] = @diagonal_length(diagonal) }
  lengths
}

// Pretends to take each measurement that's still open, and so skips those that the others force.
fn Frame.needed(self) -> List<Size> {
  var pretended = copy @ties, needed = List<Size>()
  for span in @spans {
    if @is_undrawable(span) { needed.push(span.measurement) }
    if pretended.distance(span.from, span.to) is not none { continue }
    pretended.tie(span.from, span.to, 0, [])
    needed.push(span.measurement)
  }

  needed.sorted()
}
