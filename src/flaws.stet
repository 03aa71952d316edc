// Finds what's wrong with one part of a frame, as its lines lie. Whether a diagonal's error could
// explain that is a separate question, for blurs.stet.
part of layout

// Working out a fault's suspects is slow, so a flaw has just what it takes to do that later. With
// `past_limit`, a distance among the `lines` is beyond its limit by `excess`.
type Flaw =
  | past_limit(problem: Problem, lines: List<Size>, excess: Int)
  | wrong_diagonal(diagonal: Diagonal, given: Int, forced: Int)
  | crossed_walls(room: Size, crossing: Crossing)

fn Frame.fault_of(self, flaw: Flaw) -> Fault {
  match flaw {
    :past_limit(problem, lines, excess) => @fault(problem, lines, excess: excess)
    :wrong_diagonal(diagonal, given, forced) => {
      (x, y) = @runs(diagonal)
      problem = Problem.gap(diagonal.length, given, forced)
      excess = (given - forced).abs() - @sheet.tolerance - @sheet.unit.step
      @fault(problem, [x.from, x.to, y.from, y.to], [diagonal.length], excess)
    }
    :crossed_walls(room, crossing) => {
      walls = @sheet.rooms[room].walls
      @fault(:crossing(walls[crossing.first], walls[crossing.second]), walls)
    }
  }
}

// Fails with the first of them, if there is one.
fn Frame.refuse(self, flaws: [Flaw]) {
  claim succeeds == flaws.is_empty()

  if flaws is [first, ..] { fail @fault_of(first) }
}

// Give or take the tape, an opening may be flush with a corner, and a missing wall may be very
// short.
fn Frame.shortest(self, span: Span) -> Int {
  if @is_flush(span) { return 0 }
  if span.kind is :offset { return -Int(@sheet.tolerance) }
  if not @is_missing_wall(span) { return 1 }
  1 - max(@sheet.tolerance, if @is_shared { @tape_error([span.from, span.to]) } else { 0 })
}

fn Frame.span_flaw(self, span: Span) -> Flaw? {
  forced = try @length(span)
  if forced > 0 { return none }
  excess = @shortest(span) - forced
  if excess <= 0 { return none }
  :past_limit(:too_short(span.measurement, forced), [span.from, span.to], excess)
}

fn Frame.clearance_flaw(self, clearance: Clearance) -> Flaw? {
  Clearance { opening, wall, jamb, sign } = clearance
  end = @sheet.walls[wall].next
  overhang = sign * (@ties.distance(end, jamb) else return @width_flaw(opening, wall))
  excess = overhang - @sheet.tolerance
  if excess <= 0 { return none }
  :past_limit(:past_corner(opening, wall, overhang), [end, jamb], excess)
}

// An opening that may be anywhere on its wall still has to fit there.
fn Frame.width_flaw(self, opening: Size, wall: Size) -> Flaw? {
  (low, high) = @jambs(opening)
  (start, end) = (@sheet.walls[wall].previous, @sheet.walls[wall].next)
  overhang = try @ties.distance(low, high) - try @length(@wall_span(wall))
  excess = overhang - 2 * @sheet.tolerance
  if excess <= 0 { return none }
  :past_limit(:past_corner(opening, wall, overhang), [low, high, start, end], excess)
}

// How much wall two openings share, or none if the place or the width of either isn't known.
fn overlap_of(first: Side, second: Side, lengths: [Int?]) -> Int? {
  (a, b) = (try lengths[first.offset], try lengths[second.offset])
  min(a + try lengths[first.width], b + try lengths[second.width]) - max(a, b)
}

fn Frame.pair_flaw(self, first: Side, second: Side, lengths: [Int?]) -> Flaw? {
  claim if result is none { plans.are_clear(first, second, lengths, @sheet.tolerance) }

  overlap = try overlap_of(first, second, lengths)
  excess = overlap - @sheet.tolerance
  if excess <= 0 { return none }
  ((a, b), (c, d)) = (@jambs(first.opening), @jambs(second.opening))
  :past_limit(
    :openings_overlap(first.opening, second.opening, first.wall, overlap),
    [a, b, c, d],
    excess,
  )
}
