// Diagonals, which check a room, and force one side of a right triangle when the other is known.
part of layout

fn Frame.diagonals(self) -> List<Diagonal> {
  @sheet.diagonals.filter(diagonal => @bearings[diagonal.from] is not none)
}

// One side of the right triangle that a diagonal spans.
data Run { from: Size, to: Size }

fn Frame.runs(self, diagonal: Diagonal) -> (Run, Run) {
  (from_x, from_y) = @corner_lines(diagonal.from)
  (to_x, to_y) = @corner_lines(diagonal.to)
  (Run { from: from_x, to: to_x }, Run { from: from_y, to: to_y })
}

fn Frame.rounded(self, length: F64) -> Int {
  step = @sheet.unit.step
  step * ((length / F64(step)).round().to_int() else panic("a plan's lengths fit in an Int"))
}

fn Frame.hypotenuse(self, x: Int, y: Int) -> Int { @rounded(F64(x).hypot(F64(y))) }

fn Frame.run_size(self, run: Run) -> Int? { (try @ties.distance(run.from, run.to)).abs() }

fn Frame.diagonal_length(self, diagonal: Diagonal) -> Int? {
  (x, y) = @runs(diagonal)
  @hypotenuse(try @run_size(x), try @run_size(y))
}

fn Frame.check_diagonals(self) {
  for diagonal in @diagonals() {
    given = @readings.lengths[diagonal.length] else continue
    forced = @diagonal_length(diagonal) else continue
    if (given - forced).abs() > @sheet.tolerance and not @could_stretch(diagonal, given) {
      (x, y) = @runs(diagonal)
      problem = Problem.gap(diagonal.length, given, forced)
      fail @fault(problem, [x.from, x.to, y.from, y.to], [diagonal.length])
    }
  }
}

// Whether the leeway in its runs could bring a diagonal within the tolerance of this length.
fn Frame.could_stretch(self, diagonal: Diagonal, length: Int) -> Bool {
  (x, y) = @runs(diagonal)
  (some(width), some(depth)) = (@run_size(x), @run_size(y)) else return true
  (dx, dy) = (@leeway([x.from, x.to]), @leeway([y.from, y.to]))
  shortest = @hypotenuse(max(width - dx, 0), max(depth - dy, 0))
  shortest - @sheet.tolerance <= length <= @hypotenuse(width + dx, depth + dy) + @sheet.tolerance
}

// For each diagonal that has filled in a run, how far off the tape's error may have put that run.
type Blurs = Map<Size, Int>

// How far off the distances among these lines may be.
fn Frame.blur(self, lines: [Size], blurs: Blurs) -> Int {
  if blurs.is_empty() { return 0 }
  @ties.reasons(lines).sum(measurement => blurs.get(measurement) else 0)
}

fn Frame.leeway(self, lines: [Size]) -> Int { @blur(lines, @excused) }

// A length that's any less certain than this isn't forced, and has to be measured.
fn Frame.max_blur(self) -> Int { max(5 * @sheet.tolerance, @sheet.unit.tolerance) }

// A diagonal with one known run, which gives the size of the `open` one but not its sign.
data Triangle { measurement: Size, hypotenuse: Int, known: Run, known_size: Int, open: Run }

fn Frame.triangle(self, diagonal: Diagonal) -> Triangle? {
  hypotenuse = try @readings.lengths[diagonal.length]
  (x, y) = @runs(diagonal)
  (known, open) = if @ties.distance(x.from, x.to) is none { (y, x) } else { (x, y) }
  if @ties.distance(open.from, open.to) is not none { return none }
  known_size = try @run_size(known)
  Triangle { measurement: diagonal.length, hypotenuse, known, known_size, open }
}

// The size of the open run, if the diagonal is really longer by `error`. One that the tape has made
// a little shorter than its known run lies along that run.
fn Frame.open_size(self, triangle: Triangle, error: F64) -> Int {
  (hypotenuse, side) = (F64(triangle.hypotenuse) + error, F64(triangle.known_size))
  if hypotenuse <= side { 0 } else { @rounded(((hypotenuse - side) * (hypotenuse + side)).sqrt()) }
}

// A thin triangle magnifies the tape's error in its short side, so the widest are used first.
fn Frame.solve_diagonals(edit self) {
  var blurs: Blurs = Map()
  loop {
    triangles = @diagonals()
      .filter_map(diagonal => @triangle(diagonal))
      .sorted_by(triangle => F64(triangle.known_size + 1) / F64(triangle.hypotenuse + 1))
    var has_solved_one = false
    for triangle in triangles {
      if @ties.distance(triangle.open.from, triangle.open.to) is not none { continue }
      if @solve(triangle, edit blurs) { has_solved_one = true }
    }

    if not has_solved_one { return }
  }
}

// Ties the open run if it's forced: just one of its signs could make a room, the size that's worked
// out does make one, and no very different size would match the diagonal too.
fn Frame.solve(edit self, triangle: Triangle, edit blurs: Blurs) -> Bool {
  Triangle { measurement, hypotenuse, known, known_size, open } = triangle
  problem = Problem.impossible_diagonal(measurement)
  error = F64(@sheet.tolerance + @blur([known.from, known.to], blurs)) + F64(@sheet.unit.step) / 2.0
  if F64(known_size - hypotenuse) > error {
    fail @fault(problem, [known.from, known.to], [measurement])
  }

  size = @open_size(triangle, 0.0)
  blur = max(@open_size(triangle, error) - size, size - @open_size(triangle, -error))
  var new_blurs = copy blurs
  new_blurs[measurement] = blur

  distances: List<Int> = if size == 0 { [0] } else { [size, -size] }
  var reasons = @ties.reasons([known.from, known.to]) + [measurement], possible = List<Int>()
  for distance in distances {
    match @verdict(triangle, distance, new_blurs) {
      :fits => possible.push(distance)
      :might_fit => return false
      :ruled_out(fault) => reasons += fault.suspects
    }
  }

  if possible.is_empty() { fail @fault(problem, [], reasons) }
  [distance] = possible else return false
  if blur > @max_blur() { return false }
  @ties.tie(open.from, open.to, distance, ties.distinct_sorted(reasons))
  blurs = new_blurs
  true
}

// With `might_fit`, the distance itself makes no room, but one within its blur may.
type Verdict = fits | might_fit | ruled_out(Fault)

fn Frame.verdict(self, triangle: Triangle, distance: Int, blurs: Blurs) -> Verdict {
  room = @sheet.measurements[triangle.measurement].room
  var trial = copy self
  trial.ties.tie(triangle.open.from, triangle.open.to, distance, [triangle.measurement])
  if trial.objection(room) is none { return :fits }
  trial.excused = blurs
  if trial.objection(room) is some(fault) { :ruled_out(fault) } else { :might_fit }
}

fn Frame.objection(self, room: Size) -> Fault? {
  @check() catch fault { return fault }
  _ = @place(room) catch fault { return fault }
  none
}
