// Diagonals, which check a room, and force one side of a right triangle when the other is known.
part of layout

fn Frame.diagonals(self) -> List<Diagonal> {
  @sheet.diagonals.filter(diagonal => @bearings[diagonal.from] is not none)
}

// One side of the right triangle that a diagonal spans.
data Run { from: Size, to: Size }

fn Frame.runs(self, diagonal: Diagonal) -> (Run, Run) {
  (from_x, from_y) = @corner_lines(diagonal.from)
  (to_x, to_y) = @corner_lines(diagonal.to)
  (Run { from: from_x, to: to_x }, Run { from: from_y, to: to_y })
}

fn Frame.rounded(self, length: F64) -> Int {
  step = @sheet.unit.step
  step * ((length / F64(step)).round().to_int() else panic("a plan's lengths fit in an Int"))
}

fn Frame.hypotenuse(self, x: Int, y: Int) -> Int { @rounded(F64(x).hypot(F64(y))) }

fn Frame.run_size(self, run: Run) -> Int? { (try @ties.distance(run.from, run.to)).abs() }

fn Frame.diagonal_length(self, diagonal: Diagonal) -> Int? {
  (x, y) = @runs(diagonal)
  @hypotenuse(try @run_size(x), try @run_size(y))
}

spec fn Frame.meets_diagonal(self, diagonal: Diagonal) -> Bool {
  if @diagonal_length(diagonal) is some(length) {
    plans.is_near(length, @readings, diagonal.length, @sheet.tolerance)
  }
}

spec fn Frame.meets_diagonals(self) -> Bool {
  every diagonal in @sheet.diagonals {
    if @bearings.get(diagonal.from) is some(some(_)) { @meets_diagonal(diagonal) }
  }
}

fn Frame.diagonal_flaw(self, diagonal: Diagonal) -> Flaw? {
  claim if result is none { @meets_diagonal(diagonal) }

  (given, forced) = (try @readings.lengths[diagonal.length], try @diagonal_length(diagonal))
  if (given - forced).abs() <= @sheet.tolerance { return none }
  :wrong_diagonal(diagonal, given, forced)
}

// A length that's any less certain than this isn't forced, and has to be measured.
fn Frame.max_blur(self) -> Int { max(5 * @sheet.tolerance, @sheet.unit.tolerance) }

// A diagonal with one known run, which gives the size of the `open` one but not its sign. `error`
// is how far the tape may have put the hypotenuse out, compared with the known run.
data Triangle {
  measurement: Size,
  hypotenuse: Int,
  known: Run,
  known_size: Int,
  open: Run,
  error: F64,
}

fn Frame.triangle(self, diagonal: Diagonal) -> Triangle? {
  if @withheld.diagonals.has(diagonal.length) { return none }
  hypotenuse = try @readings.lengths[diagonal.length]
  (x, y) = @runs(diagonal)
  (known, open) = if @ties.distance(x.from, x.to) is none { (y, x) } else { (x, y) }
  if @ties.distance(open.from, open.to) is not none { return none }
  known_size = try @run_size(known)
  error = F64(@sheet.tolerance + @ties.blur([known.from, known.to])) + F64(@sheet.unit.step) / 2.0
  Triangle { measurement: diagonal.length, hypotenuse, known, known_size, open, error }
}

// The size of the open run, if the diagonal is really longer by `error`. One that the tape has made
// a little shorter than its known run lies along that run.
fn Frame.open_size(self, triangle: Triangle, error: F64) -> Int {
  (hypotenuse, side) = (F64(triangle.hypotenuse) + error, F64(triangle.known_size))
  if hypotenuse <= side { 0 } else { @rounded(((hypotenuse - side) * (hypotenuse + side)).sqrt()) }
}

// How far off the open run may be. A thin triangle magnifies the tape's error in its short side.
fn Frame.blur(self, triangle: Triangle) -> Int {
  size = @open_size(triangle, 0.0)
  max(@open_size(triangle, triangle.error) - size, size - @open_size(triangle, -triangle.error))
}

// Checks the frame, and fills in what the diagonals force. The sharpest triangles are used first.
fn Frame.solve_diagonals(edit self) {
  claim @ties.extends(old @ties)
  claim if succeeds { @meets_diagonals() }

  loop {
    @refuse(@check_lengths())
    triangles = @diagonals()
      .filter_map(diagonal => @triangle(diagonal))
      .sorted_by(triangle => @blur(triangle))
    var has_solved_one = false
    for triangle in triangles {
      invariant has_solved_one or @meets_diagonals()

      if @ties.distance(triangle.open.from, triangle.open.to) is not none { continue }
      if @solve(triangle) { has_solved_one = true }
    }

    if not has_solved_one { return }
  }
}

// Ties the open run if it's forced: just one of its signs could make a room, the size that's worked
// out does make one, and no very different size would match the diagonal too.
fn Frame.solve(edit self, triangle: Triangle) -> Bool {
  claim @ties.extends(old @ties)
  claim if succeeds and not result { identical(self, old self) }

  Triangle { measurement, hypotenuse, known, known_size, open, error } = triangle
  problem = Problem.impossible_diagonal(measurement)
  if F64(known_size - hypotenuse) > error {
    fail @fault(problem, [known.from, known.to], [measurement])
  }

  size = @open_size(triangle, 0.0)
  blur = @blur(triangle)
  distances: List<Int> = if size == 0 { [0] } else { [size, -size] }
  var reasons = @ties.reasons([known.from, known.to]) + [measurement], possible = List<Int>()
  for distance in distances {
    match @verdict(triangle, distance, blur) {
      :fits => possible.push(distance)
      :might_fit => return false
      :ruled_out(fault) => reasons += fault.suspects
    }
  }

  if possible.is_empty() { fail @fault(problem, [], reasons) }
  [distance] = possible else return false
  if blur > @max_blur() { return false }
  @ties.tie(open.from, open.to, distance, ties.distinct_sorted(reasons), blur)
  true
}

// If a diagonal is a suspect, another could take over from it in filling in a length. Returns the
// measurements of each triangle that's open in `rest`, which is what's forced without the suspects.
fn Frame.rival_triangles(self, is_suspect: [Bool], rest: Ties) -> List<Size> {
  var found = List<Size>()
  if not @diagonals().any(diagonal => is_suspect[diagonal.length]) { return found }
  for diagonal in @diagonals() {
    (x, y) = @runs(diagonal)
    if rest.distance(x.from, x.to) is none or rest.distance(y.from, y.to) is none {
      found += @ties.reasons([x.from, x.to, y.from, y.to]) + [diagonal.length]
    }
  }

  found
}

// With `might_fit`, the distance itself makes no room, but one within its blur may.
type Verdict = fits | might_fit | ruled_out(Fault)

fn Frame.verdict(self, triangle: Triangle, distance: Int, blur: Int) -> Verdict {
  room = @sheet.measurements[triangle.measurement].room
  var trial = copy self
  trial.ties.tie(triangle.open.from, triangle.open.to, distance, [], blur)
  flaws = (trial.check_lengths() + trial.placement([room]).flaws) catch fault {
    return :ruled_out(fault)
  }

  loses_a_length = @spans.any(span => trial.is_undrawable(span) and not @is_undrawable(span))
  if flaws.is_empty() and not loses_a_length { :fits } else { :might_fit }
}
