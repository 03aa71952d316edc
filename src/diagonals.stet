// Diagonals, which check a room, and force one side of a right triangle when the other is known.
part of layout

fn Frame.diagonals(self) -> List<Diagonal> {
  @sheet.diagonals.filter(diagonal => @bearings[diagonal.from] is not none)
}

// One side of the right triangle that a diagonal spans.
data Run { from: Size, to: Size }

fn Frame.runs(self, diagonal: Diagonal) -> (Run, Run) {
  (from_x, from_y) = @corner_lines(diagonal.from)
  (to_x, to_y) = @corner_lines(diagonal.to)
  (Run { from: from_x, to: to_x }, Run { from: from_y, to: to_y })
}

fn Frame.rounded(self, length: F64) -> Int {
  step = @sheet.unit.step
  step * ((length / F64(step)).round().to_int() else panic("a plan's lengths fit in an Int"))
}

fn Frame.diagonal_length(self, diagonal: Diagonal) -> Int? {
  (x, y) = @runs(diagonal)
  @rounded(F64(try @ties.distance(x.from, x.to)).hypot(F64(try @ties.distance(y.from, y.to))))
}

fn Frame.check_diagonals(self) {
  for diagonal in @diagonals() {
    given = @readings.lengths[diagonal.length] else continue
    forced = @diagonal_length(diagonal) else continue
    if (given - forced).abs() > @sheet.tolerance {
      (x, y) = @runs(diagonal)
      problem = Problem.gap(diagonal.length, given, forced)
      fail @fault(problem, [x.from, x.to, y.from, y.to], [diagonal.length])
    }
  }
}

// A diagonal with one known run, which gives the size of the `open` one but not its sign.
data Triangle { measurement: Size, hypotenuse: Int, known: Run, known_size: Int, open: Run }

fn Frame.triangle(self, diagonal: Diagonal) -> Triangle? {
  hypotenuse = try @readings.lengths[diagonal.length]
  (x, y) = @runs(diagonal)
  (known, open) = if @ties.distance(x.from, x.to) is none { (y, x) } else { (x, y) }
  if @ties.distance(open.from, open.to) is not none { return none }
  known_size = (try @ties.distance(known.from, known.to)).abs()
  Triangle { measurement: diagonal.length, hypotenuse, known, known_size, open }
}

// A thin triangle magnifies the tape's error in its short side, so the widest are used first.
fn Frame.solve_diagonals(edit self) {
  loop {
    triangles = @diagonals()
      .filter_map(diagonal => @triangle(diagonal))
      .sorted_by(triangle => F64(triangle.known_size + 1) / F64(triangle.hypotenuse + 1))
    var has_solved_one = false
    for triangle in triangles {
      if @ties.distance(triangle.open.from, triangle.open.to) is not none { continue }
      if @solve(triangle) { has_solved_one = true }
    }

    if not has_solved_one { return }
  }
}

// Ties the open run if just one of its signs makes a room. If both do, it isn't forced.
fn Frame.solve(edit self, triangle: Triangle) -> Bool {
  Triangle { measurement, hypotenuse, known, known_size, open } = triangle
  problem = Problem.impossible_diagonal(measurement)
  if known_size - hypotenuse > @sheet.tolerance {
    fail @fault(problem, [known.from, known.to], [measurement])
  }

  // A diagonal that the tape has made a little shorter than its known run lies along that run.
  size = @rounded((F64(max(hypotenuse - known_size, 0)) * F64(hypotenuse + known_size)).sqrt())
  distances: List<Int> = if size == 0 { [0] } else { [size, -size] }
  var reasons = @ties.reasons([known.from, known.to]) + [measurement], possible = List<Int>()
  for distance in distances {
    match @objection(triangle, distance) {
      some(fault) => reasons += fault.suspects
      none => possible.push(distance)
    }
  }

  if possible.is_empty() { fail @fault(problem, [], reasons) }
  [distance] = possible else return false
  @ties.tie(open.from, open.to, distance, ties.distinct_sorted(reasons))
  true
}

// Returns what would be wrong if the open run had this distance.
fn Frame.objection(self, triangle: Triangle, distance: Int) -> Fault? {
  var trial = copy self
  trial.ties.tie(triangle.open.from, triangle.open.to, distance, [])
  trial.check() catch fault { return fault }
  _ = trial.place(@sheet.measurements[triangle.measurement].room) catch fault { return fault }
  none
}
