// Works out which distances are forced by those that are known.
//
// In a right-angled plan, each wall and each jamb lies on a line with just one coordinate,
// and every measurement but a diagonal is the difference between two of them. Lines that a chain of
// measurements joins form a group, within which every distance is known.

// `reasons` are the measurements that the tie rests on. If it's worked out from a diagonal, `blur`
// is how far off the tape's error may have put it.
type Tie { from: Size, to: Size, reasons: List<Size>, blur: Int }

// A union-find forest, in which each line has its offset from its parent.
pub type Ties {
  parents: List<Size>,
  offsets: List<Int>,
  sizes: List<Int>,
  ties: List<Tie> = [],
  positions: ProofOnly<List<Position>>,
}
  claim @offsets.size == @parents.size and @positions.size == @parents.size
  claim every line, parent in @parents {
    parent < @positions.size
      and if parent == line {
        @positions[line] == Position { group: line, coordinate: 0 }
      } else {
        @positions[line].group == @positions[parent].group
          and @positions[line].coordinate == @positions[parent].coordinate + @offsets[line]
      }
  }

// Where a line is from the root of its tree.
spec data Position { group: Int, coordinate: Int }

pub spec fn Ties.joins(self, from: Int, to: Int) -> Bool {
  0 <= from < @positions.size
    and 0 <= to < @positions.size
    and @positions[from].group == @positions[to].group
}

// The distance between two lines, if they're joined.
pub spec fn Ties.apart(self, from: Int, to: Int) -> Int {
  if @joins(from, to) { @positions[to].coordinate - @positions[from].coordinate } else { 0 }
}

// Every distance that was forced earlier is still the same.
pub spec fn Ties.extends(self, earlier: Ties) -> Bool {
  every a: Int, b: Int {
    if earlier.joins(a, b) { @joins(a, b) and @apart(a, b) == earlier.apart(a, b) }
  }
}

pub fn Ties.new(line_count: Size) -> Ties {
  claim every a: Int, b: Int {
    if result.joins(a, b) { a == b }
  }

  Ties {
    parents: List.filled_by(line_count, line => line),
    offsets: List.filled(line_count, 0),
    sizes: List.filled(line_count, 1),
    positions: proof_only(
      range_list(0, line_count).map(line => Position { group: line, coordinate: 0 })
    ),
  }
}

// A line's coordinate can only be compared with others in the same group.
pub data Place { group: Size, coordinate: Int }

pub fn Ties.place(self, line: Size) -> Place {
  claim line < @positions.size and @parents.get(result.group) == some(result.group)
  claim result.group == @positions[line].group and result.coordinate == @positions[line].coordinate

  var group = line, coordinate = 0
  while @parents[group] != group {
    invariant group == line or (line < @positions.size and group < @positions.size)

    // `coordinate` is the line's offset from the ancestor that's been reached.
    invariant if line < @positions.size {
      @positions[line].group == @positions[group].group
        and @positions[line].coordinate == @positions[group].coordinate + coordinate
    }

    coordinate += @offsets[group]
    group = @parents[group]
  }

  Place { group, coordinate }
}

// Returns the coordinate of `to` less that of `from`, or none if nothing forces it.
pub fn Ties.distance(self, from: Size, to: Size) -> Int? {
  claim (result is not none) == @joins(from, to)
  claim if result is some(distance) { distance == @apart(from, to) }

  start = @place(from)
  end = @place(to)
  if start.group == end.group { end.coordinate - start.coordinate } else { none }
}

// Fixes a distance that isn't forced yet.
pub fn Ties.tie(
  edit self,
  from: Size,
  to: Size,
  distance: Int,
  take reasons: List<Size>,
  blur: Int = 0,
) {
  claim @joins(from, to) and @apart(from, to) == distance and @extends(old self)

  // Nothing else becomes forced, except by a chain through this tie.
  claim every a: Int, b: Int {
    if @joins(a, b) and not (old self).joins(a, b) {
      ((old self).joins(a, from) and (old self).joins(to, b))
        or ((old self).joins(a, to) and (old self).joins(from, b))
    }
  }

  start = @place(from)
  end = @place(to)
  if start.group == end.group { panic("a distance that's forced can't be tied") }
  offset = start.coordinate + distance - end.coordinate
  (child, parent, shift) = if @sizes[start.group] >= @sizes[end.group] {
    (end.group, start.group, offset)
  } else {
    (start.group, end.group, -offset)
  }

  @parents[child] = parent
  @offsets[child] = shift
  @sizes[parent] += @sizes[child]
  @ties.push(Tie { from, to, reasons, blur })
  @positions = proof_only(
    @positions.map(position => {
      if position.group == child {
        Position { group: parent, coordinate: position.coordinate + shift }
      } else {
        position
      }
    })
  )
}

pub fn Ties.line_count(self) -> Size { @parents.size }

// Returns the same ties, with each line moved by its shift.
pub fn Ties.shifted(self, shifts: [Int]) -> Ties {
  var moved = Ties.new(@parents.size)
  for tie in @ties {
    Tie { from, to, reasons, blur } = tie
    distance = @distance(from, to) else panic("a tie joins its lines")
    moved.tie(from, to, distance + shifts[to] - shifts[from], reasons, blur)
  }

  moved
}

// Returns the groups that are left if some measurements are struck out. Its distances are all 0.
pub fn Ties.without(self, is_struck: [Bool]) -> Ties {
  var rest = Ties.new(@parents.size)
  for tie in @ties {
    if not tie.reasons.any(reason => is_struck[reason]) { rest.tie(tie.from, tie.to, 0, []) }
  }

  rest
}

// Returns the measurements on which the distances among these lines rest, in ascending order.
pub fn Ties.reasons(self, lines: [Size]) -> List<Size> {
  distinct_sorted(@paths(lines).flat_map(index => @ties[index].reasons))
}

// How far off the distances among these lines may be, for having been worked out from diagonals.
pub fn Ties.blur(self, lines: [Size]) -> Int {
  if @ties.all(tie => tie.blur == 0) { return 0 }  // This is the usual case, and paths are slow.
  @paths(lines).sum(index => @ties[index].blur)
}

// Returns the positions of the ties that join these lines to each other.
fn Ties.paths(self, lines: [Size]) -> List<Size> {
  // The ties form a forest, so trimming its other leaves keeps just the paths between the lines.
  // Each line has the sum of its remaining ties' positions, which for a leaf names its only tie.
  var degrees = List.filled(@parents.size, 0), sums = List.filled(@parents.size, 0)
  for index, tie in @ties {
    for line in [tie.from, tie.to] {
      degrees[line] += 1
      sums[line] += index
    }
  }

  var is_wanted = List.filled(@parents.size, false), is_kept = List.filled(@ties.size, true)
  for line in lines { is_wanted[line] = true }
  for line in 0..@parents.size {
    var leaf = line
    while degrees[leaf] == 1 and not is_wanted[leaf] {
      index = sums[leaf]
      is_kept[index] = false
      degrees[leaf] = 0
      leaf = if @ties[index].from == leaf { @ties[index].to } else { @ties[index].from }
      degrees[leaf] -= 1
      sums[leaf] -= index
    }
  }

  List<Size>.filled_by(@ties.size, index => index).filter(index => is_kept[index])
}

pub fn distinct_sorted(take measurements: List<Size>) -> List<Size> {
  measurements.sort()
  measurements.dedup()
  measurements
}
