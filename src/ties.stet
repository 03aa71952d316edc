// Works out which distances are forced by those that are known.
//
// In a right-angled plan, each wall and each door jamb lies on a line with just one coordinate,
// and every measurement but a diagonal is the difference between two of them. Lines that a chain of
// measurements joins form a group, within which every distance is known.

// `reasons` are the measurements that the tie rests on. If it's worked out from a diagonal, `blur`
// is how far off the tape's error may have put it.
type Tie { from: Size, to: Size, reasons: List<Size>, blur: Int }

// A union-find forest, in which each line has its offset from its parent.
pub type Ties { parents: List<Size>, offsets: List<Int>, sizes: List<Int>, ties: List<Tie> = [] }

pub fn Ties.new(line_count: Size) -> Ties {
  Ties {
    parents: List.filled_by(line_count, line => line),
    offsets: List.filled(line_count, 0),
    sizes: List.filled(line_count, 1),
  }
}

// A line's coordinate can only be compared with others in the same group.
pub data Place { group: Size, coordinate: Int }

pub fn Ties.place(self, line: Size) -> Place {
  var group = line, coordinate = 0
  while @parents[group] != group {
    coordinate += @offsets[group]
    group = @parents[group]
  }

  Place { group, coordinate }
}

// Returns the coordinate of `to` less that of `from`, or none if nothing forces it.
pub fn Ties.distance(self, from: Size, to: Size) -> Int? {
  start = @place(from)
  end = @place(to)
  if start.group == end.group { end.coordinate - start.coordinate } else { none }
}

// Fixes a distance that isn't forced yet.
pub fn Ties.tie(
  edit self,
  from: Size,
  to: Size,
  distance: Int,
  take reasons: List<Size>,
  blur: Int = 0,
) {
  start = @place(from)
  end = @place(to)
  if start.group == end.group { panic("a distance that's forced can't be tied") }
  offset = start.coordinate + distance - end.coordinate
  if @sizes[start.group] >= @sizes[end.group] {
    @attach(end.group, start.group, offset)
  } else {
    @attach(start.group, end.group, -offset)
  }

  @ties.push(Tie { from, to, reasons, blur })
}

fn Ties.attach(edit self, child: Size, parent: Size, offset: Int) {
  @parents[child] = parent
  @offsets[child] = offset
  @sizes[parent] += @sizes[child]
}

// Returns the groups that are left if some measurements are struck out. Its distances are all 0.
pub fn Ties.without(self, is_struck: [Bool]) -> Ties {
  var rest = Ties.new(@parents.size)
  for tie in @ties {
    if not tie.reasons.any(reason => is_struck[reason]) { rest.tie(tie.from, tie.to, 0, []) }
  }

  rest
}

// Returns the measurements on which the distances among these lines rest, in ascending order.
pub fn Ties.reasons(self, lines: [Size]) -> List<Size> {
  distinct_sorted(@paths(lines).flat_map(index => @ties[index].reasons))
}

// How far off the distances among these lines may be, for having been worked out from diagonals.
pub fn Ties.blur(self, lines: [Size]) -> Int { @paths(lines).sum(index => @ties[index].blur) }

// Returns the positions of the ties that join these lines to each other.
fn Ties.paths(self, lines: [Size]) -> List<Size> {
  // The ties form a forest, so trimming its other leaves keeps just the paths between the lines.
  // Each line has the sum of its remaining ties' positions, which for a leaf names its only tie.
  var degrees = List.filled(@parents.size, 0), sums = List.filled(@parents.size, 0)
  for index, tie in @ties {
    for line in [tie.from, tie.to] {
      degrees[line] += 1
      sums[line] += index
    }
  }

  var is_wanted = List.filled(@parents.size, false), is_kept = List.filled(@ties.size, true)
  for line in lines { is_wanted[line] = true }
  for line in 0..@parents.size {
    var leaf = line
    while degrees[leaf] == 1 and not is_wanted[leaf] {
      index = sums[leaf]
      is_kept[index] = false
      degrees[leaf] = 0
      leaf = if @ties[index].from == leaf { @ties[index].to } else { @ties[index].from }
      degrees[leaf] -= 1
      sums[leaf] -= index
    }
  }

  List<Size>.filled_by(@ties.size, index => index).filter(index => is_kept[index])
}

pub fn distinct_sorted(take measurements: List<Size>) -> List<Size> {
  measurements.sort()
  measurements.dedup()
  measurements
}
