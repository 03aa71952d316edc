// Shifts lines so that every measurement between them is within its limits, with the least change
// in all. So a measurement moves only if it lies on a loop with a gap.
//
// Think of each as a rod that holds its length until it's loaded with its stiffness, and then gives
// until it reaches a limit. The rods that don't fit are forced in one at a time. This is the
// out-of-kilter method, in which a load is a flow.

// As the lines lie, they're further apart than was measured by `error`. That has to end up between
// `low` and `high`.
pub data Rod { from: Size, to: Size, error: Int, low: Int, high: Int, stiffness: Int }
  where low <= 0 <= high and stiffness > 0

// These rods form a loop whose gap is more than they can take up together. Each has 1 if it runs
// the same way around as the first, and otherwise -1.
pub data Jam { rods: List<(Size, Int)> }

// A rod as it's seen from one end. The one at `2 * rod` runs forward, and the next one backward.
data Arc { from: Size, to: Size, error: Int, limit: Int, stiffness: Int, load: Int = 0 }

type Truss {
  arcs: List<Arc> = [],
  leaving: List<List<Size>>,  // For each line, this has the arcs of the rods that are in.
  shifts: List<Int>,
  arrivals: List<Size?>,  // This has the arc by which the latest search reached each line.
  reached: List<Size> = [],
}

// Returns how far each line has to shift.
pub fn share(line_count: Size, rods: [Rod]) -> List<Int> fails Jam {
  var truss = Truss {
    leaving: List.filled(line_count, []),
    shifts: List.filled(line_count, 0),
    arrivals: List.filled(line_count, none),
  }

  for index, rod in rods {
    Rod { from, to, error, low, high, stiffness } = rod
    truss.arcs.push(Arc { from, to, error, limit: high, stiffness })
    truss.arcs.push(Arc { from: to, to: from, error: -error, limit: -low, stiffness })
    if error == 0 { truss.attach(2 * index) }
  }

  for index, rod in rods {
    if rod.error == 0 { continue }
    truss.force_in(if truss.stretch(2 * index) > 0 { 2 * index } else { 2 * index + 1 })
    truss.attach(2 * index)
  }

  truss.shifts
}

fn opposite(arc: Size) -> Size { arc ^ 1 }

fn Truss.attach(edit self, arc: Size) {
  for one in [arc, opposite(arc)] { @leaving[@arcs[one].from].push(one) }
}

fn Truss.stretch(self, arc: Size) -> Int {
  Arc { from, to, error, .. } = @arcs[arc]
  error + @shifts[to] - @shifts[from]
}

// How much more load the arc can bear before it gives. At its limit, there's no end to that.
fn Truss.strength(self, arc: Size) -> Int? {
  Arc { limit, stiffness, load, .. } = @arcs[arc]
  stretch = @stretch(arc)
  if stretch >= limit { return none }
  if stretch < 0 { -stiffness - load } else { stiffness - load }
}

// Shortens a stretched arc, until it fits or the others hold it back as hard as it pulls.
fn Truss.force_in(edit self, arc: Size) {
  Arc { limit, stiffness, .. } = @arcs[arc]
  loop {
    stretch = @stretch(arc)
    pull = if stretch > limit { none } else { some(stiffness - @arcs[arc].load) }
    if stretch == 0 or (pull is some(left) and left <= 0) { return }
    if @search(arc) {
      @load_loop(arc, pull)
    } else {
      @draw_back(if stretch > limit { stretch - limit } else { stretch })
    }
  }
}

// Finds the lines that hold on to the arc's end. Returns true as soon as its start is one of them.
fn Truss.search(edit self, arc: Size) -> Bool {
  Arc { from: start, to: end, .. } = @arcs[arc]
  for line in @reached { @arrivals[line] = none }
  @reached = [end]
  @arrivals[end] = arc
  var done = 0
  while done < @reached.size and @arrivals[start] is none {
    for next in @leaving[@reached[done]] {
      line = @arcs[next].to
      if @arrivals[line] is not none or @strength(next) == 0 { continue }
      @arrivals[line] = next
      @reached.push(line)
    }

    done += 1
  }

  @arrivals[start] is not none
}

// Loads the loop that the search found, until one of its arcs is about to give.
fn Truss.load_loop(edit self, arc: Size, pull: Int?) {
  var ring: List<Size> = [arc], most = pull, line = @arcs[arc].from
  while line != @arcs[arc].to {
    next = @arrivals[line] else panic("the search came this way")
    ring.push(next)
    if @strength(next) is some(strength) { most = min(strength, most else strength) }
    line = @arcs[next].from
  }

  load = most
    else fail Jam { rods: ring.map(one => (one / 2, if (one - arc) % 2 == 0 { 1 } else { -1 })) }
  for one in ring {
    @arcs[one].load += load
    @arcs[opposite(one)].load -= load
  }
}

// Shifts the lines that the search reached, until an arc that leaves them starts to hold again.
fn Truss.draw_back(edit self, wanted: Int) {
  var distance = wanted
  for line in @reached {
    for arc in @leaving[line] {
      if @arrivals[@arcs[arc].to] is not none { continue }
      stretch = @stretch(arc)
      distance = min(distance, if stretch < 0 { -stretch } else { @arcs[arc].limit - stretch })
    }
  }

  for line in @reached { @shifts[line] -= distance }
}
