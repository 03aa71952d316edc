// A quick way to rule out most corrections, without laying out a plan for each.
//
// A plan moves no measurement by more than the tolerance. So if a measurement forms a loop with
// others that are trusted, it has to be near what they add up to.
part of layout

data Link { measurement: Size, to: Size, distance: Int }

// `links` has the trusted measurements that start or end at each line.
pub type Loops {
  tolerance: Int,
  spans: Map<Size, Span> = Map(),
  links: Map<Size, List<Link>> = Map(),
}

// A room with a wrong turn is left out, since the way that its walls run isn't known.
pub fn Loops.new(sheet: Sheet, readings: Readings, rooms: [Size], doubted: Set<Size>) -> Loops {
  oriented = rooms.filter(room => bearings.total_turn(sheet, readings.turns, room).abs() == 4)
  var loops = Loops { tolerance: sheet.tolerance }
  frame = Frame.new(sheet, readings, oriented) catch _ { return loops }
  for span in frame.spans {
    Span { measurement, from, to, sign, .. } = span
    loops.spans[measurement] = span
    distance = sign * (readings.lengths[measurement] else continue)
    if doubted.has(measurement) { continue }
    loops.links.get_or_insert(from, []).push(Link { measurement, to, distance })
    loops.links.get_or_insert(to, []).push(Link { measurement, to: from, distance: -distance })
  }

  loops
}

// What the rest of a loop adds up to, give or take `play`.
pub data LoopLength { length: Int, play: Int }

pub fn LoopLength.allows(self, length: Int) -> Bool { (length - @length).abs() <= @play }

// What the shortest loop makes this measurement, or none if it's in no loop.
pub fn Loops.length_of(self, measurement: Size) -> LoopLength? {
  span = try @spans.get(measurement)
  var seen = Set.of([span.from]), waiting = Deque<(Size, LoopLength)>()
  waiting.push_back((span.from, LoopLength { length: 0, play: @tolerance }))
  while waiting.pop_front() is some((line, so_far)) {
    if line == span.to { return so_far }
    for link in try @links.get(line) {
      if link.measurement == measurement or seen.has(link.to) { continue }
      seen.add(link.to)
      length = so_far.length + span.sign * link.distance
      waiting.push_back((link.to, LoopLength { length, play: so_far.play + @tolerance }))
    }
  }

  none
}

// The measurements that are in some loop.
pub fn Loops.members(self) -> List<Size> { @spans.keys().filter(at => @length_of(at) is not none) }
