type Line = Int where 0 <= it < 6

// The slow way: the lines that can be reached from `start` along the links.
fn reachable(links: [(Line, Line)], start: Line) -> Set<Line> {
  var found = Set.of([start])
  for _ in links {
    for (a, b) in links {
      if found.has(a) or found.has(b) { found.extend([a, b]) }
    }
  }

  found
}

test "a distance is known just when a chain of ties gives it, and its reasons are that chain" (
  coordinates: [i16; 6],
  wanted: List<(Line, Line)>,
  from: Line,
  to: Line,
) {
  var ties = Ties.new(6), links = List<(Line, Line)>()
  for (a, b) in wanted {
    if reachable(links, a).has(b) { continue }
    ties.tie(a, b, Int(coordinates[b]) - coordinates[a], [links.size])
    links.push((a, b))
  }

  if not reachable(links, from).has(to) {
    expect ties.distance(from, to) is none and ties.reasons([from, to]).is_empty()
    return
  }

  expect ties.distance(from, to) == Int(coordinates[to]) - coordinates[from]
  for index, link in links {
    is_needed = not reachable(links.filter(other => other != link), from).has(to)
    expect ties.reasons([from, to]).has(index) == is_needed
  }
}
