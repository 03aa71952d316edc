// Why a floor's tiles cover just what's inside its walls.
part of geometry

proof fn same_between_levels(points: [Point], x: Int, top: Int, y: Int) {
  require top <= y, every point in points { point.y <= top or y < point.y }
  claim walls_west(points, x, y) == walls_west(points, x, top)
}

proof fn none_beyond_levels(points: [Point], x: Int, y: Int) {
  require (every point in points { point.y <= y }) or (every point in points { y < point.y })
  claim walls_west(points, x, y) == 0
}
