// Why a floor's tiles cover just what's inside its walls.
part of geometry

proof fn same_between_levels(points: [Point], x: Int, top: Int, y: Int) {
  require top <= y, every point in points { point.y <= top or y < point.y }
  claim walls_west(points, x, y) == walls_west(points, x, top)
}

proof fn none_beyond_levels(points: [Point], x: Int, y: Int) {
  require (every point in points { point.y <= y }) or (every point in points { y < point.y })
  claim walls_west(points, x, y) == 0
}

proof fn one_more_pair(walls: [Int], pair: Int, x: Int) {
  require every j in 0..walls.size {
    every i in 0..j { walls[i] <= walls[j] }
  }

  require 0 <= pair, 2 * pair + 2 <= walls.size
  claim count_to(walls[..2 * pair + 2], x) % 2
    == count_to(walls[..2 * pair], x) % 2 + Int(walls[2 * pair] <= x < walls[2 * pair + 1])

  prove count_to(walls[..2 * pair + 1], x)
    == count_to(walls[..2 * pair], x) + Int(walls[2 * pair] <= x)
  prove count_to(walls[..2 * pair + 2], x)
    == count_to(walls[..2 * pair + 1], x) + Int(walls[2 * pair + 1] <= x)
  prove if walls[2 * pair] <= x { count_to(walls[..2 * pair], x) == 2 * pair }
}
