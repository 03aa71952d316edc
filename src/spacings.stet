// Works out how far apart lines can be, from limits on the distances between some of them. Where
// Ties has exact distances, this has only limits.

// `most[from][to]` is the most by which the coordinate of `to` can exceed that of `from`.
pub type Spacing { most: List<List<Int?>> }

pub data Contradiction {}

pub fn Spacing.new(line_count: Size) -> Spacing {
  var most = List.filled(line_count, List<Int?>.filled(line_count, none))
  for line in 0..line_count { most[line][line] = 0 }
  Spacing { most }
}

// The least and the most that the coordinate of `to` less that of `from` can be, if it has both.
pub fn Spacing.between(self, from: Size, to: Size) -> (Int, Int)? {
  (-(try @most[to][from]), try @most[from][to])
}

// Keeps the coordinate of `to` less that of `from` to at most this, along with all that follows.
pub fn Spacing.limit(edit self, from: Size, to: Size, most: Int) {
  if @most[to][from] is some(back) and back + most < 0 { fail Contradiction {} }
  onward = copy @most[to]
  for edit row in @most {
    reach = most + (row[from] else continue)
    if row[to] is some(known) and known <= reach { continue }
    for end, rest in onward {
      through = reach + (rest else continue)
      row[end] = min(through, row[end] else through)
    }
  }
}

pub fn Spacing.confine(edit self, from: Size, to: Size, low: Int, high: Int) {
  @limit(from, to, high)
  @limit(to, from, -low)
}

test "limits add up along a chain, and a loop narrows them" {
  var spacing = Spacing.new(4)
  spacing.confine(0, 1, 10, 20)
  spacing.confine(2, 1, 1, 2)
  expect spacing.between(0, 2) == (8, 19) and spacing.between(0, 3) is none
  spacing.confine(0, 2, 0, 9)
  expect spacing.between(1, 0) == (-11, -10)
  expect spacing.limit(0, 1, 9) fails Contradiction {}
}
