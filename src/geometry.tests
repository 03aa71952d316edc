// Each leg turns from the one before it: right for a positive length, and left for a negative one.
fn legs_of(lengths: [Int]) -> List<Leg> {
  var heading = Heading.north, legs = List<Leg>()
  for length in lengths {
    heading = heading.turned(length.sign())
    legs.push(Leg { heading, length: length.abs() })
  }

  legs
}

fn floor_at(x: Int, y: Int, lengths: [Int]) -> Floor {
  Floor.enclosed_by(Point { x, y }, legs_of(lengths)) else panic("the test's floor is closed")
}

// 9 by 6, with a notch 3 wide and 4 deep in the middle of its south side.
const horseshoe = [9, 6, 3, 4, -3, -4, 3, 6]

test "a walk that doesn't return encloses nothing" {
  expect Floor.enclosed_by(Point { x: 0, y: 0 }, legs_of([4, 3, 5, 3])) is none
}

expect floor_at(0, 0, horseshoe).area() == 42.0

test "a floor covers the squares inside its walls and no others" {
  x = each(-1..11)
  y = each(-1..8)
  is_inside = 0 <= x < 9 and 0 <= y < 6 and not (3 <= x < 6 and y >= 2)
  expect floor_at(0, 0, horseshoe).overlaps(floor_at(x, y, [1, 1, 1, 1])) == is_inside
}

test "finds walls that cross or touch" {
  expect crossings(floor_at(0, 0, horseshoe).points).is_empty()
  depth = each(6, 7)
  expect crossings(floor_at(0, 0, [9, 6, 3, depth, -3, -depth, 3, 6]).points)[0]
    == Crossing { first: 0, second: 3, depth: depth - 6 }
}
