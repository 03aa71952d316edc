// The whole diagnosis, on made-up apartments, against the plain judge in model.tests.
import random { Rng }
import ./diagnosis { Diagnosis }
import ./model { Sketch, apartment }
import ./reader
import ./search { Correction }

type Across = Int where 1 <= it <= 3
type Down = Int where 1 <= it <= 2

fn diagnose(sketch: Sketch, tolerance: Int, missing: [Int] = []) -> Diagnosis {
  diagnosis.diagnose(reader.parse(sketch.sheet(tolerance, missing)))
}

fn with_number(sketch: Sketch, at: Int, number: Int) -> Sketch {
  var changed = copy sketch
  changed.numbers[at] = number
  changed
}

fn with_turn_reversed(sketch: Sketch, at: Int) -> Sketch {
  var changed = copy sketch
  changed.turns[at] *= -1
  changed
}

// Returns none if the correction isn't a whole number, as no sketch's are.
fn applied(sketch: Sketch, correction: Correction) -> Sketch? {
  match correction {
    :length(at, value, _) if value % 1000 == 0 => with_number(sketch, at, value / 1000)
    :length(_, _, _) => none
    :turn(at) => with_turn_reversed(sketch, at)
  }
}

// The numbers of as many digits that have one digit different, or two neighbors swapped.
fn lookalikes(number: Int) -> List<Int> {
  digits = "{number}".size
  var found = List<Int>()
  for place in 0..digits {
    unit = 10.pow(place)
    digit = number / unit % 10
    for other in 0..=9 { found.push(number + (other - digit) * unit) }
    if place + 1 < digits {
      found.push(number + (digit - number / unit / 10 % 10) * 9 * unit)
    }
  }

  found.filter(other => other != number and "{other}".size == digits)
}

fn miscopied(edit rng: Rng, sketch: Sketch, at: Int) -> Sketch {
  with_number(sketch, at, rng.choice(lookalikes(sketch.numbers[at])) else panic("there are some"))
}

// Every sketch that's one such slip, or one reversed turn, away.
fn neighbors(sketch: Sketch) -> List<Sketch> {
  var found = List.filled_by(sketch.turns.size, at => with_turn_reversed(sketch, at))
  for at, number in sketch.numbers {
    found += lookalikes(number).map(other => with_number(sketch, at, other))
  }

  found
}

test "after one slip, every correction fits, and every one that fits is shown" (
  seed: u32,
  across: Across,
  down: Down,
) {
  set_time_limit(120s)
  var rng = random.new(seed)
  truth = apartment(edit rng, across, down, 1)
  expect truth.is_plan()
  sketch = if rng.chance(0.15) {
    with_turn_reversed(truth, rng.below(truth.turns.size))
  } else {
    miscopied(edit rng, truth, rng.below(truth.numbers.size))
  }

  found = diagnose(sketch, 0)
  expect found.is_settled() == sketch.is_plan()
  if sketch.is_plan() { return }
  expect found.gaps.size == 1 and found.misfits.is_empty()
  offered = found.gaps[0].corrections.filter_map(correction => applied(sketch, correction))
  expect offered.all(other => other.is_plan())
  expect offered.has(truth)
  expect neighbors(sketch).all(other => offered.has(other) or not other.is_plan())
}

test "with a slip in each of two rooms, just the corrections that fit in pairs are shown" (
  seed: u32,
  down: Down,
) {
  set_time_limit(120s)
  var rng = random.new(seed), sketch = apartment(edit rng, 2, down, 1)
  rooms = rng.sample(sketch.rooms, 2)
  for room in rooms {
    sketch = miscopied(edit rng, sketch, room.walls[rng.below(room.walls.size)].length)
  }

  found = diagnose(sketch, 0)
  expect found.gaps.size == 2 and found.misfits.is_empty()
  for gap in 0..2 {
    for mine in found.gaps[gap].corrections {
      half = applied(sketch, mine) else panic("a wall's correction is a whole number")
      expect found.gaps[1 - gap].corrections.any(theirs => {
        applied(half, theirs) is some(whole) and whole.is_plan()
      })
    }
  }

  offered = found.gaps.flat_map(gap => gap.corrections).filter_map(fix => applied(sketch, fix))
  for half in neighbors(sketch) {
    if not half.is_room(rooms[0]) { continue }
    can_be_finished = neighbors(half).any(whole => whole.is_room(rooms[1]) and whole.is_plan())
    expect offered.has(half) or not can_be_finished
  }
}

test "what's filled in is what was there" (seed: u32, across: Across, down: Down) {
  var rng = random.new(seed)
  truth = apartment(edit rng, across, down, 100)
  missing = List.filled_by(rng.below(truth.numbers.size / 2), _ => rng.below(truth.numbers.size))

  // A diagonal is written to the nearest 1, which blurs a length that's worked out from it.
  blur = if truth.rooms.any(room => room.diagonal is not none) { 20 } else { 0 }
  found = diagnose(truth, blur, missing)
  expect found.gaps.is_empty() and found.misfits.is_empty()
  for at, length in found.plan.lengths {
    if length is some(drawn) {
      expect (drawn - truth.numbers[at] * 1000).abs() <= blur * 1000
    }
  }

  still_missing = missing.filter(at => not found.plan.needed.has(at))
  expect diagnose(truth, blur, still_missing).plan.lengths.all(length => length is not none)
}

test "the tape's own error raises no alarm, and hides no slip" (
  seed: u32,
  across: Across,
  down: Down,
) {
  set_time_limit(120s)
  var rng = random.new(seed), sketch = apartment(edit rng, across, down, 100)
  for edit number in sketch.numbers { number += rng.between(-1, 1) }
  expect diagnose(sketch, 20).is_settled()

  room = sketch.rooms[rng.below(sketch.rooms.size)]
  at = room.walls[rng.below(room.walls.size)].length
  slipped = miscopied(edit rng, sketch, at)
  if (slipped.numbers[at] - sketch.numbers[at]).abs() <= 40 { return }
  offered = diagnose(slipped, 20).gaps[0].corrections.filter_map(fix => applied(slipped, fix))
  expect offered.has(sketch)

  // Whichever correction is copied onto the sheet, the next run has nothing more to say.
  expect offered.all(other => diagnose(other, 20).is_settled())
}
