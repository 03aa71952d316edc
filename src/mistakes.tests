// What goes wrong between an apartment and its sheet. This uses none of the program's code.
import random { Rng }
import ./builder { apartment }
import ./model { Notation, Sketch, read_number }

// The tolerance of the made-up sheets, in marks of the tape. It's the default of a metric sheet.
pub const tolerance = 20

// The numbers that a slip which README.md names would turn into this one.
pub fn lookalikes(notation: Notation, number: Int) -> List<Int> {
  written = notation.write(number)
  var spellings = List<Text>()
  for at in 0..=written.size {
    (before, rest) = (written[..at], written[at..])
    for digit in 0..=9 { spellings.push("{before}{digit}{rest}") }
    if rest.is_empty() or not rest[0].is_digit() { continue }
    for digit in 0..=9 { spellings.push("{before}{digit}{rest[1..]}") }
    spellings.push("{before}{rest[1..]}")
    next = if rest.size > 1 and not rest[1].is_digit() { 2 } else { 1 }
    if next < rest.size {
      spellings.push("{before}{rest[next..next + 1]}{rest[1..next]}{rest[..1]}{rest[next + 1..]}")
    }
  }

  // A moved point is left out here, since it would give lengths that aren't whole sixteenths.
  if notation is :feet {
    return Set.of(spellings.filter_map(one => read_feet(one))).keys().filter(one => one != number)
  }

  var found = spellings.filter(spelling => is_natural(spelling)).filter_map(one => read_number(one))
  for factor in [10, 100, 1000] {
    found.push(number * factor)
    if number % (2 * factor) == 0 { found.push(number / factor) }
  }

  Set.of(found).keys().filter(other => other != number and other < 2_000_000_000)
}

const separators = ascii_set("'-/")

// Reads what a slip makes of 12'5 or 12'5-3/16.
fn read_feet(spelling: Str) -> Int? {
  parts = spelling.trim_suffix("'").split_in(separators).list()
  if not parts.all(one => is_natural(one)) { return none }
  match parts.filter_map(one => one.to_int()) {
    [feet] => 24_000 * feet
    [feet, inches] if inches < 12 => 24_000 * feet + 2000 * inches
    [feet, inches, top, bottom] if inches < 12 and 0 < top < bottom and 16 % bottom == 0 =>
      24_000 * feet + 2000 * inches + 2000 * top / bottom
    else => none
  }
}

fn is_natural(spelling: Str) -> Bool {
  (whole, fraction) = spelling.cut('.')
  whole.to_int() is some(units) and "{units}" == whole and 1 <= (fraction else "0").size <= 3
}

// Most slips keep the number of digits, and those are the hardest to find.
pub fn miscopied(edit rng: Rng, sketch: Sketch, at: Int) -> Sketch {
  right = sketch.numbers[at]
  keeps_size = rng.chance(0.6)
  loop {
    wrong = rng.choice(lookalikes(sketch.notation, right)) else panic("there are some")
    is_resized = sketch.notation.write(wrong).size != sketch.notation.write(right).size
    if keeps_size and is_resized { continue }
    if lookalikes(sketch.notation, wrong).has(right) { return sketch.with_number(at, wrong) }
  }
}

pub fn with_slip(edit rng: Rng, sketch: Sketch) -> Sketch {
  if rng.chance(0.15) {
    return sketch.with_turn_reversed(rng.below(sketch.turns.size))
  }

  miscopied(edit rng, sketch, rng.below(sketch.numbers.size))
}

// A length that's off by more than the tape could be, and by no particular slip.
pub fn misread(edit rng: Rng, sketch: Sketch, at: Int) -> Sketch {
  error = rng.between(50, 300) * sketch.notation.mark
  is_low = sketch.numbers[at] > error and rng.chance(0.5)
  sketch.with_number(at, sketch.numbers[at] + if is_low { -error } else { error })
}

// A slip of at most this many marks, which leaves a sheet at the edge of its tolerance.
pub fn with_slight_slip(edit rng: Rng, sketch: Sketch, marks: Int) -> Sketch {
  loop {
    at = rng.below(sketch.numbers.size)
    slipped = miscopied(edit rng, sketch, at)
    size = (slipped.numbers[at] - sketch.numbers[at]).abs() / sketch.notation.mark
    if marks / 4 <= size <= marks { return slipped }
  }
}

// Every sketch that's one such slip, or one reversed turn, away.
pub fn neighbors(sketch: Sketch) -> List<Sketch> {
  var found = List.filled_by(sketch.turns.size, at => sketch.with_turn_reversed(at))
  for at, number in sketch.numbers {
    found += lookalikes(sketch.notation, number).map(other => sketch.with_number(at, other))
  }

  found
}

// Errors that add up to at most `budget` marks, so that no gap can be larger. They either come of
// reading to the nearest ten marks, or are a few larger ones.
pub fn with_tape_error(edit rng: Rng, truth: Sketch, budget: Int) -> Sketch {
  var sketch = copy truth, left = budget
  is_rounded = rng.chance(0.5)
  for at in rng.sample(List.filled_by(truth.numbers.size, at => at), truth.numbers.size) {
    marks = truth.numbers[at] / truth.notation.mark
    reading = if is_rounded {
      (marks + 5) / 10 * 10
    } else {
      max(marks + rng.between(-left, left), 0)
    }

    if (reading - marks).abs() > left { continue }
    left -= (reading - marks).abs()
    sketch.numbers[at] = reading * truth.notation.mark
  }

  sketch
}

// Every length is off by up to this many marks. On some sheets, each is off by all of that or none.
pub fn with_errors(edit rng: Rng, truth: Sketch, marks: Int) -> Sketch {
  var sketch = copy truth
  is_coarse = rng.chance(0.3)
  for edit number in sketch.numbers {
    error = if is_coarse { marks * rng.between(-1, 1) } else { rng.between(-marks, marks) }
    number = max(number + error * truth.notation.mark, 0)
  }

  sketch
}

// Every length is read to the nearest ten marks, which on a metric tape is the nearest cm.
pub fn rounded(truth: Sketch) -> Sketch {
  ten = 10 * truth.notation.mark
  Sketch { ..truth, numbers: truth.numbers.map(number => (number + ten / 2) / ten * ten) }
}

// Some lengths to leave out. Walls often go in parallel pairs, which takes a diagonal or a loop of
// doors to fill in.
pub fn some_missing(edit rng: Rng, sketch: Sketch) -> List<Int> {
  count = sketch.numbers.size
  var missing = List.filled_by(rng.below(count / 6 + 2), _ => rng.below(count))
  for room in sketch.rooms {
    while rng.chance(if room.diagonals.is_empty() { 0.1 } else { 0.5 }) {
      first = rng.below(room.walls.size)
      missing += [room.walls[first].length, room.walls[(first + 2) % room.walls.size].length]
    }
  }

  missing
}

// Every length is within half the tolerance, but for the slips. Returns what's missing too.
pub fn ordinary_job(
  seed: u32,
  room_count: Int,
  slip_count: Int,
  is_in_feet: Bool = false,
) -> (Sketch, List<Int>) {
  var rng = random.new(seed)
  truth = apartment(edit rng, room_count, 100, has_windows: seed % 2 == 1, is_in_feet: is_in_feet)
  missing = if rng.chance(0.5) { some_missing(edit rng, truth) } else { List<Int>() }
  var sketch = with_errors(edit rng, truth, tolerance / 2)
  doors = sketch.rooms.flat_map(room => room.doors)
  for _ in 0..slip_count {
    sketch = if rng.chance(0.3) and rng.choice(doors) is some(door) {
      misread(edit rng, sketch, door.offset)
    } else if rng.chance(0.2) {
      with_slight_slip(edit rng, sketch, 100)
    } else {
      with_slip(edit rng, sketch)
    }
  }

  (sketch, missing)
}

// A sheet that's exact but for its slips, with the depths of some rooms not taken. Most slips are
// at the doors of those rooms, where they can't be corrected. Returns the truth, the sheet's sketch
// and what's missing.
pub fn unfinished_job(seed: u32, room_count: Int, slip_count: Int) -> (Sketch, Sketch, List<Int>) {
  var rng = random.new(seed)
  truth = apartment(edit rng, room_count, 100, has_windows: seed % 4 == 0)
  var missing = if rng.chance(0.3) { some_missing(edit rng, truth) } else { List<Int>() }
  var at_doors = List<Int>()
  for room in rng.sample(truth.rooms, rng.between(1, (room_count + 1) / 2)) {
    first = rng.below(room.walls.size)
    missing += [room.walls[first].length, room.walls[(first + 2) % room.walls.size].length]
    if rng.chance(0.7) { missing += room.diagonals.map(diagonal => diagonal.length) }
    for door in room.doors {
      at_doors += [door.offset, door.width, door.thickness else door.offset]
    }
  }

  var sketch = copy truth
  for _ in 0..slip_count {
    sketch = if rng.chance(0.6) and rng.choice(at_doors) is some(at) {
      miscopied(edit rng, sketch, at)
    } else {
      with_slip(edit rng, sketch)
    }
  }

  (truth, sketch, missing)
}
