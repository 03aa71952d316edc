// The whole diagnosis, on made-up apartments, against the plain judge in model.tests.
import random { Rng }
import ./answers { corrected }
import ./builder { RoomCount, TwoToFour, apartment }
import ./diagnosis { Diagnosis }
import ./layout
import ./mistakes { miscopied, neighbors, tolerance, with_slip }
import ./model { Sketch, SketchDoor, SketchRoom }
import ./reader

fn diagnose(sketch: Sketch, tolerance_marks: Int, missing: [Int] = []) -> Diagnosis {
  diagnosis.diagnose(reader.parse(sketch.sheet(tolerance_marks, missing)))
}

test "after one slip, every correction fits, and every one that fits is shown" (
  seed: u32,
  room_count: RoomCount,
) {
  set_time_limit(120s)
  var rng = random.new(seed)
  truth = apartment(edit rng, room_count, 1, has_windows: seed % 2 == 0)
  check_one_slip(edit rng, truth)
}

test "after one slip in feet and sixteenths, the corrections shown are those that fit" (
  seed: u32,
  room_count: RoomCount,
) {
  set_time_limit(120s)
  var rng = random.new(seed)
  truth = apartment(edit rng, room_count, 40, is_in_feet: true)
  check_one_slip(edit rng, truth)
}

fn check_one_slip(edit rng: Rng, truth: Sketch) {
  expect truth.is_plan()
  sketch = with_slip(edit rng, truth)
  found = diagnose(sketch, 0)
  expect found.is_settled() == sketch.is_plan()
  if sketch.is_plan() { return }
  expect found.gaps.size == 1 and found.misfits.is_empty()
  offered = found.gaps[0].corrections.map(correction => corrected(sketch, [correction]))
  expect offered.all(other => other.is_plan())
  expect offered.has(truth)
  expect neighbors(sketch).all(other => offered.has(other) or not other.is_plan())
}

test "with a slip in each of two rooms, just the corrections that fit in pairs are shown" (
  seed: u32,
  room_count: TwoToFour,
) {
  set_time_limit(120s)
  var rng = random.new(seed), sketch = apartment(edit rng, room_count, 1)
  rooms = rng.sample(sketch.rooms, 2)
  for room in rooms {
    sketch = miscopied(edit rng, sketch, room.walls[rng.below(room.walls.size)].length)
  }

  found = diagnose(sketch, 0)
  expect found.gaps.size == 2 and found.misfits.is_empty()
  for gap in 0..2 {
    for mine in found.gaps[gap].corrections {
      half = corrected(sketch, [mine])
      expect found.gaps[1 - gap].corrections.any(theirs => corrected(half, [theirs]).is_plan())
    }
  }

  offered = found.gaps.flat_map(gap => gap.corrections).map(fix => corrected(sketch, [fix]))
  for half in neighbors(sketch) {
    if not half.is_room(rooms[0]) { continue }
    can_be_finished = neighbors(half).any(whole => whole.is_room(rooms[1]) and whole.is_plan())
    expect offered.has(half) or not can_be_finished
  }
}

test "what's filled in is what was there" (seed: u32, room_count: RoomCount) {
  var rng = random.new(seed)
  truth = apartment(edit rng, room_count, 100)
  missing = List.filled_by(rng.below(truth.numbers.size / 2), _ => rng.below(truth.numbers.size))

  // A diagonal is written to the nearest 1, which blurs a length that's worked out from it.
  blur = if truth.rooms.any(room => not room.diagonals.is_empty()) { tolerance } else { 0 }
  found = diagnose(truth, blur, missing)
  expect found.gaps.is_empty() and found.misfits.is_empty()
  for at, length in found.plan.lengths {
    if length is some(drawn) {
      expect (drawn - truth.numbers[at]).abs() <= blur * truth.notation.mark
    }
  }

  still_missing = missing.filter(at => not found.plan.needed.has(at))
  expect diagnose(truth, blur, still_missing).plan.lengths.all(length => length is not none)
}

// Makes the room longer one way, or this door wider on both of its sides.
fn stretched(edit rng: Rng, truth: Sketch, room: SketchRoom, door: SketchDoor) -> Sketch {
  first = rng.below(room.walls.size)
  places = if rng.chance(0.8) {
    [room.walls[first].length, room.walls[(first + 2) % room.walls.size].length].list()
  } else {
    truth.rooms
      .flat_map(one => one.doors)
      .filter(one => one.name == door.name)
      .map(one => one.width)
  }

  var sketch = copy truth
  extra = rng.between(1, 60) * truth.notation.mark
  for at in places { sketch.numbers[at] += extra }
  sketch
}

test "where a door's place is missing, there's a plan just if some place for it makes one" (
  seed: u32,
  room_count: RoomCount,
) {
  set_time_limit(120s)
  var rng = random.new(seed)
  truth = apartment(edit rng, room_count, 1)
  for room in truth.rooms {
    door = rng.choice(room.doors) else continue
    var sketch = stretched(edit rng, truth, room, door)

    // A door isn't compared with the others in its wall, unless a loop of doors gives its place.
    if diagnose(truth, 0, [door.offset]).plan.lengths[door.offset] is none {
      sketch.unplaced = [door.offset]
    }

    marks = sketch.numbers[room.walls[door.wall].length] / sketch.notation.mark
    has_place = List
      .filled_by(marks, at => at * sketch.notation.mark)
      .any(offset => sketch.with_number(door.offset, offset).is_plan())
    sheet = reader.parse(sketch.sheet(0, [door.offset]))
    plan = some(layout.lay_out(sheet, sheet.readings(), sheet.all_rooms())) catch _ { none }
    expect (plan is not none) == has_place
  }
}

test "with one more door or window in a wall, there's a plan just if it's clear of the others" (
  seed: u32,
  room_count: TwoToFour,
) {
  var rng = random.new(seed)
  truth = apartment(edit rng, room_count, 1, has_windows: seed % 2 == 0)
  mark = truth.notation.mark
  for index, room in truth.rooms {
    for door in room.doors {
      var sketch = copy truth
      at = sketch.numbers.size
      start = max(truth.numbers[door.offset] + rng.between(-12, 12) * mark, 0)
      sketch.numbers += [start, rng.between(1, 12) * mark]
      extra = SketchDoor { name: 0, wall: door.wall, offset: at, width: at + 1, thickness: none }
      sketch.rooms[index].doors.push(SketchDoor { ..extra, is_window: rng.chance(0.5) })
      marks = rng.below(4)
      expect diagnose(sketch, marks).is_settled() == sketch.is_plan(marks * mark)
    }
  }
}

test "the tape's own error raises no alarm, and hides no slip" (seed: u32, room_count: RoomCount) {
  set_time_limit(120s)
  var rng = random.new(seed), sketch = apartment(edit rng, room_count, 100)
  for edit number in sketch.numbers {
    number = max(number + rng.between(-1, 1) * sketch.notation.mark, 0)
  }

  expect diagnose(sketch, tolerance).is_settled()

  room = sketch.rooms[rng.below(sketch.rooms.size)]
  at = room.walls[rng.below(room.walls.size)].length
  slipped = miscopied(edit rng, sketch, at)

  // Each wall that runs its way can hide half the tolerance, and its own error one more mark.
  hidden = max(2 * tolerance, (tolerance / 2 + 1) * room.walls.size / 2)
  if (slipped.numbers[at] - sketch.numbers[at]).abs() <= hidden * sketch.notation.mark { return }
  offered = diagnose(slipped, tolerance).gaps[0].corrections.map(fix => corrected(slipped, [fix]))
  expect offered.has(sketch)

  // Whichever correction is copied onto the sheet, the next run has nothing more to say.
  expect offered.all(other => diagnose(other, tolerance).is_settled())
}

test "the made-up apartments have every kind of thing that a sheet can" {
  var rng = random.new(1)
  sketches = List.filled_by(30, _ => apartment(edit rng, 8, 100, has_windows: true))
  sheets = sketches.map(sketch => reader.parse(sketch.sheet(0)))
  openings = sheets.flat_map(sheet => sheet.openings)
  expect Set.of(sheets.map(sheet => sheet.unit)).size == 4
  expect openings.any(opening => opening.kind is :door and opening.back is none)
  expect openings.any(opening => opening.kind is :window)
  joining = sheets.flat_map(sheet => {
    sheet.openings.filter_map(door => (sheet.sides[door.front], sheet.sides[try door.back]))
  })

  expect joining.any(((_, back)) => back.thickness is none)
  expect joining.any(((front, _)) => front.thickness is none)
  expect sheets.any(sheet => sheet.openings.count(door => door.back is not none) >= 10)
  expect sketches.any(sketch => sketch.pieces() is some(pieces) and pieces.size > 1)
  expect sketches.any(sketch => sketch.rooms.any(room => room.diagonals.size > 1))
}
