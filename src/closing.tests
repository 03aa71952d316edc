// Which sheets close, on made-up apartments with an error in any length, against a plain judge of
// loops. The judge uses none of the program's code.
import random
import ./builder { RoomCount, UpToSix, apartment }
import ./diagnosis
import ./faults { Fault }
import ./layout
import ./mistakes { some_missing, tolerance, with_errors }
import ./model { Sketch }
import ./plans { Plan }
import ./reader
import ./sheets { Sheet }

type Line = wall(room: Int, wall: Int) | jamb(door: Int, side: Int)

// The sketch's `number` runs between two lines, up its axis if `sign` is 1.
data Tape { number: Int, from: Line, to: Line, sign: Int }

fn tapes_of(truth: Sketch) -> List<Tape> {
  var tapes = List<Tape>()
  for piece in truth.pieces() else panic("the truth is a plan") {
    for index, corners in piece {
      room = truth.rooms[index]
      count = room.walls.size
      for at, wall in room.walls {
        way = corners[at].way_to(corners[(at + 1) % count])
        sign = way.x + way.y
        start = Line.wall(index, (at + count - 1) % count)
        end = Line.wall(index, (at + 1) % count)
        tapes.push(Tape { number: wall.length, from: start, to: end, sign })
        for door in room.doors.filter(door => door.wall == at) {
          (near, far) = (Line.jamb(door.name, -sign), Line.jamb(door.name, sign))
          tapes.push(Tape { number: door.offset, from: start, to: near, sign })
          tapes.push(Tape { number: door.width, from: near, to: far, sign })
          number = door.thickness else continue
          out = way.turned(-truth.handedness(room))
          to = wall_beyond(truth, index, door.name)
          tapes.push(Tape { number, from: :wall(index, at), to, sign: out.x + out.y })
        }
      }
    }
  }

  tapes
}

fn wall_beyond(truth: Sketch, near_room: Int, name: Int) -> Line {
  for index, room in truth.rooms {
    door = room.doors.first_where(door => door.name == name) else continue
    if index != near_room { return :wall(index, door.wall) }
  }

  panic("a door with a thickness has two sides")
}

// Pulls the lines together until no length is off by more than `play`, or it's clear that this
// would never end.
fn can_close(sketch: Sketch, tapes: [Tape], play: Int) -> Bool {
  var places = Map<Line, Int>()
  for _ in 0..=2 * tapes.size {
    var is_settled = true
    for tape in tapes {
      distance = tape.sign * sketch.numbers[tape.number]
      for (from, to, most) in [
        (tape.from, tape.to, distance + play),
        (tape.to, tape.from, play - distance),
      ] {
        limit = places.get_or_insert(from, 0) + most
        if places.get_or_insert(to, 0) <= limit { continue }
        places[to] = limit
        is_settled = false
      }
    }

    if is_settled { return true }
  }

  false
}

// The tapes that lie on a loop with this one, and so can't be parted from it at any one line.
fn loops_through(tape: Tape, tapes: [Tape]) -> List<Tape> {
  var kept = tapes.list()
  for cut in Set.of(tapes.flat_map(one => [one.from, one.to].list())) {
    var reached = Set.of([tape.from, tape.to]), size = 0
    reached.swap_remove(cut)
    while size != reached.size {
      size = reached.size
      for one in kept {
        if reached.has(one.from) and one.to != cut { reached.add(one.to) }
        if reached.has(one.to) and one.from != cut { reached.add(one.from) }
      }
    }

    kept.retain(one => reached.has(one.from) or reached.has(one.to))
  }

  kept
}

// Diagonals, doors at corners and rooms that overlap can still make a right sheet wrong.
fn is_in_a_loop(sheet: Sheet, fault: Fault) -> Bool {
  match fault.problem {
    :gap(at, _, _) => not sheet.diagonals.any(diagonal => diagonal.length == at)
    :too_short(at, _) => sheet.walls.any(wall => wall.length == at)
    else => false
  }
}

test "if every length is within half the tolerance, no walls or doors have a gap" (
  seed: u32,
  room_count: RoomCount,
) {
  set_time_limit(120s)
  var rng = random.new(seed)
  truth = apartment(edit rng, room_count, 100)
  missing = if rng.chance(0.5) { some_missing(edit rng, truth) } else { List<Int>() }
  check_no_loop_is_blamed(with_errors(edit rng, truth, tolerance / 2).sheet(tolerance, missing))
}

fn check_no_loop_is_blamed(text: Str) {
  sheet = reader.parse(text)
  found = diagnosis.diagnose(sheet)
  expect not found.gaps.any(gap => is_in_a_loop(sheet, gap.fault))
  expect not found.misfits.any(misfit => is_in_a_loop(sheet, misfit.fault))
}

fn check_worst_errors(seed: u32) {
  var rng = random.new(seed), sketch = apartment(edit rng, 2 + Int(seed % 3), 100)
  error = tolerance / 2 * sketch.notation.mark
  for edit number in sketch.numbers { number = max(number + 2 * error * rng.below(2) - error, 0) }
  check_no_loop_is_blamed(sketch.sheet(tolerance))
}

test "no loop has a gap if every length is off by just half the tolerance" (seed: u32) {
  set_time_limit(120s)
  check_worst_errors(seed)
}

test "no loop has a gap in sixteenths, however half the tolerance is rounded" (seed: u32) {
  set_time_limit(120s)
  var rng = random.new(seed)
  for marks in tolerance..=tolerance + 2 {
    var sketch = apartment(edit rng, 2 + Int(seed % 3), 100, is_in_feet: true)
    error = marks / 2 * sketch.notation.mark
    for edit number in sketch.numbers { number = max(number + 2 * error * rng.below(2) - error, 0) }
    check_no_loop_is_blamed(sketch.sheet(marks))
  }
}

test "a right loop isn't blamed where a correction for a diagonal would open it" {
  check_worst_errors(2_633_870_275)
}

fn move_of(tape: Tape, sketch: Sketch, plan: Plan) -> Int {
  drawn = plan.lengths[tape.number] else panic("a sheet with nothing missing is drawn in full")
  (drawn - sketch.numbers[tape.number]).abs()
}

test "a gap is shared if it can be, and only by the lengths on a loop with it" (
  seed: u32,
  room_count: UpToSix,
) {
  set_time_limit(120s)
  var rng = random.new(seed)
  truth = apartment(edit rng, room_count, 100)
  tapes = tapes_of(truth)
  half = tolerance / 2 * truth.notation.mark
  for share in [0.05, 0.2, 1.0] {
    var sketch = with_errors(edit rng, truth, if share < 1.0 { 25 } else { 12 })
    for at, number in truth.numbers {
      if not rng.chance(share) { sketch.numbers[at] = number }
    }

    sheet = reader.parse(sketch.sheet(tolerance))
    plan = layout.lay_out(sheet, sheet.readings(), sheet.all_rooms()) catch fault {
      if not is_in_a_loop(sheet, fault) { continue }

      // The lengths that are blamed really can't be closed.
      expect not can_close(sketch, tapes.filter(tape => fault.suspects.has(tape.number)), half)
      continue
    }

    unmoved = tapes.filter(tape => move_of(tape, sketch, plan) == 0)
    moved = tapes.filter(tape => not unmoved.has(tape))
    expect moved.all(tape => not can_close(sketch, loops_through(tape, tapes), 0))

    // A length moves by more than half the tolerance only if each has a loop's gap to itself.
    expect moved.all(tape => move_of(tape, sketch, plan) <= half)
      or moved.all(tape => not can_close(sketch, unmoved + [tape], 0))
  }
}
