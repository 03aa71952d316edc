// The whole diagnosis, on made-up apartments whose sheets are like real ones: they have the default
// tolerance, tape error and a few missing lengths.
import random { Rng }
import ./budgets
import ./builder { RoomCount, TwoToSix, apartment }
import ./diagnosis { Diagnosis }
import ./faults { Problem }
import ./layout
import ./mistakes {
  lookalikes, misread, ordinary_job, rounded, some_missing, tolerance, with_errors,
  with_slight_slip, with_slip, with_tape_error,
}
import ./model { Sketch, SketchRoom }
import ./plans { Plan }
import ./reader
import ./search { Correction }
import ./sheets { Readings, Sheet }

// The judge needs every length, so it passes a plan that has some missing.
fn passes_judge(sketch: Sketch, plan: Plan) -> Bool {
  var drawn = Sketch { ..sketch, numbers: plan.lengths.filter_map(length => length) }
  if drawn.numbers.size < sketch.numbers.size { return true }
  ways = plan.bearings.filter_map(bearing => bearing?.along)
  for room in sketch.rooms {
    for at, wall in room.walls {
      (way, next) = (ways[wall.turn], ways[room.walls[(at + 1) % room.walls.size].turn])
      drawn.turns[wall.turn] = way.dx * next.dy - way.dy * next.dx
    }
  }

  drawn.is_plan(tolerance * sketch.notation.mark)
}

test "a right sheet isn't called wrong, and what's filled in is near what was there" (
  seed: u32,
  room_count: RoomCount,
) {
  set_time_limit(120s)
  var rng = random.new(seed)

  // The fewer the rooms, the more of the tape's error falls on each.
  for count in [room_count, 2, 1, 1, 1, 1] {
    truth = apartment(edit rng, count, 100)
    sketch = with_tape_error(edit rng, truth, tolerance)
    found = diagnosis.diagnose(reader.parse(sketch.sheet(tolerance, some_missing(edit rng, truth))))
    expect found.gaps.is_empty() and found.misfits.is_empty()
    expect passes_judge(sketch, found.plan)

    // Each triangle may magnify the error fivefold, and a length may rest on several.
    limit = tolerance * max(5 * truth.rooms.sum(room => room.diagonals.size), 1)
    for at, length in found.plan.lengths {
      if length is some(drawn) {
        expect (drawn - truth.numbers[at]).abs() <= limit * truth.notation.mark
      }
    }
  }
}

// The walls between rooms are barely thicker than the tolerance, and a diagonal has all the error.
fn check_magnified_error(seed: u32, room_count: Int) {
  var rng = random.new(seed)
  truth = apartment(edit rng, room_count, 25)
  doors = truth.rooms.flat_map(room => room.doors)
  for room in truth.rooms {
    diagonal = rng.choice(room.diagonals) else continue
    for at, wall in room.walls {
      var missing = some_missing(edit rng, truth)
      if rng.chance(0.5) { missing.clear() }
      missing += [wall.length, room.walls[(at + 2) % room.walls.size].length]
      if rng.choice(doors) is some(door) { missing.push(door.offset) }

      // Reading a diagonal to the nearest mark is an error too.
      for marks in [tolerance - 1, 1 - tolerance] {
        length = truth.numbers[diagonal.length] + marks * truth.notation.mark
        sketch = truth.with_number(diagonal.length, length)
        found = diagnosis.diagnose(reader.parse(sketch.sheet(tolerance, missing)))
        expect found.gaps.is_empty() and found.misfits.is_empty()
      }
    }
  }
}

test "a right sheet isn't called wrong for the error that a diagonal magnifies" (
  seed: u32,
  room_count: TwoToSix,
) {
  set_time_limit(120s)
  check_magnified_error(seed, room_count)
}

test "a right sheet isn't called wrong where a diagonal's error would make two rooms overlap" {
  check_magnified_error(6, 4)
}

test "a right sheet isn't called wrong where a diagonal's error would put a distance below 0" {
  check_magnified_error(4_013_834_106, 6)
}

// Cuts a wall down to this many marks, and adds the rest to the next wall that's parallel to it.
fn with_short_wall(truth: Sketch, room: SketchRoom, at: Int, marks: Int) -> Sketch {
  var sketch = copy truth
  (short, beyond) = (room.walls[at].length, room.walls[(at + 2) % room.walls.size].length)
  sketch.numbers[short] = marks * truth.notation.mark
  sketch.numbers[beyond] += truth.numbers[short] - sketch.numbers[short]
  sketch
}

test "a right sheet isn't called wrong for a missing wall, however short that is" (seed: u32) {
  var rng = random.new(seed)
  for _ in 0..10 {
    var deep = apartment(edit rng, 1, 100)
    deep.rooms[0].diagonals.clear()
    deep.rooms[0].doors.clear()
    room = deep.rooms[0]
    for at, wall in room.walls {
      truth = with_short_wall(deep, room, at, rng.between(1, 2 * tolerance))
      if not truth.is_plan() { continue }
      sheet = with_tape_error(edit rng, truth, tolerance).sheet(tolerance, [wall.length])
      found = diagnosis.diagnose(reader.parse(sheet))
      expect found.gaps.is_empty() and found.misfits.is_empty()
      expect found.plan.has_room(0) or found.plan.needed == [wall.length]
    }
  }
}

// Leaves out each distance to a door that's flush with its corner, one at a time and then together.
fn check_flush_doors(truth: Sketch, sketch: Sketch, is_right: Bool) {
  flush = truth.rooms
    .flat_map(room => room.doors)
    .map(door => door.offset)
    .filter(at => truth.numbers[at] == 0)
  for missing in flush.map(at => List.filled(1, at)) + [flush] {
    sheet = reader.parse(sketch.sheet(tolerance, missing))
    plan = layout.lay_out(sheet, sheet.readings(), sheet.all_rooms()) catch fault {
      expect not is_right
      if fault.problem is :gap(at, _, _) { expect sheet.diagonals.any(one => one.length == at) }
      continue
    }

    expect missing.all(at => not (plan.lengths[at] is some(drawn) and drawn < 0))
    expect passes_judge(sketch, plan)

    // These errors are too small to need sharing, so the written numbers say what comes out.
    [at] = missing else continue
    forced = layout.forced_lengths(sheet, sheet.readings(), sheet.all_rooms())[at] else continue
    if not is_right or forced >= 0 { continue }
    written = reader.parse(sketch.with_number(at, 0).sheet(tolerance))
    expect plan.lengths == layout.lay_out(written, written.readings(), written.all_rooms()).lengths
  }
}

test "no distance is filled in below 0, and the plan is then as if 0 were written" (
  seed: u32,
  room_count: RoomCount,
) {
  set_time_limit(120s)
  var rng = random.new(seed)
  for _ in 0..5 {
    truth = apartment(edit rng, room_count, 100)
    check_flush_doors(truth, with_tape_error(edit rng, truth, tolerance), is_right: true)
    check_flush_doors(truth, with_errors(edit rng, truth, tolerance / 2), is_right: false)
  }
}

// A correction, without the name of its slip.
type Change = length(at: Int, value: Int) | turn(at: Int)

fn change_of(correction: Correction) -> Change {
  match correction {
    :length(at, value, _) => :length(at, value)
    :turn(at) => :turn(at)
  }
}

fn every_change(sketch: Sketch, missing: [Int]) -> List<Change> {
  var changes = List.filled_by(sketch.turns.size, at => Change.turn(at))
  for at, number in sketch.numbers {
    if missing.has(at) { continue }
    changes += lookalikes(sketch.notation, number).map(value => Change.length(at, value))
  }

  changes
}

fn readings_with(sheet: Sheet, changes: [Change]) -> Readings {
  var readings = sheet.readings()
  for change in changes {
    match change {
      :length(at, value) => readings.lengths[at] = value
      :turn(at) => readings.turns[at] = readings.turns[at].reversed()
    }
  }

  readings
}

// Sets each length aside in turn, and returns what the rest then force it to be.
fn every_misreading(sheet: Sheet, rooms: [Size], others: [Change]) -> List<Change> {
  var changes = List<Change>()
  for at, measurement in sheet.measurements {
    if measurement.value is none { continue }
    var readings = readings_with(sheet, others)
    readings.lengths[at] = none
    _ = layout.lay_out(sheet, readings, rooms) catch _ { continue }
    if layout.forced_lengths(sheet, readings, rooms)[at] is some(forced) and forced >= 0 {
      changes.push(:length(at, forced))
    }
  }

  changes
}

// Changes fit if, once they're copied onto the sheet, it has no fault and their rooms are drawn.
// This uses the program's layout, which the judge checks, and none of its search.
fn plan_of(sheet: Sheet, rooms: [Size], changes: [Change]) -> Plan? {
  plan = layout.lay_out(sheet, readings_with(sheet, changes), rooms) catch _ { return none }
  are_drawn = changes.all(change => match change {
    :length(at, _) => plan.has_room(sheet.measurements[at].room)
    :turn(at) => plan.has_room(sheet.walls[at].room)
  })

  if are_drawn { plan } else { none }
}

fn plan_with(sheet: Sheet, changes: [Change]) -> Plan? {
  plan_of(sheet, sheet.all_rooms(), changes)
}

fn taped_apartment(edit rng: Rng, room_count: Int) -> Sketch {
  truth = apartment(edit rng, room_count, 100)
  if rng.chance(0.5) { rounded(truth) } else { with_tape_error(edit rng, truth, tolerance) }
}

fn check_one_slip(sketch: Sketch, missing: [Int]) {
  sheet = reader.parse(sketch.sheet(tolerance, missing))
  found = diagnosis.diagnose(sheet)
  is_sound = plan_with(sheet, []) is not none
  expect is_sound == (found.gaps.is_empty() and found.misfits.is_empty())
  if is_sound { return }

  offered = found.gaps.flat_map(gap => gap.corrections).map(correction => change_of(correction))
  fitting = (every_change(sketch, missing) + every_misreading(sheet, sheet.all_rooms(), [])).filter(
    change => plan_with(sheet, [change]) is not none
  )
  expect fitting.filter(change => not offered.has(change)) == []
  if fitting.is_empty() { return }
  expect found.gaps.size == 1 and found.misfits.is_empty()
  expect offered.all(
    change => plan_with(sheet, [change]) is some(plan) and passes_judge(sketch, plan)
  )
}

test "after one slip, the corrections shown are those that would settle the sheet" (
  seed: u32,
  room_count: RoomCount,
) {
  set_time_limit(120s)
  var rng = random.new(seed)
  sketch = taped_apartment(edit rng, room_count)
  missing = some_missing(edit rng, sketch)
  check_one_slip(with_slip(edit rng, sketch), missing)
}

test "after a slip at the edge of the tolerance, the corrections shown are those that settle it" (
  seed: u32,
  room_count: TwoToSix,
) {
  set_time_limit(120s)
  var rng = random.new(seed)
  sketch = taped_apartment(edit rng, room_count)
  missing = some_missing(edit rng, sketch)
  for _ in 0..4 {
    check_one_slip(with_slight_slip(edit rng, sketch, 2 * tolerance), missing)
  }
}

fn are_alternatives(a: Change, b: Change) -> Bool {
  a == b or (a is :length(at, _) and b is :length(other, _) and at == other)
}

fn check_two_slips(seed: u32, room_count: Int) {
  var rng = random.new(seed), sketch = taped_apartment(edit rng, room_count)
  missing = some_missing(edit rng, sketch)
  sketch = with_slip(edit rng, sketch)
  sketch = with_slight_slip(edit rng, sketch, 2 * tolerance)
  sheet = reader.parse(sketch.sheet(tolerance, missing))
  found = diagnosis.diagnose(sheet)
  expect (plan_with(sheet, []) is not none) == (found.gaps.is_empty() and found.misfits.is_empty())
  if found.gaps.size == 1 and found.misfits.size == 1 {
    used = change_of(found.applied()[0])
    others = every_change(sketch, missing).filter(change => not are_alternatives(change, used))
    expect others.filter(change => plan_with(sheet, [change, used]) is not none) == []
  }

  if found.gaps.size != 2 or not found.misfits.is_empty() { return }

  offered = found.gaps.map(gap => gap.corrections.map(correction => change_of(correction)))
  for gap in 0..2 {
    (mine, theirs) = (offered[gap], offered[1 - gap])
    expect mine.all(change => theirs.any(other => plan_with(sheet, [change, other]) is not none))
    unshown = every_change(sketch, missing)
      .filter(change => not mine.has(change) and not are_alternatives(change, theirs[0]))
    expect unshown.filter(change => plan_with(sheet, [change, theirs[0]]) is not none) == []
  }
}

test "after two slips, each gap shows all that would settle the sheet along with the other's first" (
  seed: u32,
  room_count: TwoToSix,
) {
  set_time_limit(120s)
  check_two_slips(seed, room_count)
}

test "a correction that only fits once later rooms have joined is shown" { check_two_slips(305, 6) }

// Half of the mistakes are in where a door is, since those gaps affect each other the most.
fn check_several_mistakes(seed: u32, room_count: Int) {
  var rng = random.new(seed), sketch = rounded(apartment(edit rng, room_count, 100))
  missing = if rng.chance(0.5) { some_missing(edit rng, sketch) } else { List<Int>() }
  doors = sketch.rooms.flat_map(room => room.doors)
  for _ in 0..rng.between(2, 4) {
    sketch = if rng.chance(0.5) and rng.choice(doors) is some(door) {
      misread(edit rng, sketch, door.offset)
    } else {
      with_slip(edit rng, sketch)
    }
  }

  sheet = reader.parse(sketch.sheet(tolerance, missing))
  whole = diagnosis.diagnose(sheet)
  hurried = diagnosis.diagnose(sheet, budget: rng.below(2000))
  expect not whole.is_cut_short
  check_gaps(sketch, missing, sheet, whole)
  if hurried.is_cut_short {
    check_gaps(sketch, missing, sheet, hurried)
  } else {
    expect hurried.gaps == whole.gaps and hurried.misfits == whole.misfits
  }
}

// Whether the length that the report gives for the problem is the one in these readings.
fn quotes(problem: Problem, readings: Readings) -> Bool {
  :gap(at, given, _) = problem else return true
  readings.lengths[at] is some(length) and length == given
}

fn check_gaps(sketch: Sketch, missing: [Int], sheet: Sheet, found: Diagnosis) {
  used = found.applied().map(correction => change_of(correction))
  expect found.misfits.all(misfit => quotes(misfit.fault.problem, readings_with(sheet, used)))
  for index, gap in found.gaps {
    others = used[..index] + used[index + 1..]
    expect quotes(gap.fault.problem, readings_with(sheet, others))
    offered = gap.corrections.map(correction => change_of(correction))
    unshown = (every_change(sketch, missing) + every_misreading(sheet, found.rooms, others))
      .filter(change => not offered.has(change))
      .filter(change => not others.any(other => are_alternatives(change, other)))
    expect unshown.filter(change => plan_of(sheet, found.rooms, others + [change]) is not none)
      == []
  }
}

test "after up to four mistakes, each gap shows all that fits with the rest of the plan" (
  seed: u32,
  room_count: TwoToSix,
) {
  set_time_limit(120s)
  check_several_mistakes(seed, room_count)
}

test "each gap shows all that fits where the plan's correction for another is a misread length" {
  check_several_mistakes(339, 3)
}

// So as to catch a job that only comes near the limit, this allows a quarter of it.
fn reaches_limit(seed: u32, room_count: Int, slip_count: Int) -> Bool {
  (sketch, missing) = ordinary_job(seed, room_count, slip_count)
  sheet = reader.parse(sketch.sheet(tolerance, missing))
  diagnosis.diagnose(sheet, budget: budgets.search_budget).is_cut_short
}

test "an ordinary job never reaches the limit" (seed: u32) {
  set_time_limit(900s)
  expect not reaches_limit(seed, 12, 2)
}

test "on an ordinary job with one slip, the corrections shown are those that would settle it" (
  seed: u32,
  room_count: TwoToSix,
) {
  set_time_limit(120s)
  (sketch, missing) = ordinary_job(seed, room_count, 1)
  check_one_slip(sketch, missing)
}

test "on an ordinary job with two slips, each gap shows all that fits with the rest of the plan" (
  seed: u32,
  room_count: TwoToSix,
) {
  set_time_limit(120s)
  (sketch, missing) = ordinary_job(seed, room_count, 2)
  sheet = reader.parse(sketch.sheet(tolerance, missing))
  check_gaps(sketch, missing, sheet, diagnosis.diagnose(sheet))
}

fn check_pairs(seed: u32, room_count: Int) {
  (sketch, missing) = ordinary_job(seed, room_count, 2)
  sheet = reader.parse(sketch.sheet(tolerance, missing))
  found = diagnosis.diagnose(sheet)
  if found.gaps.size != 2 { return }
  offered = found.gaps.map(gap => gap.corrections.map(correction => change_of(correction)))
  for gap in 0..2 {
    theirs = offered[1 - gap][Int(seed) % offered[1 - gap].size]
    unshown = (
      every_change(sketch, missing) + every_misreading(sheet, found.rooms, [theirs])
    ).filter(change => not offered[gap].has(change) and not are_alternatives(change, theirs))

    // If both gaps offer `theirs`, the same pair may be shown the other way around.
    is_mine_too = offered[gap].has(theirs)
    expect unshown
        .filter(change => not (is_mine_too and offered[1 - gap].has(change)))
        .filter(change => plan_of(sheet, found.rooms, [theirs, change]) is not none)
      == []
  }
}

test "on an ordinary job, each gap shows all that fits with any correction for the other" (
  seed: u32,
  room_count: TwoToSix,
) {
  set_time_limit(120s)
  check_pairs(seed, room_count)
}

test "each pair of corrections is shown for the lengths of a room whose turn is corrected" {
  check_pairs(170_119_664, 4)
}

test "each pair of corrections is shown where one is offered for both gaps" {
  check_pairs(2_008_643_187, 6)
}
