// The quantities of made-up apartments. Corrections are written into the sheet, and the judge in
// model.tests works out the figures for the plan that it then gets.
import random { Rng }
import ./answers { check_within, corrected, in_order }
import ./builder { RoomCount, UpToSix, with_heights }
import ./diagnosis { Diagnosis }
import ./estimates
import ./intervals { Interval }
import ./layout
import ./mistakes { lookalikes, ordinary_job, tolerance }
import ./model { Sketch }
import ./reader
import ./search { Correction }
import ./sheets { Sheet }

type SlipCount = Int where 0 <= it <= 3

data Job { sketch: Sketch, missing: List<Int>, sheet: Sheet, found: Diagnosis }

fn job_of(seed: u32, room_count: Int, slip_count: Int, is_in_feet: Bool = false) -> Job {
  var rng = random.new(seed)
  (flat, missing) = ordinary_job(seed, room_count, slip_count, is_in_feet)
  sketch = with_heights(edit rng, flat)
  sheet = reader.parse(sketch.sheet(tolerance, missing))
  Job { sketch, missing, found: diagnosis.diagnose(sheet), sheet }
}

// The judge's figures once these are written in, or none if the sheet still has something to
// measure.
fn Job.figures_with(self, corrections: [Correction]) -> List<Int>? {
  var sketch = corrected(@sketch, corrections)

  // Sixteenths and decimals together can force a length that no form writes.
  if not sketch.numbers.all(number => sketch.notation.can_write(number)) { return none }
  sheet = reader.parse(sketch.sheet(tolerance, @missing))

  // For speed.
  _ = layout.lay_out(sheet, sheet.readings(), sheet.all_rooms()) catch _ { return none }
  found = diagnosis.diagnose(sheet)
  if not found.is_settled() { return none }
  sketch.numbers = found.plan.lengths.map(length => length else panic("nothing is left to measure"))
  sketch.all_figures()
}

// Every correction is in at least one of these.
fn Job.some_combinations(self, edit rng: Rng) -> List<List<Correction>> {
  var combinations: List<List<Correction>> = [@found.applied()]
  for index, gap in @found.gaps {
    for correction in gap.corrections {
      var chosen = @found.gaps.map(other => other.corrections[rng.below(other.corrections.size)])
      chosen[index] = correction
      combinations.push(chosen)
    }
  }

  combinations
}

test "with one correction for each gap written in, each figure is within what was shown" (
  seed: u32,
  room_count: RoomCount,
  slip_count: SlipCount,
) {
  set_time_limit(300s)
  check_ranges(seed, room_count, slip_count, is_in_feet: false)
}

test "with corrections written in feet and sixteenths, each figure is within what was shown" (
  seed: u32,
  room_count: UpToSix,
  slip_count: SlipCount,
) {
  set_time_limit(300s)
  check_ranges(seed, room_count, slip_count, is_in_feet: true)
}

fn check_ranges(seed: u32, room_count: Int, slip_count: Int, is_in_feet: Bool) {
  var rng = random.new(seed)
  job = job_of(seed, room_count, slip_count, is_in_feet)
  outcomes = job.some_combinations(edit rng).filter_map(chosen => job.figures_with(chosen))
  tried = estimates.estimate(job.sheet, job.found)
  for figures in outcomes { check_within(tried, figures) }

  // With no budget, several gaps get the wider ranges. On an ordinary job, they're still numbers.
  hurried = estimates.estimate(job.sheet, job.found, budget: 0)
  for figures in outcomes { check_within(hurried, figures) }
  wider = in_order(hurried)
  for at, figure in in_order(tried) {
    narrow = figure else continue
    expect wider[at] is not none or slip_count > 2
    wide = wider[at] else continue
    expect 0 <= wide.low <= narrow.low and narrow.high <= wide.high
  }
}

// Whether a slip in a corrected length closes the sheet, but isn't offered. Its room has no shape.
fn Job.has_unoffered_slip(self) -> Bool {
  offered = @found.gaps.flat_map(gap => gap.corrections).filter_map(correction => {
    if correction is :length(at, value, _) { (at, Int(value)) } else { none }
  })

  for at in Set.of(offered.map(((at, _)) => at)) {
    var readings = @sheet.readings()
    for value in lookalikes(@sketch.notation, @sketch.numbers[at]) {
      if offered.has((at, value)) { continue }
      readings.lengths[at] = value
      plan = layout.lay_out(@sheet, readings, @sheet.all_rooms()) catch _ { continue }
      if not plan.has_room(@sheet.measurements[at].room) { return true }
    }
  }

  false
}

test "a figure is unknown if a slip that isn't offered may be the truth" {
  job = job_of(16_284, 1, 1)
  expect job.has_unoffered_slip() and job.found.open_doubts().is_empty()
  expect estimates.estimate(job.sheet, job.found).total.floor is none
}

test "with at most one gap, a figure runs from just the least to just the most" (
  seed: u32,
  room_count: UpToSix,
) {
  set_time_limit(120s)
  var rng = random.new(seed)
  for slip_count in 0..=1 {
    job = job_of(seed, room_count, slip_count)
    if job.found.gaps.size > 1 or not job.found.open_doubts().is_empty() { continue }
    combinations = job.some_combinations(edit rng)
    outcomes = combinations.filter_map(chosen => job.figures_with(chosen))
    if outcomes.size < combinations.size or job.has_unoffered_slip() { continue }

    // One gap is worked out in full, whatever the budget.
    for at, shown in in_order(estimates.estimate(job.sheet, job.found, budget: 0)) {
      figures = outcomes.map(outcome => outcome[at]).sorted()
      expect shown == Interval { low: figures[0], high: figures[figures.size - 1] }
    }
  }
}
