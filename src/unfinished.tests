// Sheets with slips in rooms that can't be drawn, against the apartments that they came from.
import random
import ./answers { check_within }
import ./builder { UpToEight, with_heights }
import ./diagnosis
import ./estimates
import ./faults { Fault }
import ./layout
import ./mistakes { tolerance, unfinished_job }
import ./model { Sketch }
import ./reader

// Right numbers agree with each other, so a fault that rests on no others is the program's own.
fn check_gaps_are_real(seed: u32, room_count: Int, slip_count: Int) {
  (truth, sketch, missing) = unfinished_job(seed, room_count, slip_count)
  sheet = reader.parse(sketch.sheet(tolerance, missing))
  found = diagnosis.diagnose(sheet)
  reported = found.gaps.map(gap => gap.fault) + found.misfits.map(misfit => misfit.fault)
  if sketch.turns == truth.turns {
    for fault in reported {
      // Sharing can carry a slight slip's error over to lengths that are right.
      expect fault.is_delicate or fault.suspects.any(at => sketch.numbers[at] != truth.numbers[at])
    }
  }

  // A loop says just how wrong the one slip is, so nothing is left for a correction to mend.
  if slip_count == 1 and reported.any(fault => is_exact(fault)) {
    expect found.gaps.is_empty() or reported.size == 1
  }
}

fn is_exact(fault: Fault) -> Bool { fault.problem is :gap(_, _, _) | :wrong_turns(_) }

test "each gap that's reported rests on a slip, and not on a correction" (
  seed: u32,
  room_count: UpToEight,
) {
  set_time_limit(300s)
  for slip_count in 1..=2 { check_gaps_are_real(seed, room_count, slip_count) }
}

test "each gap rests on a slip, on a sheet that once had a false gap" {
  check_gaps_are_real(2, 6, each(1, 2))
}

fn check_true_figures(seed: u32, room_count: Int) {
  var rng = random.new(seed)
  (flat, slipped, missing) = unfinished_job(seed, room_count, 1)
  truth = with_heights(edit rng, flat)

  sketch = Sketch { ..truth, numbers: slipped.numbers, turns: slipped.turns }
  sheet = reader.parse(sketch.sheet(tolerance, missing))
  found = diagnosis.diagnose(sheet)
  if found.gaps.is_empty() and found.misfits.is_empty() { return }

  // A diagonal is written to the nearest mark, so a side that's worked out from it may not be
  // exact even without the slip. That includes a side that only a length in doubt would force.
  right = reader.parse(truth.sheet(tolerance, missing))
  var readings = right.readings()
  for entry in found.open_doubts() {
    if entry is :length(at) { readings.lengths[at] = none }
  }

  lengths = layout.forced_lengths(right, readings, found.rooms)
  if missing.any(at => lengths[at] is some(drawn) and drawn != truth.numbers[at]) { return }
  check_within(estimates.estimate(sheet, found), truth.all_figures())
}

test "after one slip, each true figure is within what's shown, or is unknown" (
  seed: u32,
  room_count: UpToEight,
) {
  set_time_limit(300s)
  check_true_figures(seed, room_count)
}

test "the true figures are covered where a correction to a right length is shared among others" {
  (seed, room_count) = each((347, 6), (2560, 5), (17_279, 6))
  check_true_figures(u32(seed), room_count)
}

test "the true figures are covered where the true diagonal is too thin to give its room a shape" {
  check_true_figures(40_458, 1)
}

test "the true figures are covered where a slight slip only puts a door past its corner" {
  check_true_figures(60_596, 3)
}
