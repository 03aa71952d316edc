// Sheets with slips in rooms that can't be drawn, against the apartments that they came from.
import ./diagnosis
import ./faults { Fault }
import ./mistakes { unfinished_job }
import ./reader

const tolerance = 20  // This counts marks.

type RoomCount = Int where 1 <= it <= 8

// Right numbers agree with each other, so a fault that rests on no others is the program's own.
fn check_gaps_are_real(seed: u32, room_count: Int, slip_count: Int) {
  (truth, sketch, missing) = unfinished_job(seed, room_count, slip_count)
  sheet = reader.parse(sketch.sheet(tolerance, missing))
  found = diagnosis.diagnose(sheet)
  reported = found.gaps.map(gap => gap.fault) + found.misfits.map(misfit => misfit.fault)
  if sketch.turns == truth.turns {
    for fault in reported {
      // Sharing can carry a slight slip's error over to lengths that are right.
      expect fault.is_delicate or fault.suspects.any(at => sketch.numbers[at] != truth.numbers[at])
    }
  }

  // A loop says just how wrong the one slip is, so nothing is left for a correction to mend.
  if slip_count == 1 and reported.any(fault => is_exact(fault)) {
    expect found.gaps.is_empty() or reported.size == 1
  }
}

fn is_exact(fault: Fault) -> Bool { fault.problem is :gap(_, _, _) | :wrong_turns(_) }

test "each gap that's reported rests on a slip, and not on a correction" (
  seed: u32,
  room_count: RoomCount,
) {
  set_time_limit(300s)
  for slip_count in 1..=2 { check_gaps_are_real(seed, room_count, slip_count) }
}

test "the same holds on a sheet that once had a false gap" { check_gaps_are_real(2, 6, each(1, 2)) }
