// The whole diagnosis, on made-up apartments whose sheets are like real ones: they have the default
// tolerance, tape error and a few missing lengths.
import random
import ./builder { apartment }
import ./diagnosis
import ./mistakes { some_missing, with_tape_error }
import ./model { Sketch }
import ./plans { Plan }
import ./reader

const tolerance = 20  // This counts marks.

type RoomCount = Int where 1 <= it <= 12

// The judge needs every length, so it passes a plan that has some missing.
fn passes_judge(sketch: Sketch, plan: Plan) -> Bool {
  numbers = plan.lengths.filter_map(length => length)
  numbers.size < sketch.numbers.size
    or Sketch { ..sketch, numbers }.is_plan(tolerance * sketch.notation.mark)
}

test "a right sheet isn't called wrong, and what's filled in is near what was there" (
  seed: u32,
  room_count: RoomCount,
) {
  set_time_limit(120s)
  var rng = random.new(seed)

  // The fewer the rooms, the more of the tape's error falls on each.
  for count in [room_count, 2, 1, 1, 1, 1] {
    truth = apartment(edit rng, count, 100)
    sketch = with_tape_error(edit rng, truth, tolerance)
    found = diagnosis.diagnose(reader.parse(sketch.sheet(tolerance, some_missing(edit rng, truth))))
    expect found.gaps.is_empty() and found.misfits.is_empty()
    expect passes_judge(sketch, found.plan)

    // Each triangle may magnify the error fivefold, and a length may rest on several.
    limit = tolerance * max(5 * truth.rooms.sum(room => room.diagonals.size), 1)
    for at, length in found.plan.lengths {
      if length is some(drawn) {
        expect (drawn - truth.numbers[at]).abs() <= limit * truth.notation.mark
      }
    }
  }
}
