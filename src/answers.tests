// Carries the program's answers over to the judge in model.tests, which can't use their types.
import ./intervals { Interval }
import ./model { Sketch }
import ./quantities { Quantities }
import ./search { Correction }

// Returns the sketch with these corrections written in.
pub fn corrected(sketch: Sketch, corrections: [Correction]) -> Sketch {
  var changed = copy sketch
  for correction in corrections {
    match correction {
      :length(at, value, _) => changed.numbers[at] = value
      :turn(at) => changed.turns[at] = -sketch.turns[at]
    }
  }

  changed
}

// Each room's three figures, and then the totals, as the judge's `all_figures` has them.
pub fn in_order(quantities: Quantities) -> List<Interval?> {
  (quantities.rooms + [quantities.total]).flat_map(
    one => [one.floor, one.skirting, one.walls].list()
  )
}

// Each of the judge's figures is within the one that's shown, unless that's unknown.
pub fn check_within(shown: Quantities, figures: [Int]) {
  ranges = in_order(shown)
  expect ranges.size == figures.size
  for at, figure in figures {
    if ranges[at] is some(range) { expect range.low <= figure <= range.high }
  }
}
