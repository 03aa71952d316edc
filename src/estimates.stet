// The quantities for a diagnosed sheet, as far as they can be relied on.
import ./diagnosis { Diagnosis }
import ./layout
import ./quantities { Quantities, Sizes }
import ./search
import ./sheets { Sheet }

pub fn estimate(sheet: Sheet, diagnosis: Diagnosis) -> Quantities {
  var sizes = trusted_sizes(sheet, diagnosis)
  if not diagnosis.gaps.is_empty() { sizes.floors.fill(none) }
  quantities.tally(sheet, sizes)
}

// The sizes on the plan, but for each length that's listed to measure again with no correction, and
// each that can't be filled in without those.
fn trusted_sizes(sheet: Sheet, diagnosis: Diagnosis) -> Sizes {
  var sizes = quantities.sizes_on(diagnosis.plan, sheet)
  listed = diagnosis.uncorrected_lengths()
  if listed.is_empty() { return sizes }

  var rest = search.corrected(sheet, diagnosis.applied())
  for at in listed { rest.lengths[at] = none }
  forced = (copy layout.lay_out(sheet, rest, diagnosis.rooms).lengths) catch _ {
    layout.forced_lengths(sheet, rest, diagnosis.rooms) catch _ {
      panic("the plan has these turns")
    }
  }

  for at, measurement in sheet.measurements {
    if listed.has(at) or (measurement.value is none and forced[at] is none) {
      sizes.lengths[at] = none
    }
  }

  sizes
}
