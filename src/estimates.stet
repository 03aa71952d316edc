// The quantities for a diagnosed sheet, as far as they can be relied on.
import ./diagnosis { Diagnosis, Gap }
import ./layout
import ./quantities { Quantities, Sizes }
import ./search { Correction }
import ./sheets { Sheet }

// Like the search's budget, this counts the measurements that are laid out. It lasts a few seconds.
const usual_budget = 5_000_000

// Each figure covers what it comes to with any one correction for each gap, if those close.
pub fn estimate(sheet: Sheet, diagnosis: Diagnosis, budget: Int = usual_budget) -> Quantities {
  var found = quantities.tally(sheet, trusted_sizes(sheet, diagnosis))
  gaps = diagnosis.gaps
  if not can_try_all(sheet, gaps, budget) { return quantities.all_unknown(sheet) }
  found = widened(found, sheet, diagnosis.rooms, gaps, [])

  // The search can miss a combination that lets the misfits in, and they may move the other rooms.
  if diagnosis.misfits.is_empty() {
    found
  } else {
    widened(found, sheet, sheet.all_rooms(), gaps, [])
  }
}

// The search has laid out each correction once already, so that much is always affordable.
fn can_try_all(sheet: Sheet, gaps: [Gap], budget: Int) -> Bool {
  most = max(budget / sheet.measurements.size, gaps.sum(gap => gap.corrections.size))
  var combinations = 1
  for gap in gaps {
    combinations *= gap.corrections.size
    if combinations > most { return false }
  }

  true
}

// Takes in each way to add one correction for each of these gaps to those that are chosen.
fn widened(
  take found: Quantities,
  sheet: Sheet,
  rooms: [Size],
  gaps: [Gap],
  chosen: [Correction],
) -> Quantities {
  if gaps.is_empty() {
    return found.joined(quantities_with(chosen, sheet, rooms) else return found)
  }

  for correction in gaps[0].corrections {
    found = widened(found, sheet, rooms, gaps[1..], chosen + [correction])
  }

  found
}

// What the rooms come to once the corrections are written into the sheet, or none if they don't
// close.
fn quantities_with(corrections: [Correction], sheet: Sheet, rooms: [Size]) -> Quantities? {
  plan = layout.lay_out(sheet, search.corrected(sheet, corrections), rooms) catch _ { return none }
  quantities.tally(sheet, quantities.sizes_on(plan, sheet))
}

// The sizes on the plan, but for each length that's listed to measure again with no correction, and
// each that can't be filled in without those.
fn trusted_sizes(sheet: Sheet, diagnosis: Diagnosis) -> Sizes {
  var sizes = quantities.sizes_on(diagnosis.plan, sheet)
  listed = diagnosis.uncorrected_lengths()
  if listed.is_empty() { return sizes }

  var rest = search.corrected(sheet, diagnosis.applied())
  for at in listed { rest.lengths[at] = none }
  forced = (copy layout.lay_out(sheet, rest, diagnosis.rooms).lengths) catch _ {
    layout.forced_lengths(sheet, rest, diagnosis.rooms) catch _ {
      panic("the plan has these turns")
    }
  }

  for at, measurement in sheet.measurements {
    if listed.has(at) or (measurement.value is none and forced[at] is none) {
      sizes.lengths[at] = none
    }
  }

  sizes
}
