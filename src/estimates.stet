// The quantities for a diagnosed sheet, as far as they can be relied on.
import ./budgets { ordinary_rooms, ordinary_slips, quantities_budget }
import ./diagnosis { Diagnosis, Gap, are_offered }
import ./layout { Latitude }
import ./quantities { Quantities, Sizes }
import ./search { Correction }
import ./sheets { Entry, Sheet }
import ./slips

// Each figure covers what it comes to with any one correction for each gap, if those close.
pub fn estimate(sheet: Sheet, diagnosis: Diagnosis, budget: Int = quantities_budget) -> Quantities {
  claim every chosen: List<Correction> {
    if can_try_all(sheet, diagnosis.gaps, budget) and are_offered(chosen, diagnosis.gaps) {
      allows_for(result, chosen, sheet)
    }
  }

  planned = over_unoffered(trusted_figures(sheet, diagnosis), sheet, diagnosis)
  if can_try_all(sheet, diagnosis.gaps, budget) {
    over_combinations(planned, sheet, diagnosis)
  } else {
    over_extremes(planned, sheet, diagnosis)
  }
}

// The search has laid out each correction once already, so that much is always affordable.
fn can_try_all(sheet: Sheet, gaps: [Gap], budget: Int) -> Bool {
  most = max(budget / sheet.measurements.size, gaps.sum(gap => gap.corrections.size))
  var count = 1
  for gap in gaps {
    count *= gap.corrections.size
    if count > most { return false }
  }

  true
}

// Returns each way to take one correction for each gap.
fn combinations(gaps: [Gap]) -> List<List<Correction>> {
  claim every chosen: List<Correction> {
    if are_offered(chosen, gaps) { result.has(chosen) }
  }

  last = gaps.last() else return [[]]
  count = gaps.size - 1
  starts = combinations(gaps[..count])
  all = starts.flat_map(start => last.corrections.map(correction => start + [correction]))
  prove every chosen: List<Correction> {
    if are_offered(chosen, gaps) { all.has(chosen) }
  } by {
    prove are_offered(chosen[..count], gaps[..count])
  }

  all
}

fn over_combinations(take found: Quantities, sheet: Sheet, diagnosis: Diagnosis) -> Quantities {
  claim result.covers(old found)
  claim every chosen: List<Correction> {
    if are_offered(chosen, diagnosis.gaps) { allows_for(result, chosen, sheet) }
  }

  all = combinations(diagnosis.gaps)
  for at, chosen in all {
    invariant found.covers(old found)
      and every done in 0..at { allows_for(found, all[done], sheet) }

    // The search can miss a combination that lets the misfits in, so the whole sheet is tried too.
    if quantities_with(chosen, sheet, sheet.all_rooms()) is some(more) {
      found = found.joined(more)
    }

    if diagnosis.misfits.is_empty() { continue }
    if quantities_with(chosen, sheet, diagnosis.rooms) is some(more) { found = found.joined(more) }
  }

  found
}

// If the whole sheet closes with these corrections, its figures are within those that are shown.
spec fn allows_for(shown: Quantities, corrections: [Correction], sheet: Sheet) -> Bool {
  if quantities_with(corrections, sheet, sheet.all_rooms()) is some(real) { shown.covers(real) }
}

// What the rooms come to once the corrections are written into the sheet, or none if they don't
// close.
fn quantities_with(corrections: [Correction], sheet: Sheet, rooms: [Size]) -> Quantities? {
  plan = layout.lay_out(sheet, search.corrected(sheet, corrections), rooms) catch _ { return none }
  quantities.tally(sheet, quantities.sizes_on(plan, sheet))
}

// This gives wider ranges, but only has to combine the corrections to turns.
fn over_extremes(take found: Quantities, sheet: Sheet, diagnosis: Diagnosis) -> Quantities {
  turning = diagnosis.gaps.filter(gap => gap.corrections[0] is :turn(_))
  is_ordinary = sheet.rooms.size <= ordinary_rooms
    and turning.count(gap => gap.corrections.size > 1) <= ordinary_slips
  if not is_ordinary { return quantities.all_unknown(sheet) }

  latitudes = List.filled_by(sheet.measurements.size, at => latitude(at, sheet, diagnosis.gaps))
  for turns in combinations(turning) {
    readings = search.corrected(sheet, turns)
    sizes = layout.extremes(sheet, readings, diagnosis.rooms, latitudes, diagnosis.plan.lengths)
      else continue
    found = found.joined(quantities.tally(sheet, sizes))
  }

  found
}

// A length may stay as it's written, unless some gap has no correction but to it.
fn latitude(at: Size, sheet: Sheet, gaps: [Gap]) -> Latitude? {
  var values = gaps.flat_map(gap => gap.corrections).filter_map(correction => {
    if correction is :length(same, value, _) and same == at { value } else { none }
  })

  if not gaps.any(gap => gap.corrections.all(correction => correction.entry() == :length(at))) {
    values.push(try sheet.measurements[at].value)
  }

  Latitude { low: try values.min(), high: try values.max() }
}

// A turn decides which way its room's walls run, so none of them can be relied on without it.
fn lengths_under(entry: Entry, sheet: Sheet) -> List<Size> {
  match entry {
    :length(at) => [at]
    :turn(at) => {
      walls = sheet.rooms[sheet.walls[at].room].walls
      walls.map(wall => sheet.walls[wall].length)
        + sheet.diagonals.filter(one => walls.has(one.from)).map(one => one.length)
    }
  }
}

// The plan's figures, but for those that need a length that's in open doubt, or one that can't be
// filled in without it.
fn trusted_figures(sheet: Sheet, diagnosis: Diagnosis) -> Quantities {
  var sizes = quantities.sizes_on(diagnosis.plan, sheet)
  listed = diagnosis.open_doubts().flat_map(entry => lengths_under(entry, sheet))
  if listed.is_empty() { return quantities.tally(sheet, sizes) }

  var rest = search.corrected(sheet, diagnosis.applied())
  for at in listed { rest.lengths[at] = none }
  without = some(layout.lay_out(sheet, rest, diagnosis.rooms)) catch _ { none }
  forced = if without is some(plan) {
    copy plan.lengths
  } else {
    layout.forced_lengths(sheet, rest, diagnosis.rooms) catch _ {
      panic("the plan has these turns")
    }
  }

  for at, measurement in sheet.measurements {
    if listed.has(at) or (measurement.value is none and forced[at] is none) {
      sizes.lengths[at] = none
    }
  }

  // Right lengths may have been moved within the tolerance, just to suit those in doubt.
  planned = quantities.tally(sheet, sizes)
  unmoved = without else return planned
  planned.joined(quantities.tally(sheet, quantities.sizes_on(unmoved, sheet)))
}

// A slip isn't offered if a diagonal would then no longer give its room a shape, but it may still
// be the truth.
fn over_unoffered(take found: Quantities, sheet: Sheet, diagnosis: Diagnosis) -> Quantities {
  if sheet.diagonals.is_empty() { return found }
  for index, gap in diagnosis.gaps {
    for entry, offered in gap.corrections.group_by(correction => correction.entry()) {
      :length(at) = entry else continue
      measurement = sheet.measurements[at]
      walls = sheet.rooms[measurement.room].walls.map(wall => sheet.walls[wall].length)
      if walls.all(wall => sheet.measurements[wall].value is not none) { continue }
      var chosen = diagnosis.applied()
      for original, slip in slips.originals(measurement.written, measurement.value else continue) {
        chosen[index] = :length(at, original, slip)
        if offered.has(chosen[index]) { continue }
        found = found.joined(quantities_with(chosen, sheet, diagnosis.rooms) else continue)
      }
    }
  }

  found
}
