// Looks for corrections, one for each gap, that together make a plan.
import ./amounts { Amount }
import ./faults { Fault }
import ./layout
import ./plans { Plan }
import ./sheets { Readings, Sheet }
import ./slips { Slip }

pub type Correction = length(measurement: Size, value: Amount, slip: Slip) | turn(wall: Size)

// A blank is a measurement that's set aside, to take whatever value the others force on it.
pub type Candidate = exact(Correction) | blank(measurement: Size)

// `corrections` are the `picks` with each blank filled in.
pub data Fit { picks: List<Candidate>, corrections: List<Correction>, plan: Plan }

pub fn Correction.room(self, sheet: Sheet) -> Size {
  match self {
    :length(measurement, _, _) => sheet.measurements[measurement].room
    :turn(wall) => sheet.walls[wall].room
  }
}

pub fn Candidate.measurement(self) -> Size? {
  match self {
    :exact(:length(measurement, _, _)) | :blank(measurement) => measurement
    :exact(:turn(_)) => none
  }
}

// A fault doesn't say which turns it rests on, so any of them may matter.
fn Candidate.bears_on(self, fault: Fault) -> Bool {
  measurement = @measurement() else return true
  fault.suspects.has(measurement) or fault.rivals.has(measurement)
}

pub fn corrected(sheet: Sheet, corrections: [Correction]) -> Readings {
  var readings = sheet.readings()
  for correction in corrections {
    match correction {
      :length(measurement, value, _) => readings.lengths[measurement] = value
      :turn(wall) => readings.turns[wall] = sheet.walls[wall].turn.reversed()
    }
  }

  readings
}

// Returns a fit that takes one candidate from each list of `options`, preferring the earlier ones.
// If there's none, then every such combination has one of the faults that this adds to `faults`.
pub fn first_fit(
  sheet: Sheet,
  rooms: [Size],
  take options: List<List<Candidate>>,
  edit faults: List<Fault>,
) -> Fit? {
  attempt(sheet, rooms, options.map(candidates => candidates[0])) catch fault {
    faults.push(fault)
    return fit_avoiding(fault, sheet, rooms, options, edit faults)
  }
}

// Only a change to a suspect or a rival can help. Each list in turn is the first to make one, so
// no combination is tried twice, and gaps that have nothing to do with the fault aren't searched.
fn fit_avoiding(
  fault: Fault,
  sheet: Sheet,
  rooms: [Size],
  take options: List<List<Candidate>>,
  edit faults: List<Fault>,
) -> Fit? {
  for gap in 0..options.size {
    first = options[gap][0]
    could_help = options[gap][1..].filter(other => first.bears_on(fault) or other.bears_on(fault))
    if could_help.is_empty() { continue }
    var branch = copy options
    branch[gap] = could_help
    if first_fit(sheet, rooms, branch, edit faults) is some(fit) { return fit }
    options[gap].retain(candidate => not could_help.has(candidate))
  }

  none
}

// The plan is laid out from just the numbers that the user will be shown.
fn attempt(sheet: Sheet, rooms: [Size], take picks: List<Candidate>) -> Fit fails Fault {
  claim if succeeds {
    every correction in result.corrections { result.plan.has_room(correction.room(sheet)) }
  }

  check_distinct(sheet, picks)
  corrections = fill_blanks(sheet, rooms, picks)
  plan = layout.lay_out(sheet, corrected(sheet, corrections), rooms)

  // A room with no definite shape can't be said to close, or to overlap nothing.
  for correction in corrections {
    room = correction.room(sheet)
    if not plan.has_room(room) { fail Fault { problem: :undecided(room) } }
  }

  Fit { picks, corrections, plan }
}

fn undecided(sheet: Sheet, take measurements: List<Size>) -> Fault {
  Fault { problem: :undecided(sheet.measurements[measurements[0]].room), suspects: measurements }
}

fn check_distinct(sheet: Sheet, picks: [Candidate]) {
  var seen = Set<Size>()
  for measurement in picks.filter_map(pick => pick.measurement()) {
    if seen.has(measurement) { fail undecided(sheet, [measurement]) }
    seen.add(measurement)
  }
}

fn fill_blanks(sheet: Sheet, rooms: [Size], picks: [Candidate]) -> List<Correction> {
  exact = picks.filter_map(pick => if pick is :exact(correction) { correction } else { none })
  if exact.size == picks.size { return exact }

  blanks = picks.filter_map(pick => if pick is :blank(measurement) { measurement } else { none })
  var readings = corrected(sheet, exact)
  for measurement in blanks { readings.lengths[measurement] = none }
  plan = layout.lay_out(sheet, readings, rooms)
  picks.map(pick => match pick {
    :exact(correction) => correction
    :blank(measurement) => {
      forced = plan.lengths[measurement]
        else fail undecided(sheet, blanks.filter(blank => plan.lengths[blank] is none))
      value = Amount.of(forced) else fail undecided(sheet, [measurement])
      Correction.length(measurement, value, :misread)
    }
  })
}
