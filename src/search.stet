// Looks for corrections, one for each gap, that together make a plan.
import ./amounts { Amount }
import ./changes
import ./faults { Fault }
import ./layout
import ./plans { Plan }
import ./sheets { Entry, Readings, Sheet }
import ./slips { Slip }

pub type Correction = length(measurement: Size, value: Amount, slip: Slip) | turn(wall: Size)

// A blank is a measurement that's set aside, to take whatever value the others force on it.
pub type Candidate = exact(Correction) | blank(measurement: Size)

// `corrections` are the `picks` with each blank filled in.
pub data Fit { picks: List<Candidate>, corrections: List<Correction>, plan: Plan }

spec fn Correction.sets(self, measurement: Int) -> Bool {
  self is :length(at, _, _) and at == measurement
}

// The plan has the correction and its room. A corrected length may take up the tape's error, as any
// other may.
spec fn Correction.is_on(self, plan: Plan, sheet: Sheet) -> Bool {
  match self {
    :length(at, value, _) => sheet.measurements.get(at) is some(measurement)
      and plan.has_room(measurement.room)
      and plan.lengths.get(at) is some(some(drawn))
      and (drawn - value).abs() <= sheet.tolerance
    :turn(at) => sheet.walls.get(at) is some(wall)
      and plan.has_room(wall.room)
      and plan.bearings.get(at) is some(some(from))
      and plan.bearings.get(wall.next) is some(some(onto))
      and changes.is_turn(from.along, onto.along, if wall.turn is :left { :right } else { :left })
  }
}

// The plan is of these rooms and has these corrections, and every other length on it is within the
// tolerance of what's written. Its openings are apart, and like any Plan's, its floors close and
// don't overlap.
pub spec fn is_plan_with(
  plan: Plan,
  corrections: [Correction],
  sheet: Sheet,
  rooms: [Size],
) -> Bool {
  opaque
  plan.is_drawn_as_listed(sheet)
    and plan.draws_all(sheet, rooms)
    and plans.keeps_openings_apart(plan.lengths, sheet)
    and (every correction in corrections { correction.is_on(plan, sheet) })
    and every at, measurement in sheet.measurements {
      if measurement.value is some(written) and plan.lengths.get(at) is some(some(drawn)) {
        (drawn - written).abs() <= sheet.tolerance
          or any correction in corrections { correction.sets(at) }
      }
    }
}

pub spec fn Fit.explains(self, gap_count: Int, sheet: Sheet, rooms: [Size]) -> Bool {
  @corrections.size == gap_count and is_plan_with(@plan, @corrections, sheet, rooms)
}

pub fn Correction.entry(self) -> Entry {
  match self {
    :length(measurement, _, _) => :length(measurement)
    :turn(wall) => :turn(wall)
  }
}

pub fn Correction.room(self, sheet: Sheet) -> Size {
  match self {
    :length(measurement, _, _) => sheet.measurements[measurement].room
    :turn(wall) => sheet.walls[wall].room
  }
}

pub fn Candidate.measurement(self) -> Size? {
  match self {
    :exact(:length(measurement, _, _)) | :blank(measurement) => measurement
    :exact(:turn(_)) => none
  }
}

// Nothing says which turns a length or a fault rests on, so any of them may matter.
pub fn Candidate.is_among(self, measurements: [Size]) -> Bool {
  measurements.has(@measurement() else return true)
}

fn Candidate.bears_on(self, fault: Fault) -> Bool {
  @is_among(fault.suspects) or @is_among(fault.rivals)
}

fn Candidate.stands_by(self, fault: Fault) -> Bool {
  fault.is_delicate or (not fault.bystanders.is_empty() and @is_among(fault.bystanders))
}

// How far this changes one of the fault's suspects from what's written, or none if that isn't
// known.
fn Candidate.change_to(self, fault: Fault, sheet: Sheet) -> Int? {
  if not @is_among(fault.suspects) { return 0 }
  :exact(:length(at, value, _)) = self else return none
  Int(value) - try sheet.measurements[at].value
}

// Whether taking `other` in its place could help to remove the fault. If this many gaps have a
// choice, one of them has to make up its share of the margin.
fn Candidate.could_yield_to(
  self,
  other: Candidate,
  fault: Fault,
  sheet: Sheet,
  gap_count: Int,
) -> Bool {
  margin = fault.margin else return @bears_on(fault) or other.bears_on(fault)
  (some(mine), some(theirs)) =
    (@change_to(fault, sheet), other.change_to(fault, sheet)) else return true
  is_same = @measurement() == other.measurement()
  gap_count * (if is_same { (mine - theirs).abs() } else { mine.abs() + theirs.abs() }) >= margin
}

pub fn corrected(sheet: Sheet, corrections: [Correction]) -> Readings {
  claim result.lengths.size == sheet.measurements.size
  claim every at, measurement in sheet.measurements {
    result.lengths[at] == measurement.value or any correction in corrections { correction.sets(at) }
  }

  claim every correction in corrections {
    if correction is :length(at, _, _) {
      any other in corrections {
        other is :length(same, value, _)
          and same == at
          and result.lengths.get(at) == some(some(value))
      }
    }
  }

  var readings = sheet.readings()
  for correction in corrections {
    match correction {
      :length(measurement, value, _) => readings.lengths[measurement] = value
      :turn(wall) => readings.turns[wall] = sheet.walls[wall].turn.reversed()
    }
  }

  readings
}

// The combinations multiply with each gap, so the searches for one sheet share a limit. It counts
// the measurements that are laid out, and each search's first combination is free.
pub type Budget { left: Int, pub readonly has_run_out: Bool = false }

pub fn Budget.new(measurement_count: Int) -> Budget { Budget { left: measurement_count } }

// Returns false if there isn't enough left to lay out the sheet this many more times.
pub fn Budget.spend(edit self, sheet: Sheet, times: Int = 1) -> Bool {
  if @left < times * sheet.measurements.size {
    @has_run_out = true
    return false
  }

  @left -= times * sheet.measurements.size
  true
}

// Returns a fit that takes one candidate from each list of `options`, preferring the earlier ones.
// If there's none, then every such combination has one of the faults that this adds to `faults`,
// or else the budget has run out.
//
// There are too many changes to a fault's bystanders to combine, so they're only tried singly.
pub fn first_fit(
  sheet: Sheet,
  rooms: [Size],
  take options: List<List<Candidate>>,
  edit faults: List<Fault>,
  edit budget: Budget,
) -> Fit? {
  claim if result is some(fit) { fit.explains((old options).size, sheet, rooms) }

  start = faults.size
  if fit_among(sheet, rooms, copy options, edit faults, edit budget) is some(fit) { return fit }
  fault = copy faults[start]
  firsts = options.map(candidates => candidates[0])
  for gap, first in firsts {
    for other in options[gap][1..] {
      if not (first.stands_by(fault) or other.stands_by(fault)) { continue }
      if first.could_yield_to(other, fault, sheet, 1) { continue }  // That's been tried.
      if not budget.spend(sheet) { return none }
      var picks = copy firsts
      picks[gap] = other
      return attempt(sheet, rooms, picks) catch next {
        faults.push(next)
        continue
      }
    }
  }

  none
}

fn fit_among(
  sheet: Sheet,
  rooms: [Size],
  take options: List<List<Candidate>>,
  edit faults: List<Fault>,
  edit budget: Budget,
) -> Fit? {
  claim if result is some(fit) { fit.explains((old options).size, sheet, rooms) }

  attempt(sheet, rooms, options.map(candidates => candidates[0])) catch fault {
    faults.push(fault)
    return fit_avoiding(fault, sheet, rooms, options, edit faults, edit budget)
  }
}

// Only a change to a suspect or a rival can help. Each list in turn is the first to make one, so
// no combination is tried twice, and gaps that have nothing to do with the fault aren't searched.
fn fit_avoiding(
  fault: Fault,
  sheet: Sheet,
  rooms: [Size],
  take options: List<List<Candidate>>,
  edit faults: List<Fault>,
  edit budget: Budget,
) -> Fit? {
  claim if result is some(fit) { fit.explains((old options).size, sheet, rooms) }

  gap_count = options.count(candidates => candidates.size > 1)
  for gap in 0..options.size {
    first = options[gap][0]
    could_help =
      options[gap][1..].filter(other => first.could_yield_to(other, fault, sheet, gap_count))
    if could_help.is_empty() { continue }
    if not budget.spend(sheet) { return none }
    var branch = copy options
    branch[gap] = could_help
    if fit_among(sheet, rooms, branch, edit faults, edit budget) is some(fit) { return fit }
    options[gap].retain(candidate => not could_help.has(candidate))
  }

  none
}

// The plan is laid out from just the numbers that the user will be shown.
pub fn attempt(sheet: Sheet, rooms: [Size], take picks: List<Candidate>) -> Fit fails Fault {
  claim if succeeds { result.explains((old picks).size, sheet, rooms) }

  check_distinct(sheet, picks)
  corrections = fill_blanks(sheet, rooms, picks)
  plan = layout.lay_out(sheet, corrected(sheet, corrections), rooms) catch fault {
    blanks = blanks_in(picks).filter(blank => Candidate.blank(blank).bears_on(fault))
    if blanks.is_empty() { fail fault }
    behind = blanks.flat_map(blank => grounds(sheet, rooms, picks, blank))
    fail Fault { ..fault, rivals: fault.rivals + behind, margin: none }
  }

  for at, correction in corrections {
    invariant every done in 0..at { corrections[done].is_on(plan, sheet) }

    check_drawn(sheet, plan, correction)
  }

  Fit { picks, corrections, plan }
}

// A room with no definite shape can't be said to close, or to overlap nothing.
fn check_drawn(sheet: Sheet, plan: Plan, correction: Correction) {
  proved require if correction is :length(at, value, _)
      and plan.lengths.get(at) is some(some(drawn)) {
    (drawn - value).abs() <= sheet.tolerance
  }

  claim if succeeds { correction.is_on(plan, sheet) }

  room = correction.room(sheet)
  if not plan.has_room(room) { fail Fault { problem: :undecided(room) } }
  is_drawn = match correction {
    :length(at, _, _) => plan.lengths[at] is not none
    :turn(at) => plan.bearings[at] is some(from)
      and plan.bearings[sheet.walls[at].next] is some(onto)
      and from.along.turned(-sheet.walls[at].turn.quarters) == onto.along
  }

  if not is_drawn { panic("a room is laid out with its corrections") }
}

fn undecided(sheet: Sheet, take measurements: List<Size>) -> Fault {
  Fault { problem: :undecided(sheet.measurements[measurements[0]].room), suspects: measurements }
}

spec fn are_distinct(picks: [Candidate]) -> Bool {
  every j in 0..picks.size {
    every i in 0..j {
      picks[i].measurement() is none or picks[i].measurement() != picks[j].measurement()
    }
  }
}

fn check_distinct(sheet: Sheet, picks: [Candidate]) {
  claim if succeeds { are_distinct(picks) }

  var seen = Set<Size>()
  for at, pick in picks {
    invariant every done in 0..at {
      if picks[done].measurement() is some(earlier) { seen.has(earlier) }
    }

    measurement = pick.measurement() else continue
    if seen.has(measurement) { fail undecided(sheet, [measurement]) }
    seen.add(measurement)
  }
}

pub fn exact_in(picks: [Candidate]) -> List<Correction> {
  picks.filter_map(pick => if pick is :exact(correction) { correction } else { none })
}

fn blanks_in(picks: [Candidate]) -> List<Size> {
  picks.filter_map(pick => if pick is :blank(measurement) { measurement } else { none })
}

fn with_blanks(sheet: Sheet, picks: [Candidate]) -> Readings {
  var readings = corrected(sheet, exact_in(picks))
  for measurement in blanks_in(picks) { readings.lengths[measurement] = none }
  readings
}

// Returns the measurements that decide what this blank among the picks is filled in with.
pub fn grounds(sheet: Sheet, rooms: [Size], picks: [Candidate], blank: Size) -> List<Size> {
  layout.grounds(sheet, with_blanks(sheet, picks), rooms, blank)
}

fn fill_blanks(sheet: Sheet, rooms: [Size], picks: [Candidate]) -> List<Correction> {
  claim if succeeds {
    result.size == picks.size and every gap, correction in result {
      if correction is :length(at, _, _) { picks[gap].measurement() == some(at) }
    }
  }

  exact = exact_in(picks)
  if exact.size == picks.size { return exact }

  blanks = blanks_in(picks)
  readings = with_blanks(sheet, picks)
  _ = layout.lay_out(sheet, readings, rooms)
  lengths = layout.forced_lengths(sheet, readings, rooms)
  picks.map(pick => match pick {
    :exact(correction) => correction
    :blank(measurement) => {
      forced = lengths[measurement]
        else fail undecided(sheet, blanks.filter(blank => lengths[blank] is none))
      value = Amount.of(forced) else fail undecided(sheet, [measurement])
      Correction.length(measurement, value, slips.between(value, sheet.measurements[measurement]))
    }
  })
}
