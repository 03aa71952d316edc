// Finds a sheet's gaps, and every single correction that would explain each of them.
//
// Unless one correction explains the whole sheet, rooms join the plan in turn, starting with those
// that close by themselves, so a correction is judged against the rooms that there's no reason to
// doubt.
part echoes

import ./amounts { Amount }
import ./faults { Fault }
import ./layout { Loops }
import ./plans { Plan }
import ./search { Budget, Candidate, Correction, Fit }
import ./sheets { Entry, Readings, Sheet }
import ./slips
import ./ties

// Something that's wrong, which any one of `corrections` would explain. The plan uses the first.
// The `unchecked` could be the mistake too, but the sheet says too little to offer a correction.
pub data Gap { fault: Fault, corrections: List<Correction>, unchecked: List<Entry> }

// A room that no single correction lets onto the plan. If one would close the room itself, then
// `obstacle` is what rules it out.
pub data Misfit { room: Size, fault: Fault, obstacle: Fault? }

// `rooms` are all but the misfits. Those whose walls are all known are on the plan. If it
// `is_cut_short`, not every combination of corrections was tried.
pub data Diagnosis {
  rooms: List<Size>,
  plan: Plan,
  gaps: List<Gap>,
  misfits: List<Misfit>,
  is_cut_short: Bool,
}

// There's a plan of these rooms that has all of these corrections.
spec fn fit_together(corrections: [Correction], sheet: Sheet, rooms: [Size]) -> Bool {
  any plan: Plan { search.is_plan_with(plan, corrections, sheet, rooms) }
}

// They're one of those that are offered for each gap.
pub spec fn are_offered(corrections: [Correction], gaps: [Gap]) -> Bool {
  corrections.size == gaps.size
    and every index, gap in gaps { gap.corrections.has(corrections[index]) }
}

// Every correction that's offered fits along with one that's offered for each other gap, and the
// plan has the first for each gap.
spec fn Diagnosis.is_true_to(self, sheet: Sheet) -> Bool {
  (every index, gap in @gaps {
    every correction in gap.corrections {
      any chosen: List<Correction> {
        chosen.get(index) == some(correction)
          and are_offered(chosen, @gaps)
          and fit_together(chosen, sheet, @rooms)
      }
    }
  })
    and any used: Fit {
      used.explains(@gaps.size, sheet, @rooms)
        and identical(used.plan, @plan)
        and every index, gap in @gaps { gap.corrections.get(0) == used.corrections.get(index) }
    }
}

// The corrections that the plan is drawn with.
pub fn Diagnosis.applied(self) -> List<Correction> { @gaps.map(gap => gap.corrections[0]) }

// The written lengths that keep the room off the plan.
pub fn Misfit.suspects(self) -> List<Size> {
  ties.distinct_sorted(@fault.suspects + (@obstacle?.suspects else []))
}

// Everything that's written on the sheet and may be wrong.
pub fn Diagnosis.doubts(self) -> List<Entry> {
  @gaps.flat_map(gap => gap.entries()) + @misfit_entries()
}

// The doubts whose truth may lie beyond the corrections that are offered. If a gap lists anything
// with no correction, each of its corrections may be to something that's right.
pub fn Diagnosis.open_doubts(self) -> List<Entry> {
  @gaps.filter(gap => not gap.unchecked.is_empty()).flat_map(gap => gap.entries())
    + @misfit_entries()
}

fn Gap.entries(self) -> List<Entry> {
  @corrections.map(correction => correction.entry()) + @unchecked
}

fn Diagnosis.misfit_entries(self) -> List<Entry> {
  @misfits.flat_map(misfit => misfit.suspects().map(measurement => Entry.length(measurement)))
}

fn lengths_in(entries: [Entry]) -> List<Size> {
  entries.filter_map(entry => if entry is :length(at) { at } else { none })
}

// True if there's nothing to measure again.
pub fn Diagnosis.is_settled(self) -> Bool {
  @gaps.is_empty() and @misfits.is_empty() and @plan.needed.is_empty()
}

// A gap that's still being looked into. `joiner` is the room that brought it onto the plan. It has
// none if all the rooms came at once.
data OpenGap { fault: Fault, joiner: Size?, candidates: List<Candidate> }

// The first candidates of the `gaps` fit `rooms` together. Rooms that are `barred` get no
// correction.
type Inquiry {
  sheet: read Sheet,
  budget: Budget,
  barred: List<Size> = [],
  rooms: List<Size> = [],
  gaps: List<OpenGap> = [],
  misfits: List<Misfit> = [],
}

// Each gap's candidates, for a search to take one of.
fn Inquiry.options(self) -> List<List<Candidate>> {
  claim result.size == @gaps.size

  @gaps.map(gap => gap.candidates)
}

fn Inquiry.first_candidates(self) -> List<Candidate> { @gaps.map(gap => gap.candidates[0]) }

spec fn is_among(room: Int, rooms: [Size], misfits: [Misfit]) -> Bool {
  (any one in rooms { one == room }) or any misfit in misfits { misfit.room == room }
}

// It has dealt with the newcomers, as well as the rooms that it had earlier.
spec fn Inquiry.adds(self, newcomers: [Size], earlier: Inquiry) -> Bool {
  every room: Size {
    if newcomers.has(room) or is_among(room, earlier.rooms, earlier.misfits) {
      is_among(room, @rooms, @misfits)
    }
  }
}

// An ordinary job has up to this many rooms, and mustn't reach the limit on the search.
pub const ordinary_rooms = 12

// This lasts ten seconds to a minute. The hardest of 2,600 made-up ordinary jobs took half of it,
// so a sheet of their size gets four times as much.
pub const usual_budget = 150_000_000

fn budget_for(sheet: Sheet) -> Int {
  if sheet.rooms.size <= ordinary_rooms { 4 * usual_budget } else { usual_budget }
}

pub fn diagnose(sheet: Sheet, budget: Int? = none) -> Diagnosis {
  claim result.is_true_to(sheet)
  claim every room in 0..sheet.rooms.size { is_among(room, result.rooms, result.misfits) }

  var inquiry = Inquiry { sheet, budget: Budget.new(budget else budget_for(sheet)) }
  if inquiry.admit_whole_sheet() { return inquiry.conclude() }

  var postponed = List<Size>()
  loop {
    inquiry.admit(sheet.all_rooms().sorted_by(room => {
      (postponed.find(room) else -1, not closes_alone(sheet, room, []))
    }))

    inquiry.retry_misfits()
    for gap in reverse 0..inquiry.gaps.size { inquiry.reconsider(gap) }
    found = inquiry.conclude()
    remedies = inquiry.remedies(found, postponed)
    if remedies.is_empty() { return found }

    // A room that joins last has its corrections judged against all the others.
    var barred = copy inquiry.barred
    for remedy in remedies {
      match remedy {
        :postpone(room) => postponed.push(room)
        :bar(room) => barred.push(room)
      }
    }

    inquiry = Inquiry { sheet, budget: inquiry.budget, barred }
  }
}

fn fit_of(sheet: Sheet, rooms: [Size], picks: [Candidate]) -> Fit? {
  claim if result is some(fit) { fit.explains(picks.size, sheet, rooms) }

  search.attempt(sheet, rooms, copy picks) catch _ { none }
}

fn fault_in(sheet: Sheet, rooms: [Size], readings: Readings) -> Fault? {
  _ = layout.lay_out(sheet, readings, rooms) catch fault { return fault }
  none
}

fn closes_alone(sheet: Sheet, room: Size, picks: [Candidate]) -> Bool {
  fit_of(sheet, [room], picks) is not none
}

// Returns false if that takes more than one correction. Doors to other rooms can spread the tape's
// error over more loops, so a correction that fits the whole sheet may not fit a part of it.
fn Inquiry.admit_whole_sheet(edit self) -> Bool {
  rooms = @sheet.all_rooms()
  if fault_in(@sheet, rooms, @sheet.readings()) is some(fault) {
    var fitting = candidates(@sheet, rooms, [], [fault])
      .filter(candidate => fit_of(@sheet, rooms, [candidate]) is not none)
    if fitting.is_empty() { fitting = @long_shots(rooms, [], fault) }
    if fitting.is_empty() { return false }
    @gaps.push(OpenGap { fault, joiner: none, candidates: fitting })
  }

  @rooms = rooms
  true
}

// Admits the rooms all at once if they fit, and otherwise half at a time.
fn Inquiry.admit(edit self, newcomers: [Size]) {
  claim @adds(newcomers, old self)

  var faults = List<Fault>()
  if search.first_fit(@sheet, @rooms + newcomers, @options(), edit faults, edit @budget)
      is some(fit) {
    @rooms += newcomers
    @prefer(fit)
  } else if newcomers is [room] {
    @explain(room, faults)
  } else {
    @admit(newcomers[..newcomers.size / 2])
    @admit(newcomers[newcomers.size / 2..])
  }
}

// The rooms that came later may have filled in a misfit's walls, or taken up some of its error.
fn Inquiry.retry_misfits(edit self) {
  claim @adds([], old self)

  waiting = replace(edit @misfits, []).map(misfit => misfit.room)
  if not waiting.is_empty() { @admit(waiting) }
}

fn Inquiry.prefer(edit self, fit: Fit) {
  for gap, pick in fit.picks {
    @gaps[gap].candidates.sort_by(candidate => candidate != pick)
  }
}

// The room has one of these faults, whichever way the earlier gaps are corrected.
fn Inquiry.explain(edit self, room: Size, faults: [Fault]) {
  claim @adds([room], old self)

  if @barred.has(room) {
    @misfits.push(Misfit { room, fault: faults[0], obstacle: none })
    return
  }

  rooms = @rooms + [room]
  var fitting = List<Candidate>(), first: Fit? = none, obstacle: Fault? = none
  may_have_obstacle = not closes_alone(@sheet, room, [])
  for candidate in candidates(@sheet, rooms, @options(), faults) {
    var objections = List<Fault>()
    if search.first_fit(@sheet, rooms, @options() + [[candidate]], edit objections, edit @budget)
        is some(fit) {
      fitting.push(candidate)
      if first is none { first = fit }
    } else if may_have_obstacle and obstacle is none and closes_alone(@sheet, room, [candidate]) {
      obstacle = objections[0]
    }
  }

  if first is none {
    picks = @first_candidates()
    fitting = @long_shots(rooms, picks, faults[0])
    if fitting is [shot, ..] { first = fit_of(@sheet, rooms, picks + [shot]) }
  }

  fit = first else {
    @misfits.push(Misfit { room, fault: faults[0], obstacle })
    return
  }

  @rooms = rooms
  @gaps.push(OpenGap { fault: faults[0], joiner: room, candidates: fitting })
  @prefer(fit)
}

// Rooms that came later may let more corrections fit, or leave this gap with no need of one.
fn Inquiry.reconsider(edit self, gap: Size) {
  var others = @options(), faults = List<Fault>()
  others.remove(gap)
  if search.first_fit(@sheet, @rooms, others, edit faults, edit @budget) is some(fit) {
    @gaps.remove(gap)
    @prefer(fit)
    return
  }

  for candidate in candidates(@sheet, @rooms, others, faults) {
    if not @gaps[gap].candidates.has(candidate) and @fit_with(gap, candidate) is not none {
      @gaps[gap].candidates.push(candidate)
    }
  }
}

fn Inquiry.fit_with(edit self, gap: Size, candidate: Candidate) -> Fit? {
  var options = @options(), faults = List<Fault>()
  options[gap] = [candidate]
  search.first_fit(@sheet, @rooms, options, edit faults, edit @budget)
}

// Returns each single change that could remove one of the faults. `others` are the options for the
// other gaps.
fn candidates(
  sheet: Sheet,
  rooms: [Size],
  others: [List<Candidate>],
  faults: [Fault],
) -> List<Candidate> {
  if faults[0].problem is :wrong_turns(room) {
    return sheet.rooms[room].walls.map(wall => Candidate.exact(:turn(wall)))
  }

  measurements = faults.flat_map(fault => fault.suspects + fault.rivals)
  changes_to(ties.distinct_sorted(measurements), sheet, rooms, others)
}

fn changes_to(
  measurements: [Size],
  sheet: Sheet,
  rooms: [Size],
  others: [List<Candidate>],
) -> List<Candidate> {
  doubted = others.flat_map(options => options.filter_map(option => option.measurement()))
  loops = Loops.new(sheet, sheet.readings(), rooms, Set.of(doubted))
  var found = List<Candidate>()
  for index in measurements {
    measurement = sheet.measurements[index]
    value = measurement.value else continue
    estimate = loops.estimate(index)
    for original, slip in slips.originals(measurement.written, value) {
      if estimate is some(near) and not near.allows(original) { continue }
      found.push(:exact(:length(index, original, slip)))
    }

    found.push(:blank(index))
  }

  found
}

// The measurements that could remove a fault just by changing how the gaps are shared.
fn bystanders(sheet: Sheet, readings: Readings, rooms: [Size], fault: Fault) -> List<Size> {
  var found = copy fault.bystanders
  if fault.is_delicate { found += Loops.new(sheet, readings, rooms, Set()).members() }
  ties.distinct_sorted(found).filter(at => not fault.suspects.has(at) and not fault.rivals.has(at))
}

// Returns the changes to a bystander that fit along with the `others`, whose fault this is. There
// are thousands to try, so they aren't combined with any other corrections.
fn Inquiry.long_shots(
  edit self,
  rooms: [Size],
  others: [Candidate],
  fault: Fault,
) -> List<Candidate> {
  readings = search.corrected(@sheet, search.exact_in(others))
  measurements = bystanders(@sheet, readings, rooms, fault)
  if measurements.is_empty() { return [] }
  shots = changes_to(measurements, @sheet, rooms, others.map(other => List.filled(1, other)))
  if @sheet.rooms.size > ordinary_rooms and not @budget.spend(@sheet, shots.size) { return [] }
  shots.filter(shot => fit_of(@sheet, rooms, others + [shot]) is not none)
}

// A correction for each gap, which together fit the whole plan.
data Choice { picks: List<Candidate>, corrections: List<Correction>, slack: Int }

fn Choice.others(self, gap: Size) -> List<Correction> {
  @corrections[..gap] + @corrections[gap + 1..]
}

// The lower it is, the better the choice explains this gap.
fn Choice.rank(self, gap: Size) -> (Bool, Int, Int) {
  :length(_, _, slip) = @corrections[gap] else return (false, @slack, 0)
  (slip is :misread, @slack, Int(slip))
}

spec fn Inquiry.are_sound(self, choices: [Choice]) -> Bool {
  every choice in choices {
    choice.corrections.size == @gaps.size and fit_together(choice.corrections, @sheet, @rooms)
  }
}

fn Inquiry.choice(self, fit: Fit) -> Choice {
  claim result.corrections == fit.corrections

  Choice { picks: fit.picks, corrections: fit.corrections, slack: @slack(fit) }
}

// Rooms that came later may have ruled a candidate out, so each is tried again with all of them.
fn Inquiry.verified(edit self, gap: Size) -> List<Choice> {
  claim @are_sound(result)

  var choices = List<Choice>()
  for candidate in copy @gaps[gap].candidates {
    fit = @fit_with(gap, candidate) else continue
    choices.push(@choice(fit))
  }

  choices.sorted_by(choice => choice.rank(gap))
}

// If the choice leaves this gap blank, other picks for another gap may force other lengths on it.
fn Inquiry.other_misreadings(edit self, choice: Choice, gap: Size) -> List<Choice> {
  require choice.picks.size == @gaps.size
  claim @are_sound(result)

  :blank(blank) = choice.picks[gap] else return []
  grounds = search.grounds(@sheet, @rooms, choice.picks, blank) catch _ { return [] }
  var choices = List<Choice>()
  for other_gap, options in @options() {
    if other_gap == gap { continue }
    for option in options {
      if not [option, choice.picks[other_gap]].any(one => one.is_among(grounds)) { continue }
      if not @budget.spend(@sheet) { return choices }
      var picks = copy choice.picks
      picks[other_gap] = option
      choices.push(@choice(fit_of(@sheet, @rooms, picks) else continue))
    }
  }

  choices
}

// The plan's blanks are filled in by now, and more may fit with just those lengths.
fn Inquiry.variations(edit self, used: Choice, gap: Size) -> List<Choice> {
  proved require used.corrections.size == @gaps.size
  claim @are_sound(result)

  others = used.others(gap)
  fault = fault_in(@sheet, @rooms, search.corrected(@sheet, others)) else return []
  fixed = others.map(other => Candidate.exact(other))
  shots = @long_shots(@rooms, fixed, fault)
  likely = candidates(@sheet, @rooms, fixed.map(other => List.filled(1, other)), [fault])
  (likely + shots).filter_map(candidate => {
    var picks = used.corrections.map(correction => Candidate.exact(correction))
    picks[gap] = candidate
    @choice(try fit_of(@sheet, @rooms, picks))
  })
}

// The total error that a fit puts down to the tape.
fn Inquiry.slack(self, fit: Fit) -> Int {
  var total = 0
  for measurement, given in search.corrected(@sheet, fit.corrections).lengths {
    if given is some(length) and fit.plan.lengths[measurement] is some(drawn) {
      total += (length - drawn).abs()
    }
  }

  total
}

fn Inquiry.conclude(edit self) -> Diagnosis {
  claim result.is_true_to(@sheet) and result.rooms == @rooms
  claim result.misfits.map(misfit => misfit.room) == @misfits.map(misfit => misfit.room)

  var choices = List<Choice>(), options = List<List<Candidate>>(), faults = List<Fault>()
  for gap in 0..@gaps.size {
    invariant @are_sound(choices) and options.size == gap

    ranked = @verified(gap)
    options.push(ranked.map(choice => choice.picks[gap]))
    choices += ranked
    for choice in ranked { choices += @other_misreadings(choice, gap) }
  }

  fit = search.first_fit(@sheet, @rooms, options, edit faults, edit @budget) else @admitted_fit()
  used = @choice(fit)
  for gap in 0..@gaps.size {
    invariant @are_sound(choices)

    choices += @variations(used, gap)
  }

  // A mistake that can't be corrected may have been taken for several that can.
  behind_all = possible_mistakes(@sheet, @sheet.all_rooms(), [])
  gaps = List.filled_by(@gaps.size, gap => {
    corrections = offered(gap, used, choices)
    others = used.others(gap)
    fault = @restated(@gaps[gap].fault, @rooms, others)
    Gap { fault, corrections, unchecked: @unchecked(corrections, others, behind_all) }
  })

  misfits = @misfits.map(misfit => {
    rooms = copy @rooms + [misfit.room]
    fault = @restated(misfit.fault, rooms, used.corrections)
    Misfit { ..misfit, fault: blaming(behind_all, fault) }
  })

  prove are_offered(used.corrections, gaps) and fit_together(used.corrections, @sheet, @rooms)
  prove every choice in choices { are_offered(choice.corrections, gaps) }
  Diagnosis { rooms: @rooms, plan: fit.plan, gaps, misfits, is_cut_short: @budget.has_run_out }
}

// A fault was found with whichever corrections came first at the time. This returns the one that's
// left with the plan's.
fn Inquiry.restated(self, fault: Fault, rooms: [Size], corrections: [Correction]) -> Fault {
  _ = search.attempt(@sheet, rooms, corrections.map(one => Candidate.exact(one))) catch left {
    return @behind_echo(left, fault, rooms, corrections) else left
  }

  fault
}

// If the fault only comes of sharing, these possible mistakes are suspects too.
fn blaming(mistakes: [Entry], fault: Fault) -> Fault {
  if not fault.is_from_sharing { return fault }
  Fault { ..fault, suspects: fault.suspects + lengths_in(mistakes) }
}

// Returns what could be behind a gap, but has neither one of its `corrections` nor one of the
// `others`, which the plan uses for the other gaps.
fn Inquiry.unchecked(
  self,
  corrections: [Correction],
  others: [Correction],
  behind_all: [Entry],
) -> List<Entry> {
  listed = (corrections + others).map(correction => correction.entry())
  var entries = possible_mistakes(@sheet, @rooms, others)
  for entry in behind_all { entries.push_unique(entry) }
  entries.filter(entry => not listed.has(entry))
}

// Returns what could be the one mistake that's left after these corrections, whether or not it can
// be corrected. Nothing may force its length, or its room may have no definite shape.
fn possible_mistakes(sheet: Sheet, rooms: [Size], corrections: [Correction]) -> List<Entry> {
  readings = search.corrected(sheet, corrections)
  fault = fault_in(sheet, rooms, readings) else return []
  if fault.problem is :wrong_turns(room) {
    turns = sheet.rooms[room].walls.map(wall => Entry.turn(wall))
    return turns.filter(turn => fault_in(sheet, rooms, readings.without(turn)) is none)
  }

  var suspects = copy fault.suspects
  if fault.is_from_sharing {
    suspects += bystanders(sheet, readings, rooms, fault)

    // A rival may have taken up more than the tape's error.
    forced = layout.forced_lengths(sheet, readings, rooms) catch _ {
      panic("sharing had these turns")
    }

    suspects += ties.distinct_sorted(copy fault.rivals).filter(at => {
      (some(given), some(length)) = (readings.lengths[at], forced[at]) else return false
      (given - length).abs() > sheet.tolerance and not fault.suspects.has(at)
    })
  }

  suspects
    .filter(suspect => could_be_behind(fault, suspect, sheet, rooms, readings))
    .map(suspect => Entry.length(suspect))
}

// Whether there's a plan without this measurement, or with some other length for it.
fn could_be_behind(
  fault: Fault,
  at: Size,
  sheet: Sheet,
  rooms: [Size],
  readings: Readings,
) -> Bool {
  var rest = readings.without(:length(at))
  left = fault_in(sheet, rooms, rest) else return true
  if not (left.is_delicate and left.suspects.any(one => fault.suspects.has(one))) { return false }

  // What the others force has all of their error, which can put a door past its corner, say.
  lengths = layout.forced_lengths(sheet, rest, rooms) catch _ { return false }
  forced = lengths[at] else return false
  for halves in -left.suspects.size..=left.suspects.size {
    rest.lengths[at] = Amount.of(forced + sheet.tolerance_halves(halves)) else continue
    if fault_in(sheet, rooms, rest) is none { return true }
  }

  false
}

// At the very edge of the tolerance, a search that starts elsewhere can miss the known fit.
fn Inquiry.admitted_fit(self) -> Fit {
  fit_of(@sheet, @rooms, @first_candidates()) else panic("the first options fit the admitted rooms")
}

// What a blank is filled in with depends on the other gaps' picks. So a gap offers its part of
// every choice, whichever gap that was found for.
fn offered(gap: Size, used: Choice, choices: [Choice]) -> List<Correction> {
  claim result.get(0) == used.corrections.get(gap) and result.size > 0
  claim every choice in choices { choice.corrections.get(gap) is some(one) and result.has(one) }
  claim every correction in result {
    used.corrections.get(gap) == some(correction)
      or any choice in choices { choice.corrections.get(gap) == some(correction) }
  }

  var corrections: List<Correction> = [used.corrections[gap]]
  for choice in choices.sorted_by(choice => choice.rank(gap)) {
    corrections.push_unique(choice.corrections[gap])
  }

  corrections
}
