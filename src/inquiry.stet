// Lets rooms onto the plan. One that doesn't fit as it's written either brings a gap, with the
// candidates that would let it in, or is left off as a misfit.
part of diagnosis

// A gap that's still being looked into. `joiner` is the room that brought it onto the plan. It has
// none if all the rooms came at once.
data OpenGap { fault: Fault, joiner: Size?, candidates: List<Candidate> }

// The first candidates of the `gaps` fit `rooms` together. Rooms that are `barred` get no
// correction.
type Inquiry {
  sheet: read Sheet,
  budget: Budget,
  barred: List<Size> = [],
  rooms: List<Size> = [],
  gaps: List<OpenGap> = [],
  misfits: List<Misfit> = [],
}

// Each gap's candidates, for a search to take one of.
fn Inquiry.options(self) -> List<List<Candidate>> {
  claim result.size == @gaps.size

  @gaps.map(gap => gap.candidates)
}

fn Inquiry.first_candidates(self) -> List<Candidate> { @gaps.map(gap => gap.candidates[0]) }

// It has dealt with the newcomers, as well as the rooms that it had earlier.
spec fn Inquiry.adds(self, newcomers: [Size], earlier: Inquiry) -> Bool {
  every room: Size {
    if newcomers.has(room) or is_among(room, earlier.rooms, earlier.misfits) {
      is_among(room, @rooms, @misfits)
    }
  }
}

fn fit_of(sheet: Sheet, rooms: [Size], picks: [Candidate]) -> Fit? {
  claim if result is some(fit) { fit.explains(picks.size, sheet, rooms) }

  search.attempt(sheet, rooms, copy picks) catch _ { none }
}

fn fault_in(sheet: Sheet, rooms: [Size], readings: Readings) -> Fault? {
  _ = layout.lay_out(sheet, readings, rooms) catch fault { return fault }
  none
}

fn closes_alone(sheet: Sheet, room: Size, picks: [Candidate]) -> Bool {
  fit_of(sheet, [room], picks) is not none
}

// Returns false if that takes more than one correction. Doors to other rooms can spread the tape's
// error over more loops, so a correction that fits the whole sheet may not fit a part of it.
fn Inquiry.admit_whole_sheet(edit self) -> Bool {
  rooms = @sheet.all_rooms()
  if fault_in(@sheet, rooms, @sheet.readings()) is some(fault) {
    var fitting = candidates(@sheet, rooms, [], [fault])
      .filter(candidate => fit_of(@sheet, rooms, [candidate]) is not none)
    if fitting.is_empty() { fitting = @long_shots(rooms, [], fault) }
    if fitting.is_empty() { return false }
    @gaps.push(OpenGap { fault, joiner: none, candidates: fitting })
  }

  @rooms = rooms
  true
}

// Admits the rooms all at once if they fit, and otherwise half at a time.
fn Inquiry.admit(edit self, newcomers: [Size]) {
  claim @adds(newcomers, old self)

  var faults = List<Fault>()
  if search.first_fit(@sheet, @rooms + newcomers, @options(), edit faults, edit @budget)
      is some(fit) {
    @rooms += newcomers
    @prefer(fit)
  } else if newcomers is [room] {
    @explain(room, faults)
  } else {
    @admit(newcomers[..newcomers.size / 2])
    @admit(newcomers[newcomers.size / 2..])
  }
}

// The rooms that came later may have filled in a misfit's walls, or taken up some of its error.
fn Inquiry.retry_misfits(edit self) {
  claim @adds([], old self)

  waiting = replace(edit @misfits, []).map(misfit => misfit.room)
  if not waiting.is_empty() { @admit(waiting) }
}

fn Inquiry.prefer(edit self, fit: Fit) {
  for gap, pick in fit.picks {
    @gaps[gap].candidates.sort_by(candidate => candidate != pick)
  }
}

// The room has one of these faults, whichever way the earlier gaps are corrected.
fn Inquiry.explain(edit self, room: Size, faults: [Fault]) {
  claim @adds([room], old self)

  if @barred.has(room) {
    @misfits.push(Misfit { room, fault: faults[0], obstacle: none })
    return
  }

  rooms = @rooms + [room]
  var fitting = List<Candidate>(), first: Fit? = none, obstacle: Fault? = none
  may_have_obstacle = not closes_alone(@sheet, room, [])
  for candidate in candidates(@sheet, rooms, @options(), faults) {
    var objections = List<Fault>()
    if search.first_fit(@sheet, rooms, @options() + [[candidate]], edit objections, edit @budget)
        is some(fit) {
      fitting.push(candidate)
      if first is none { first = fit }
    } else if may_have_obstacle and obstacle is none and closes_alone(@sheet, room, [candidate]) {
      obstacle = objections[0]
    }
  }

  if first is none {
    picks = @first_candidates()
    fitting = @long_shots(rooms, picks, faults[0])
    if fitting is [shot, ..] { first = fit_of(@sheet, rooms, picks + [shot]) }
  }

  fit = first else {
    @misfits.push(Misfit { room, fault: faults[0], obstacle })
    return
  }

  @rooms = rooms
  @gaps.push(OpenGap { fault: faults[0], joiner: room, candidates: fitting })
  @prefer(fit)
}

// Rooms that came later may let more corrections fit, or leave this gap with no need of one.
fn Inquiry.reconsider(edit self, gap: Size) {
  var others = @options(), faults = List<Fault>()
  others.remove(gap)
  if search.first_fit(@sheet, @rooms, others, edit faults, edit @budget) is some(fit) {
    @gaps.remove(gap)
    @prefer(fit)
    return
  }

  for candidate in candidates(@sheet, @rooms, others, faults) {
    if not @gaps[gap].candidates.has(candidate) and @fit_with(gap, candidate) is not none {
      @gaps[gap].candidates.push(candidate)
    }
  }
}

fn Inquiry.fit_with(edit self, gap: Size, candidate: Candidate) -> Fit? {
  var options = @options(), faults = List<Fault>()
  options[gap] = [candidate]
  search.first_fit(@sheet, @rooms, options, edit faults, edit @budget)
}
