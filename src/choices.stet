// Concludes an inquiry, by trying each gap's candidates with all the rooms, and ranking those that
// fit.
part of diagnosis

// A correction for each gap, which together fit the whole plan.
data Choice { picks: List<Candidate>, corrections: List<Correction>, slack: Int }

fn Choice.others(self, gap: Size) -> List<Correction> {
  @corrections[..gap] + @corrections[gap + 1..]
}

// The lower it is, the better the choice explains this gap.
fn Choice.rank(self, gap: Size) -> (Bool, Int, Int) {
  :length(_, _, slip) = @corrections[gap] else return (false, @slack, 0)
  (slip is :misread, @slack, Int(slip))
}

spec fn Inquiry.are_sound(self, choices: [Choice]) -> Bool {
  every choice in choices {
    choice.corrections.size == @gaps.size and fit_together(choice.corrections, @sheet, @rooms)
  }
}

fn Inquiry.choice(self, fit: Fit) -> Choice {
  claim result.corrections == fit.corrections

  Choice { picks: fit.picks, corrections: fit.corrections, slack: @slack(fit) }
}

// Rooms that came later may have ruled a candidate out, so each is tried again with all of them.
fn Inquiry.verified(edit self, gap: Size) -> List<Choice> {
  claim @are_sound(result)

  var choices = List<Choice>()
  for candidate in copy @gaps[gap].candidates {
    fit = @fit_with(gap, candidate) else continue
    choices.push(@choice(fit))
  }

  choices.sorted_by(choice => choice.rank(gap))
}

// If the choice leaves this gap blank, other picks for another gap may force other lengths on it.
fn Inquiry.other_misreadings(edit self, choice: Choice, gap: Size) -> List<Choice> {
  require choice.picks.size == @gaps.size
  claim @are_sound(result)

  :blank(blank) = choice.picks[gap] else return []
  grounds = search.grounds(@sheet, @rooms, choice.picks, blank) catch _ { return [] }
  var choices = List<Choice>()
  for other_gap, options in @options() {
    if other_gap == gap { continue }
    for option in options {
      if not [option, choice.picks[other_gap]].any(one => one.is_among(grounds)) { continue }
      if not @budget.spend(@sheet) { return choices }
      var picks = copy choice.picks
      picks[other_gap] = option
      choices.push(@choice(fit_of(@sheet, @rooms, picks) else continue))
    }
  }

  choices
}

// The plan's blanks are filled in by now, and more may fit with just those lengths.
fn Inquiry.variations(edit self, used: Choice, gap: Size) -> List<Choice> {
  proved require used.corrections.size == @gaps.size
  claim @are_sound(result)

  others = used.others(gap)
  fault = fault_in(@sheet, @rooms, search.corrected(@sheet, others)) else return []
  fixed = others.map(other => Candidate.exact(other))
  shots = @long_shots(@rooms, fixed, fault)
  likely = candidates(@sheet, @rooms, fixed.map(other => List.filled(1, other)), [fault])
  (likely + shots).filter_map(candidate => {
    var picks = used.corrections.map(correction => Candidate.exact(correction))
    picks[gap] = candidate
    @choice(try fit_of(@sheet, @rooms, picks))
  })
}

// The total error that a fit puts down to the tape.
fn Inquiry.slack(self, fit: Fit) -> Int {
  var total = 0
  for measurement, given in search.corrected(@sheet, fit.corrections).lengths {
    if given is some(length) and fit.plan.lengths[measurement] is some(drawn) {
      total += (length - drawn).abs()
    }
  }

  total
}

fn Inquiry.conclude(edit self) -> Diagnosis {
  claim result.is_true_to(@sheet) and result.rooms == @rooms
  claim result.misfits.map(misfit => misfit.room) == @misfits.map(misfit => misfit.room)

  var choices = List<Choice>(), options = List<List<Candidate>>(), faults = List<Fault>()
  for gap in 0..@gaps.size {
    invariant @are_sound(choices) and options.size == gap

    ranked = @verified(gap)
    options.push(ranked.map(choice => choice.picks[gap]))
    choices += ranked
    for choice in ranked { choices += @other_misreadings(choice, gap) }
  }

  fit = search.first_fit(@sheet, @rooms, options, edit faults, edit @budget) else @admitted_fit()
  used = @choice(fit)
  for gap in 0..@gaps.size {
    invariant @are_sound(choices)

    choices += @variations(used, gap)
  }

  // A mistake that can't be corrected may have been taken for several that can.
  behind_all = possible_mistakes(@sheet, @sheet.all_rooms(), [])
  gaps = List.filled_by(@gaps.size, gap => {
    corrections = offered(gap, used, choices)
    others = used.others(gap)
    fault = @restated(@gaps[gap].fault, @rooms, others)
    Gap { fault, corrections, unchecked: @unchecked(corrections, others, behind_all) }
  })

  misfits = @misfits.map(misfit => {
    rooms = copy @rooms + [misfit.room]
    fault = @restated(misfit.fault, rooms, used.corrections)
    Misfit { ..misfit, fault: blaming(behind_all, fault) }
  })

  prove are_offered(used.corrections, gaps) and fit_together(used.corrections, @sheet, @rooms)
  prove every choice in choices { are_offered(choice.corrections, gaps) }
  Diagnosis { rooms: @rooms, plan: fit.plan, gaps, misfits, is_cut_short: @budget.has_run_out }
}

// A fault was found with whichever corrections came first at the time. This returns the one that's
// left with the plan's.
fn Inquiry.restated(self, fault: Fault, rooms: [Size], corrections: [Correction]) -> Fault {
  _ = search.attempt(@sheet, rooms, corrections.map(one => Candidate.exact(one))) catch left {
    return @behind_echo(left, fault, rooms, corrections) else left
  }

  fault
}

// At the very edge of the tolerance, a search that starts elsewhere can miss the known fit.
fn Inquiry.admitted_fit(self) -> Fit {
  fit_of(@sheet, @rooms, @first_candidates()) else panic("the first options fit the admitted rooms")
}

// What a blank is filled in with depends on the other gaps' picks. So a gap offers its part of
// every choice, whichever gap that was found for.
fn offered(gap: Size, used: Choice, choices: [Choice]) -> List<Correction> {
  claim result.get(0) == used.corrections.get(gap) and result.size > 0
  claim every choice in choices { choice.corrections.get(gap) is some(one) and result.has(one) }
  claim every correction in result {
    used.corrections.get(gap) == some(correction)
      or any choice in choices { choice.corrections.get(gap) == some(correction) }
  }

  var corrections: List<Correction> = [used.corrections[gap]]
  for choice in choices.sorted_by(choice => choice.rank(gap)) {
    corrections.push_unique(choice.corrections[gap])
  }

  corrections
}
