// Finds a sheet's gaps, and every single correction that would explain each of them.
//
// Unless one correction explains the whole sheet, rooms join the plan in turn (inquiry.stet),
// starting with those that close by themselves, so a correction is judged against the rooms that
// there's no reason to doubt. Each gap's candidates (candidates.stet) are then tried with all the
// rooms and ranked (choices.stet), and whatever else could be the mistake is listed beside them
// (unchecked.stet).
//
// If a gap in that result only comes of the correction to another (echoes.stet), `diagnose` starts
// again, with the room that needed the correction joining last, or else barred from having one.
// That can take several rounds, which share one budget.
part candidates, choices, echoes, inquiry, unchecked

import ./amounts { Amount }
import ./budgets { ordinary_rooms, search_budget_for }
import ./faults { Fault }
import ./layout { Loops }
import ./plans { Plan }
import ./search { Budget, Candidate, Correction, Fit }
import ./sheets { Entry, Readings, Sheet }
import ./slips
import ./ties

// Something that's wrong, which any one of `corrections` would explain. The plan uses the first.
// The `unchecked` could be the mistake too, but the sheet says too little to offer a correction.
pub data Gap { fault: Fault, corrections: List<Correction>, unchecked: List<Entry> }

// A room that no single correction lets onto the plan. If one would close the room itself, then
// `obstacle` is what rules it out.
pub data Misfit { room: Size, fault: Fault, obstacle: Fault? }

// `rooms` are all but the misfits. Those whose walls are all known are on the plan. If it
// `is_cut_short`, not every combination of corrections was tried.
pub data Diagnosis {
  rooms: List<Size>,
  plan: Plan,
  gaps: List<Gap>,
  misfits: List<Misfit>,
  is_cut_short: Bool,
}

// There's a plan of these rooms that has all of these corrections.
spec fn fit_together(corrections: [Correction], sheet: Sheet, rooms: [Size]) -> Bool {
  any plan: Plan { search.is_plan_with(plan, corrections, sheet, rooms) }
}

// They're one of those that are offered for each gap.
pub spec fn are_offered(corrections: [Correction], gaps: [Gap]) -> Bool {
  corrections.size == gaps.size
    and every index, gap in gaps { gap.corrections.has(corrections[index]) }
}

// Every correction that's offered fits along with one that's offered for each other gap, and the
// plan has the first for each gap.
spec fn Diagnosis.is_true_to(self, sheet: Sheet) -> Bool {
  (every index, gap in @gaps {
    every correction in gap.corrections {
      any chosen: List<Correction> {
        chosen.get(index) == some(correction)
          and are_offered(chosen, @gaps)
          and fit_together(chosen, sheet, @rooms)
      }
    }
  })
    and any used: Fit {
      used.explains(@gaps.size, sheet, @rooms)
        and identical(used.plan, @plan)
        and every index, gap in @gaps { gap.corrections.get(0) == used.corrections.get(index) }
    }
}

// The corrections that the plan is drawn with.
pub fn Diagnosis.applied(self) -> List<Correction> { @gaps.map(gap => gap.corrections[0]) }

// The written lengths that keep the room off the plan.
pub fn Misfit.suspects(self) -> List<Size> {
  ties.distinct_sorted(@fault.suspects + (@obstacle?.suspects else []))
}

// Everything that's written on the sheet and may be wrong.
pub fn Diagnosis.doubts(self) -> List<Entry> {
  @gaps.flat_map(gap => gap.entries()) + @misfit_entries()
}

// The doubts whose truth may lie beyond the corrections that are offered. If a gap lists anything
// with no correction, each of its corrections may be to something that's right.
pub fn Diagnosis.open_doubts(self) -> List<Entry> {
  @gaps.filter(gap => not gap.unchecked.is_empty()).flat_map(gap => gap.entries())
    + @misfit_entries()
}

fn Gap.entries(self) -> List<Entry> {
  @corrections.map(correction => correction.entry()) + @unchecked
}

fn Diagnosis.misfit_entries(self) -> List<Entry> {
  @misfits.flat_map(misfit => misfit.suspects().map(measurement => Entry.length(measurement)))
}

// True if there's nothing to measure again.
pub fn Diagnosis.is_settled(self) -> Bool {
  @gaps.is_empty() and @misfits.is_empty() and @plan.needed.is_empty()
}

spec fn is_among(room: Int, rooms: [Size], misfits: [Misfit]) -> Bool {
  (any one in rooms { one == room }) or any misfit in misfits { misfit.room == room }
}

pub fn diagnose(sheet: Sheet, budget: Int? = none) -> Diagnosis {
  claim result.is_true_to(sheet)
  claim every room in 0..sheet.rooms.size { is_among(room, result.rooms, result.misfits) }

  var inquiry = Inquiry { sheet, budget: Budget.new(budget else search_budget_for(sheet)) }
  if inquiry.admit_whole_sheet() { return inquiry.conclude() }

  var postponed = List<Size>()
  loop {
    inquiry.admit(sheet.all_rooms().sorted_by(room => {
      (postponed.find(room) else -1, not closes_alone(sheet, room, []))
    }))

    inquiry.retry_misfits()
    for gap in reverse 0..inquiry.gaps.size { inquiry.reconsider(gap) }
    found = inquiry.conclude()
    remedies = inquiry.remedies(found, postponed)
    if remedies.is_empty() { return found }

    // A room that joins last has its corrections judged against all the others.
    var barred = copy inquiry.barred
    for remedy in remedies {
      match remedy {
        :postpone(room) => postponed.push(room)
        :bar(room) => barred.push(room)
      }
    }

    inquiry = Inquiry { sheet, budget: inquiry.budget, barred }
  }
}
