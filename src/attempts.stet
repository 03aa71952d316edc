// An attempt at a plan ends with the plan, with a Fault, or with a reason to try again. It's either
// Blurred (blurs.stet) or BelowZero (flush.stet), and neither of those leaves the layout.
part of layout

// What an earlier attempt has shown can't be filled in. These `diagonals` are to give no side of
// their triangles, and these `offsets` stay unknown if they come out below 0.
data Withheld { diagonals: List<Size> = [], offsets: List<Size> = [] }

fn Withheld.with_diagonals(self, more: [Size]) -> Withheld {
  Withheld { ..self, diagonals: @diagonals + more }
}

fn Withheld.with_offsets(self, more: [Size]) -> Withheld {
  Withheld { ..self, offsets: @offsets + more }
}

// Every new attempt starts here. It withholds or fills in more than the last, so they come to an
// end.
fn lay_out_withholding(sheet: Sheet, readings: Readings, rooms: [Size], withheld: Withheld) -> Plan
    fails Fault {
  claim if succeeds { result.is_plan_of(sheet, readings, rooms) }

  attempt(sheet, readings, rooms, withheld) catch setback {
    match setback {
      Fault(fault) => fail fault
      Blurred(blurred) =>
        lay_out_withholding(sheet, readings, rooms, withheld.with_diagonals(blurred.diagonals))
      BelowZero(below) => {
        flush = below.filled_in(readings)
        lay_out_withholding(sheet, flush, rooms, withheld) catch fault {
          if not below.could_cause(fault) { fail below.traced_back(fault, sheet, readings, rooms) }
          lay_out_withholding(sheet, readings, rooms, withheld.with_offsets(below.offsets))
        }
      }
    }
  }
}

// Tries both ways to take up the tape's error. In the first, one length takes each loop's gap.
fn attempt(sheet: Sheet, readings: Readings, rooms: [Size], withheld: Withheld) -> Plan {
  claim if succeeds { result.is_plan_of(sheet, readings, rooms) }

  var frame = Frame.new(sheet, readings, rooms, withheld)
  frame.assemble() catch setback {
    match setback {
      Fault(fault) => frame.share_after_fault(fault)
      Blurred(blurred) => frame.share_after_blur(blurred)
      BelowZero(below) => fail below
    }
  }
}

fn Frame.share_after_fault(self, fault: Fault) -> Plan {
  claim if succeeds { result.is_plan_of(@sheet, @readings, @rooms) }

  if @sheet.tolerance == 0 or @margin(fault, @half_tolerance()) is not none {
    fail @weighed(fault, @sheet.tolerance)
  }

  @assemble_shared() catch Fault(second) {
    if @rules_out_both_ways(second) { fail second }

    // A change that gets the first way past its fault might still make a plan.
    bystanders = fault.suspects + @rivals(fault)
    is_from_sharing = second.is_delicate and second.problem != fault.problem
    fail Fault { ..second, bystanders, is_from_sharing }
  }
}

// Sharing may make a plan that keeps the blurred sides. If not, it's the first way's diagonals that
// are withheld.
fn Frame.share_after_blur(self, blurred: Blurred) -> Plan {
  claim if succeeds { result.is_plan_of(@sheet, @readings, @rooms) }

  if @sheet.tolerance == 0 { fail blurred }
  @assemble_shared() catch setback {
    match setback {
      Fault(second) if @rules_out_both_ways(second) => fail second
      Fault(_) | Blurred(_) => fail blurred
      BelowZero(below) => fail below
    }
  }
}

// Whether a fault in the shared frame is too large for the first way to have avoided it.
fn Frame.rules_out_both_ways(self, fault: Fault) -> Bool {
  @margin(fault, @half_tolerance() + @sheet.tolerance) is not none
}
