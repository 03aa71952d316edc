// Doors that are flush with a corner. If such a door's distance is missing, the tape's error can
// make it come out a little below 0, and the layout then starts again as if 0 were written.
part of layout

// If it `is_blurred`, one of them rests on a side that's worked out from a diagonal.
data BelowZero { offsets: List<Size>, is_blurred: Bool }

fn Frame.is_missing_offset(self, span: Span) -> Bool {
  span.kind is :offset and @sheet.measurements[span.measurement].value is none
}

fn Frame.is_below_zero(self, span: Span) -> Bool {
  @is_missing_offset(span) and @length(span) is some(forced) and forced < 0
}

// Whether it has been filled in as 0.
fn Frame.is_flush(self, span: Span) -> Bool {
  @is_missing_offset(span) and @readings.lengths[span.measurement] is not none
}

// One that's below 0 by more than the tolerance has already been found too short.
fn Frame.check_filled_offsets(self) {
  spans = @spans.filter(span => @is_below_zero(span) and not @is_swallowed(span))
  if spans.is_empty() { return }
  fail BelowZero {
    offsets: spans.map(span => span.measurement),
    is_blurred: spans.any(span => @ties.blur([span.from, span.to]) > 0),
  }
}

fn lay_out_flush(
  sheet: Sheet,
  readings: Readings,
  rooms: [Size],
  unused: [Size],
  below: BelowZero,
) -> Plan fails Fault {
  claim if succeeds { result.is_plan_of(sheet, readings, rooms) }

  offsets = below.offsets
  var flush = copy readings
  for at in offsets {
    invariant every other, given in readings.lengths {
      if given is not none { flush.lengths.get(other) == some(given) }
    }

    flush.lengths[at] = flush.lengths[at] else 0
  }

  lay_out_without(sheet, flush, rooms, unused) catch fault {
    // The loops closed without these zeros, so a gap in one isn't the sheet's. And a zero that
    // comes from a diagonal may be much further off than a written one.
    if below.is_blurred or fault.problem is :gap(_, _, _) | :too_short(_, _) {
      return lay_out_without(sheet, readings, rooms, unused + offsets)
    }

    // Whatever made a distance come out below 0 may be the mistake.
    involved = offsets.filter(at => fault.suspects.has(at) or fault.rivals.has(at))
    if involved.is_empty() { fail fault }
    behind = involved.flat_map(at => grounds(sheet, readings, rooms, at))
    fail Fault { ..fault, suspects: ties.distinct_sorted(fault.suspects + behind), margin: none }
  }
}
