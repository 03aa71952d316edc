// Openings that are flush with a corner. If such an opening's distance is missing, the tape's error
// can make it come out a little below 0, and the layout then starts again as if 0 were written.
part of layout

// If it `is_blurred`, one of them rests on a side that's worked out from a diagonal.
data BelowZero { offsets: List<Size>, is_blurred: Bool }

fn Frame.is_missing_offset(self, span: Span) -> Bool {
  span.kind is :offset and @sheet.measurements[span.measurement].value is none
}

fn Frame.is_below_zero(self, span: Span) -> Bool {
  @is_missing_offset(span) and @length(span) is some(forced) and forced < 0
}

// Whether it has been filled in as 0.
fn Frame.is_flush(self, span: Span) -> Bool {
  @is_missing_offset(span) and @readings.lengths[span.measurement] is not none
}

// Whether it's left unknown, because an earlier attempt found that it can't be filled in as 0.
fn Frame.stays_below_zero(self, span: Span) -> Bool {
  @withheld.offsets.has(span.measurement) and @is_below_zero(span)
}

// One that's below 0 by more than the tolerance has already been found too short.
fn Frame.check_filled_offsets(self) {
  spans = @spans.filter(span => @is_below_zero(span) and not @stays_below_zero(span))
  if spans.is_empty() { return }
  fail BelowZero {
    offsets: spans.map(span => span.measurement),
    is_blurred: spans.any(span => @ties.blur([span.from, span.to]) > 0),
  }
}

// Returns the readings with 0 for each of these distances.
fn BelowZero.filled_in(self, readings: Readings) -> Readings {
  claim every at, given in readings.lengths {
    if given is not none { result.lengths.get(at) == some(given) }
  }

  var flush = copy readings
  for at in @offsets { flush.lengths[at] = flush.lengths[at] else 0 }

  flush
}

// Whether the zeros may be all that's behind this fault. The loops closed without them, so a gap in
// one isn't the sheet's. And a zero that comes from a diagonal may be much further off than a
// written one.
fn BelowZero.could_cause(self, fault: Fault) -> Bool {
  @is_blurred or fault.problem is :gap(_, _, _) | :too_short(_, _)
}

// If the fault rests on a zero, whatever made that distance come out below 0 may be the mistake.
fn BelowZero.traced_back(
  self,
  fault: Fault,
  sheet: Sheet,
  readings: Readings,
  rooms: [Size],
) -> Fault {
  involved = @offsets.filter(at => fault.suspects.has(at) or fault.rivals.has(at))
  if involved.is_empty() { return fault }
  behind = involved.flat_map(at => grounds(sheet, readings, rooms, at))
  Fault { ..fault, suspects: ties.distinct_sorted(fault.suspects + behind), margin: none }
}
