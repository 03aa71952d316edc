// The second way to close a sheet, in which the lengths of each loop share its gap. The
// arithmetic is in truss.stet, which knows nothing of rooms.
part of layout

// The furthest that sharing can move a length. Half of an odd tolerance is rounded up.
fn Frame.half_tolerance(self) -> Int { @sheet.tolerance - @sheet.tolerance_halves(1) }

// Lays the rooms out again, where the first way has led to a fault.
fn Frame.assemble_shared(self) -> Plan {
  claim if succeeds { result.is_plan_of(@sheet, @readings, @rooms) }

  var frame = Frame { ..self, ties: Ties.new(@ties.line_count()), is_shared: true }
  frame.tie_as_written()
  frame.share_gaps() catch fault {
    fail Fault { ..fault, margin: frame.margin(fault, @half_tolerance()) }
  }

  // Each length has moved by up to half the tolerance, and another plan could move it the other
  // way.
  frame.assemble() catch Fault(fault) {
    weighed = frame.weighed(fault, 2 * @half_tolerance())
    fail Fault { ..weighed, is_delicate: weighed.margin is none }
  }
}

// Shifts the lines of a frame that's as written, so that all its loops close.
fn Frame.share_gaps(edit self) {
  spans = @given_spans()
  for (span, given) in spans {
    if given == 0 and span.kind is not :offset {
      fail Fault { problem: :too_short(span.measurement, 0), suspects: [span.measurement] }
    }
  }

  shifts = @shifts(spans) catch truss.Jam(jam) {
    (span, given) = spans[jam.rods[0].0]
    forced = -jam.rods[1..].sum(((at, way)) => way * spans[at].1)
    fail Fault {
      problem: :gap(span.measurement, given, forced),
      suspects: jam.rods.map(((at, _)) => spans[at].0.measurement).sorted(),
      excess: (given - forced).abs(),
    }
  }

  @ties = @ties.shifted(shifts)
}

// Half of an odd tolerance is finer than the sheet's grain. If it takes all of that to close the
// loops, they're closed in halves, and the lines are then rounded.
fn Frame.shifts(self, spans: [(Span, Int)]) -> List<Int> {
  @shifts_in_parts(spans, 1) catch jam {
    if 2 * @half_tolerance() == @sheet.tolerance { fail jam }
    @shifts_in_parts(spans, 2).map(shift => shift.floor_div(2).round_down(@sheet.grain()))
  }
}

fn Frame.shifts_in_parts(self, spans: [(Span, Int)], parts: Int) -> List<Int> {
  play = @sheet.tolerance_halves(parts)
  rods = spans.map(((span, given)) => {
    length = @length(span) else panic("each length that's given has been tied")
    (from, to) = if span.sign > 0 { (span.from, span.to) } else { (span.to, span.from) }
    spare = parts * max(given - @sheet.grain(), 0)
    low = if span.kind is :offset and not @is_flush(span) { -play } else { -min(play, spare) }
    error = parts * (length - given)
    Rod { from, to, error, low, high: play, stiffness: span.kind.stiffness }
  })

  truss.share(@ties.line_count(), rods)
}

// How far the distance between these lines may be from the truth, on a sheet that's right.
fn Frame.tape_error(self, lines: [Size]) -> Int {
  reasons = @ties.reasons(lines)
  @spans.filter(span => reasons.has(span.measurement)).sum(span => {
    (some(drawn), some(given)) = (@length(span), @readings.lengths[span.measurement])
      else panic("a reason is a length that's given and tied")
    (drawn - given).abs() + @half_tolerance()
  })
}
