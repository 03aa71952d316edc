// An echo is a fault that only comes of another gap. If a gap's true mistake can't be corrected,
// the plan changes a right length instead, and a room that joins later doesn't fit with that.
part of diagnosis

// What to do differently when the inquiry starts again.
type Remedy = postpone(room: Size) | bar(room: Size)

// A fault that would be reported, and what it would be reported for.
data Finding { fault: Fault, subject: Subject }

type Subject = gap(index: Size) | misfit(room: Size)

// Returns nothing if the diagnosis has no echo. No room is postponed or barred in two rounds.
fn Inquiry.remedies(self, found: Diagnosis, postponed: [Size]) -> List<Remedy> {
  var findings = List<Finding>()
  for index, gap in found.gaps {
    findings.push(Finding { fault: gap.fault, subject: :gap(index) })
  }

  for misfit in found.misfits {
    findings.push(Finding { fault: misfit.fault, subject: :misfit(misfit.room) })
  }

  // Two gaps may each look like the other's echo, but one remedy does for both.
  var remedies = List<Remedy>(), dealt_with = List<Subject>()
  for finding in findings {
    if dealt_with.has(finding.subject) { continue }
    for gap in 0..found.gaps.size {
      if finding.subject == :gap(gap) or dealt_with.has(:gap(gap)) { continue }
      remedies.push(@remedy(found, gap, finding, postponed) else continue)
      dealt_with += [:gap(gap), finding.subject]
      break
    }
  }

  if not remedies.is_empty() { return remedies }

  // A right length that was changed may also be what keeps a misfit from its own correction.
  for misfit in found.misfits {
    finding = Finding { fault: misfit.obstacle else continue, subject: :misfit(misfit.room) }
    for gap in 0..@gaps.size {
      joiner = @gaps[gap].joiner else continue
      if postponed.has(joiner) or not @opens(found, gap, finding) { continue }
      remedies.push(:postpone(joiner))
    }
  }

  remedies
}

// Returns none unless the finding is an echo of this gap.
fn Inquiry.remedy(
  self,
  found: Diagnosis,
  gap: Size,
  finding: Finding,
  postponed: [Size],
) -> Remedy? {
  if @room_behind_both(found, gap, finding) is some(room) and not postponed.has(room) {
    return :postpone(room)
  }

  if not @opens(found, gap, finding) { return none }
  joiner = try @gaps[gap].joiner
  if postponed.has(joiner) { :bar(joiner) } else { :postpone(joiner) }
}

fn Inquiry.rooms_with(self, finding: Finding) -> List<Size> {
  if finding.subject is :misfit(room) { @rooms + [room] } else { @rooms }
}

// Whether the finding is only there because of the plan's correction for this gap.
fn Inquiry.opens(self, found: Diagnosis, gap: Size, finding: Finding) -> Bool {
  correction = found.gaps[gap].corrections[0]
  if finding.fault.problem is :undecided(room) { return correction.room(@sheet) == room }
  rooms = @rooms_with(finding)
  match correction {
    :length(at, _, _) =>
      finding.fault.suspects.has(at) and @as_written(finding.fault, rooms, found.applied()) is none
    :turn(_) => {
      rest = @uncorrected(found, gap, finding) else return false
      @sheet.rooms[correction.room(@sheet)].walls.any(wall => {
        fault_in(@sheet, rooms, rest.without(:turn(wall))) is none
      })
    }
  }
}

// What's wrong with just the lengths that a fault rests on, as they're written. No room can be laid
// out with a wrong turn, so those are corrected.
fn Inquiry.as_written(self, fault: Fault, rooms: [Size], corrections: [Correction]) -> Fault? {
  var readings = search.corrected(@sheet, corrections)
  readings.lengths.fill(none)
  for at in fault.suspects { readings.lengths[at] = @sheet.measurements[at].value }
  fault_in(@sheet, rooms, readings)
}

// Two slips can cancel out in a loop, which a correction to either then opens. If `left` is such an
// echo, and the sheet does need a correction besides, this returns a fault that it has as written.
fn Inquiry.behind_echo(
  self,
  left: Fault,
  first: Fault,
  rooms: [Size],
  corrections: [Correction],
) -> Fault? {
  causes = corrections.filter(one => one is :length(at, _, _) and left.suspects.has(at))
  if causes.is_empty() or @as_written(left, rooms, corrections) is not none { return none }
  rest = @setting_aside(corrections.filter(one => not causes.has(one)))
  fault = try fault_in(@sheet, rooms, rest)
  if fault.suspects.any(at => fault_in(@sheet, rooms, rest.without(:length(at))) is none) {
    return none
  }

  // That fault may be the other gap's too, so it comes last.
  elsewhere = rooms.filter(room => not causes.any(one => one.room(@sheet) == room))
  @as_written(first, rooms, corrections) else fault_in(@sheet, elsewhere, rest) else fault
}

// Returns the room of a length that the others force to a value which mends both the gap and the
// finding. That would be one correction, but for a room that can't be drawn.
fn Inquiry.room_behind_both(self, found: Diagnosis, gap: Size, finding: Finding) -> Size? {
  suspects = found.gaps[gap].fault.suspects
  if not suspects.any(at => finding.fault.suspects.has(at)) { return none }
  (rest, rooms) = (try @uncorrected(found, gap, finding), @rooms_with(finding))
  for at in suspects {
    plan = layout.lay_out(@sheet, rest.without(:length(at)), rooms) catch _ { continue }
    room = @sheet.measurements[at].room
    if plan.lengths[at] is not none and not plan.has_room(room) { return room }
  }

  none
}

// The readings with no correction for this gap or for the finding. Returns none if setting the
// other gaps aside is enough to remove the finding.
fn Inquiry.uncorrected(self, found: Diagnosis, gap: Size, finding: Finding) -> Readings? {
  others = List<Size>
    .filled_by(found.gaps.size, at => at)
    .filter(at => at != gap and finding.subject != :gap(at))
  rest = @setting_aside(others.map(at => found.gaps[at].corrections[0]))
  correction = found.gaps[gap].corrections[0]
  var mended = rest.without(correction.entry())
  if correction is :length(at, value, _) { mended.lengths[at] = value }
  if fault_in(@sheet, @rooms_with(finding), mended) is none { none } else { rest }
}

// These corrections may be for echoes too, so their lengths are just left out.
fn Inquiry.setting_aside(self, corrections: [Correction]) -> Readings {
  var readings = @sheet.readings()
  for correction in corrections { readings = readings.without(correction.entry()) }
  readings
}
