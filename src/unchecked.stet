// The possible mistakes that have no correction, because the sheet says too little to offer one.
// They're still listed to be measured.
part of diagnosis

// If the fault only comes of sharing, these possible mistakes are suspects too.
fn blaming(mistakes: [Entry], fault: Fault) -> Fault {
  if not fault.is_from_sharing { return fault }
  Fault { ..fault, suspects: fault.suspects + lengths_in(mistakes) }
}

// Returns what could be behind a gap, but has neither one of its `corrections` nor one of the
// `others`, which the plan uses for the other gaps.
fn Inquiry.unchecked(
  self,
  corrections: [Correction],
  others: [Correction],
  behind_all: [Entry],
) -> List<Entry> {
  listed = (corrections + others).map(correction => correction.entry())
  var entries = possible_mistakes(@sheet, @rooms, others)
  for entry in behind_all { entries.push_unique(entry) }
  entries.filter(entry => not listed.has(entry))
}

// Returns what could be the one mistake that's left after these corrections, whether or not it can
// be corrected. Nothing may force its length, or its room may have no definite shape.
fn possible_mistakes(sheet: Sheet, rooms: [Size], corrections: [Correction]) -> List<Entry> {
  readings = search.corrected(sheet, corrections)
  fault = fault_in(sheet, rooms, readings) else return []
  if fault.problem is :wrong_turns(room) {
    turns = sheet.rooms[room].walls.map(wall => Entry.turn(wall))
    return turns.filter(turn => fault_in(sheet, rooms, readings.without(turn)) is none)
  }

  var suspects = copy fault.suspects
  if fault.is_from_sharing {
    suspects += bystanders(sheet, readings, rooms, fault)

    // A rival may have taken up more than the tape's error.
    forced = layout.forced_lengths(sheet, readings, rooms) catch _ {
      panic("sharing had these turns")
    }

    suspects += ties.distinct_sorted(copy fault.rivals).filter(at => {
      (some(given), some(length)) = (readings.lengths[at], forced[at]) else return false
      (given - length).abs() > sheet.tolerance and not fault.suspects.has(at)
    })
  }

  suspects
    .filter(suspect => could_be_behind(fault, suspect, sheet, rooms, readings))
    .map(suspect => Entry.length(suspect))
}

// Whether there's a plan without this measurement, or with some other length for it.
fn could_be_behind(
  fault: Fault,
  at: Size,
  sheet: Sheet,
  rooms: [Size],
  readings: Readings,
) -> Bool {
  var rest = readings.without(:length(at))
  left = fault_in(sheet, rooms, rest) else return true
  if not (left.is_delicate and left.suspects.any(one => fault.suspects.has(one))) { return false }

  // What the others force has all of their error, which can put a door past its corner, say.
  lengths = layout.forced_lengths(sheet, rest, rooms) catch _ { return false }
  forced = lengths[at] else return false
  for halves in -left.suspects.size..=left.suspects.size {
    rest.lengths[at] = Amount.of(forced + sheet.tolerance_halves(halves)) else continue
    if fault_in(sheet, rooms, rest) is none { return true }
  }

  false
}

fn lengths_in(entries: [Entry]) -> List<Size> {
  entries.filter_map(entry => if entry is :length(at) { at } else { none })
}
