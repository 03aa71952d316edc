// The single changes that are worth trying against a fault.
part of diagnosis

// Returns each single change that could remove one of the faults. `others` are the options for the
// other gaps.
fn candidates(
  sheet: Sheet,
  rooms: [Size],
  others: [List<Candidate>],
  faults: [Fault],
) -> List<Candidate> {
  if faults[0].problem is :wrong_turns(room) {
    return sheet.rooms[room].walls.map(wall => Candidate.exact(:turn(wall)))
  }

  measurements = faults.flat_map(fault => fault.suspects + fault.rivals)
  changes_to(ties.distinct_sorted(measurements), sheet, rooms, others)
}

fn changes_to(
  measurements: [Size],
  sheet: Sheet,
  rooms: [Size],
  others: [List<Candidate>],
) -> List<Candidate> {
  doubted = others.flat_map(options => options.filter_map(option => option.measurement()))
  loops = Loops.new(sheet, sheet.readings(), rooms, Set.of(doubted))
  var found = List<Candidate>()
  for index in measurements {
    measurement = sheet.measurements[index]
    value = measurement.value else continue
    by_loop = loops.length_of(index)
    for original, slip in slips.originals(measurement.written, value) {
      if by_loop is some(near) and not near.allows(original) { continue }
      found.push(:exact(:length(index, original, slip)))
    }

    found.push(:blank(index))
  }

  found
}

// The measurements that could remove a fault just by changing how the gaps are shared.
fn bystanders(sheet: Sheet, readings: Readings, rooms: [Size], fault: Fault) -> List<Size> {
  var found = copy fault.bystanders
  if fault.is_delicate { found += Loops.new(sheet, readings, rooms, Set()).members() }
  ties.distinct_sorted(found).filter(at => not fault.suspects.has(at) and not fault.rivals.has(at))
}

// Returns the changes to a bystander that fit along with the `others`, whose fault this is. There
// are thousands to try, so they aren't combined with any other corrections.
fn Inquiry.long_shots(
  edit self,
  rooms: [Size],
  others: [Candidate],
  fault: Fault,
) -> List<Candidate> {
  readings = search.corrected(@sheet, search.exact_in(others))
  measurements = bystanders(@sheet, readings, rooms, fault)
  if measurements.is_empty() { return [] }
  shots = changes_to(measurements, @sheet, rooms, others.map(other => List.filled(1, other)))
  if @sheet.rooms.size > ordinary_rooms and not @budget.spend(@sheet, shots.size) { return [] }
  shots.filter(shot => fit_of(@sheet, rooms, others + [shot]) is not none)
}
