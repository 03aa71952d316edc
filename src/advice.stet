// The list of things to measure again.
part of report

fn advice_section(sheet: Sheet, diagnosis: Diagnosis) -> Text {
  if diagnosis.is_settled() { return "MEASURE AGAIN: nothing\n" }
  var items = diagnosis.gaps.map(gap => gap_advice(sheet, gap))
    + diagnosis.misfits.map(misfit => misfit_advice(sheet, misfit))
  if not diagnosis.plan.needed.is_empty() {
    items.push("Nothing forces these missing lengths:\n{length_list(sheet, diagnosis.plan.needed)}")
  }

  var text = "MEASURE AGAIN\n"
  for index, item in items { text.add("\n{index + 1}. {item.lines().join("\n   ")}\n") }
  if diagnosis.is_cut_short {
    text.add(
      "\nThese gaps have too many combinations to try them all, so other corrections may fit.\n"
    )
    text.add("If the gaps are small, the tolerance may be too tight for your tape.\n")
  }

  text
}

fn gap_advice(sheet: Sheet, gap: Gap) -> Text {
  var rows = List<List<Text>>()
  for entry, corrections in gap.corrections.group_by(correction => correction.entry()) {
    rows.push([entry_name(sheet, entry), alternatives(sheet, corrections)])
  }

  lead = if gap.corrections.size == 1 {
    "One correction fits:"
  } else {
    "Any one of these corrections fits, and the plan uses the first:"
  }

  var text = "{describe(sheet, gap.fault.problem)}\n{lead}\n{indented_table(rows, [])}"
  if not gap.unchecked.is_empty() {
    text.add("The mistake could also be here, where too little is known to offer a correction:\n")
    text.add(entry_list(sheet, gap.unchecked))
  }

  text
}

fn entry_name(sheet: Sheet, entry: Entry) -> Text {
  match entry {
    :length(measurement) => length_name(sheet, measurement)
    :turn(wall) => turn_name(sheet, wall)
  }
}

fn as_written(sheet: Sheet, entry: Entry) -> Text {
  match entry {
    :length(measurement) => sheet.measurements[measurement].shown()
    :turn(wall) => sheet.walls[wall].turn.name
  }
}

// Words the corrections to one thing, as in "421 -> 412 (digits swapped); 411, 413 (misread)".
fn alternatives(sheet: Sheet, corrections: [Correction]) -> Text {
  var values = Map<Text, List<Text>>()
  for correction in corrections {
    (cause, value) = match correction {
      :length(_, length, slip) => (Text(slip.description), show(length))
      :turn(wall) => (Text("turn reversed"), Text(sheet.walls[wall].turn.reversed().name))
    }

    values.get_or_insert(cause, []).push(value)
  }

  written = as_written(sheet, corrections[0].entry())
  "{written} -> {values.map((cause, shown) => "{shown.join(", ")} ({cause})").join("; ")}"
}

fn misfit_advice(sheet: Sheet, misfit: Misfit) -> Text {
  room = sheet.rooms[misfit.room]
  var text = "{describe(sheet, misfit.fault.problem)}\n"
  text.add("No single correction fits, so {room.name} is left off the plan.\n")
  if misfit.obstacle is some(obstacle) {
    text.add("One would close the room, but for this: {describe(sheet, obstacle.problem)}\n")
  }

  // What's missing from the room may be all that keeps a correction from being found.
  suspects = misfit.suspects()
  to_check = List<Size>.filled_by(sheet.measurements.size, index => index).filter(index => {
    measurement = sheet.measurements[index]
    suspects.has(index) or (measurement.room == misfit.room and measurement.value is none)
  })

  if misfit.fault.problem is :wrong_turns(_) {
    text.add("Check each turn in the room (line {room.line}), and that no wall was left out.\n")
  }

  if misfit.fault.problem is :door_faces_away(_) {
    text.add("Check which wall each door is on, and that no room has left and right swapped.\n")
  }

  if not to_check.is_empty() { text.add("Measure:\n{length_list(sheet, to_check)}") }
  text
}

fn length_list(sheet: Sheet, measurements: [Size]) -> Text {
  entry_list(sheet, measurements.map(measurement => Entry.length(measurement)))
}

fn entry_list(sheet: Sheet, entries: [Entry]) -> Text {
  rows: List<List<Text>> =
    entries.map(entry => [entry_name(sheet, entry), as_written(sheet, entry)])
  indented_table(rows, [])
}

fn describe(sheet: Sheet, problem: Problem) -> Text {
  match problem {
    :wrong_turns(room) => {
      walls = sheet.rooms[room].walls
      rights = walls.count(wall => sheet.walls[wall].turn is :right)
      "{sheet.rooms[room].name} turns right {rights.with_noun("time")} and left "
        + "{(walls.size - rights).with_noun("time")}, but a room turns one way 4 more times."
    }
    :door_faces_away(door) => "The two sides of {door_name(sheet, door)} don't face each other."
    :gap(measurement, given, forced) => {
      is_as_written = sheet.measurements[measurement].value is some(written) and written == given
      when = if is_as_written { "" } else { " once corrected" }
      "{length_name(sheet, measurement)} is {show(given)}{when}, "
        + "but the rest make it {show(forced)}: a gap of {show((given - forced).abs())}."
    }
    :too_short(measurement, forced) =>
      "{length_name(sheet, measurement)} would have to be {show(forced)}."
    :impossible_diagonal(measurement) =>
      "{length_name(sheet, measurement)} fits no room that has these walls."
    :past_corner(opening, wall, excess) =>
      "In {wall_room(sheet, wall)}, {sheet.openings[opening].label()} runs {show(excess)} past "
        + "the end of wall {sheet.walls[wall].name}."
    :openings_overlap(first, second, wall, shared) =>
      "In {wall_room(sheet, wall)}, {sheet.openings[first].label()} overlaps "
        + "{sheet.openings[second].label()} by {show(shared)}."
    :crossing(first, second) =>
      "In {wall_room(sheet, first)}, wall {sheet.walls[first].name} runs into "
        + "wall {sheet.walls[second].name}."
    :overlap(first, second) => "{sheet.rooms[first].name} overlaps {sheet.rooms[second].name}."
    :no_place(door) => "Wherever {door_name(sheet, door)} is on its wall, two rooms overlap."
    :undecided(room) => "The measurements don't settle the shape of {sheet.rooms[room].name}."
  }
}

fn wall_room(sheet: Sheet, wall: Size) -> Text { sheet.rooms[sheet.walls[wall].room].name }

fn door_name(sheet: Sheet, door: Size) -> Text {
  "door {sheet.openings[door].name} (line {sheet.front_of(door).line})"
}
