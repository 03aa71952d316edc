// The text that the command prints: the plan's dimensions, how they differ from the sheet, and what
// to measure again.
part advice, quantities_section

import unicode
import ./amounts { Unit, show }
import ./changes
import ./diagnosis { Diagnosis, Gap, Misfit }
import ./faults { Problem }
import ./geometry { Point }
import ./intervals { Interval }
import ./plans { PlacedRoom, Plan }
import ./quantities { Figures, Quantities }
import ./search { Correction }
import ./sheets { Entry, Sheet }

pub fn write(sheet: Sheet, diagnosis: Diagnosis) -> Text {
  sections = [
    plan_section(sheet, diagnosis.plan),
    changes_section(sheet, diagnosis),
    advice_section(sheet, diagnosis),
  ]
  sections.join("\n")
}

fn plan_section(sheet: Sheet, plan: Plan) -> Text {
  var text = "PLAN, in {sheet.unit.name}\n"
  pieces = plan.pieces()
  dimensions = dimension_rows(sheet, plan)
  for index, piece in pieces {
    if pieces.size > 1 {
      text.add("\nPiece {index + 1} of {pieces.size}, which nothing fixes to the others\n")
    }

    bounds = geometry.bounds(piece.flat_map(placed => placed.floor.points))
    for placed in piece {
      text.add("\n{heading(sheet, placed, Point { x: bounds.left, y: bounds.top })}\n")
      text.add(indented_table(dimensions[placed.room], [:left, :right]))
    }
  }

  missing = sheet.all_rooms().filter(room => not plan.has_room(room))
  if not missing.is_empty() {
    text.add("\nNot on the plan: {missing.map(room => sheet.rooms[room].name).join(", ")}\n")
  }

  text
}

fn heading(sheet: Sheet, placed: PlacedRoom, origin: Point) -> Text {
  room = sheet.rooms[placed.room]
  start = placed.floor.points[0]
  area = sheet.unit.show_area(placed.floor.area())
  position = "{show(start.x - origin.x)} east, {show(start.y - origin.y)} south"
  "{room.name}: {area}, wall {sheet.walls[room.walls[0]].name} starts at {position}"
}

// Returns each room's rows, one for each of its measurements.
fn dimension_rows(sheet: Sheet, plan: Plan) -> List<List<List<Text>>> {
  var notes = List.filled(sheet.measurements.size, "")
  for index, wall in sheet.walls {
    if plan.bearings[index] is some(bearing) { notes[wall.length] = bearing.along.name }
  }

  var rows = List.filled(sheet.rooms.size, List<List<Text>>())
  for index, measurement in sheet.measurements {
    length = plan.lengths[index].map(drawn => show(drawn)) else measurement.shown()

    // A thickness isn't on the plan if the room behind it isn't.
    if plan.lengths[index] is none and measurement.value is not none { notes[index] = "not drawn" }
    rows[measurement.room].push([measurement.label, length, notes[index]])
  }

  rows
}

fn changes_section(sheet: Sheet, diagnosis: Diagnosis) -> Text {
  var rows = List<List<Text>>()
  for index in changes.changed_turns(sheet, diagnosis.plan) {
    turn = sheet.walls[index].turn
    rows.push([turn_name(sheet, index), "{turn.name} -> {turn.reversed().name}", "corrected"])
  }

  applied = diagnosis.applied()
  for index in changes.changed_lengths(sheet, diagnosis.plan) {
    measurement = sheet.measurements[index]
    drawn = diagnosis.plan.lengths[index] else panic("a changed length is on the plan")
    reason = if measurement.value is none {
      "filled in"
    } else if applied.any(fix => fix is :length(corrected, _, _) and corrected == index) {
      "corrected"
    } else {
      "within the tolerance"
    }

    rows.push([length_name(sheet, index), "{measurement.shown()} -> {show(drawn)}", reason])
  }

  if rows.is_empty() { return "CHANGED FROM THE SHEET: nothing\n" }
  "CHANGED FROM THE SHEET\n\n{indented_table(rows, [])}"
}

fn length_name(sheet: Sheet, index: Size) -> Text {
  measurement = sheet.measurements[index]
  "{sheet.rooms[measurement.room].name}, {measurement.label} (line {measurement.line})"
}

fn turn_name(sheet: Sheet, index: Size) -> Text {
  wall = sheet.walls[index]
  "{sheet.rooms[wall.room].name}, turn after wall {wall.name} (line {wall.line})"
}

fn indented_table(rows: [List<Text>], alignments: [unicode.Align]) -> Text {
  unicode.format_table(rows, alignments).lines().map(line => "  {line.trim_end()}\n").join("")
}
