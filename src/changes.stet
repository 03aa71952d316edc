// Compares a plan with the sheet that it came from. It doesn't ask which corrections were made, so
// a difference is found whatever caused it.
import ./geometry { Heading }
import ./plans { Plan }
import ./sheets { Measurement, Sheet, Turn }

spec fn is_written(measurement: Measurement, length: Int) -> Bool {
  measurement.value is some(written) and written == length
}

// With y running south, a right turn takes (dx, dy) to (-dy, dx).
pub spec fn is_turn(from: Heading, onto: Heading, turn: Turn) -> Bool {
  match turn {
    :right => onto.dx == -from.dy and onto.dy == from.dx
    :left => onto.dx == from.dy and onto.dy == -from.dx
  }
}

// Returns the measurements that the plan fills in, or gives another length than the sheet does.
pub fn changed_lengths(sheet: Sheet, plan: Plan) -> List<Size> {
  claim every index, measurement in sheet.measurements {
    result.has(index) == (plan.lengths[index] is some(drawn) and not is_written(measurement, drawn))
  }

  var changed = List<Size>()
  for index, measurement in sheet.measurements {
    drawn = plan.lengths[index] else continue
    is_as_written = measurement.value is some(written) and written == drawn
    if not is_as_written { changed.push(index) }
  }

  changed
}

// Returns the walls that end in the opposite turn to the sheet's.
pub fn changed_turns(sheet: Sheet, plan: Plan) -> List<Size> {
  require plan.bearings.size == sheet.walls.size
  require sheet.walls.all(wall => wall.next < sheet.walls.size)
  claim every index, wall in sheet.walls {
    if plan.bearings[index] is some(from) and plan.bearings[wall.next] is some(onto) {
      result.has(index) == not is_turn(from.along, onto.along, wall.turn)
    }
  }

  var changed = List<Size>()
  for index, wall in sheet.walls {
    from = plan.bearings[index] else continue
    onto = plan.bearings[wall.next] else continue
    if from.along.turned(wall.turn.quarters) != onto.along { changed.push(index) }
  }

  changed
}
