// Compares a plan with the sheet that it came from. It doesn't ask which corrections were made, so
// a difference is found whatever caused it.
import ./plans { Plan }
import ./sheets { Sheet, Turn }

// Returns the measurements that the plan fills in, or gives another length than the sheet does.
pub fn changed_lengths(sheet: Sheet, plan: Plan) -> List<Size> {
  var changed = List<Size>()
  for index, measurement in sheet.measurements {
    drawn = plan.lengths[index] else continue
    is_as_written = measurement.value is some(written) and written == drawn
    if not is_as_written { changed.push(index) }
  }

  changed
}

// Returns the walls that end in the opposite turn to the sheet's.
pub fn changed_turns(sheet: Sheet, plan: Plan) -> List<Size> {
  var changed = List<Size>()
  for index, wall in sheet.walls {
    from = plan.bearings[index] else continue
    onto = plan.bearings[wall.next] else continue
    if from.along.turned(wall.turn.quarters) != onto.along { changed.push(index) }
  }

  changed
}
