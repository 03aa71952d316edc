// Works out which way each wall runs, from the turns and the doors alone.
import ./faults { Fault }
import ./geometry { Heading }
import ./sheets { Sheet, Turn }

// `along` is the way that the wall was measured, and `inward` points into its room.
pub data Bearing { along: Heading, inward: Heading }

// A room is walked clockwise if its turns add up to 4, and the other way if they add up to -4.
pub fn total_turn(sheet: Sheet, turns: [Turn], room: Size) -> Int {
  sheet.rooms[room].walls.sum(wall => turns[wall].quarters)
}

// Returns a bearing for each wall of these rooms, and none for the others. Of rooms that doors
// join, the earliest on the sheet has its first wall running east.
pub fn find(sheet: Sheet, turns: [Turn], rooms: [Size]) -> List<Bearing?> {
  var inward_turns = List<Int?>.filled(sheet.rooms.size, none)
  for room in rooms {
    quarters = total_turn(sheet, turns, room)
    if quarters.abs() != 4 { fail Fault { problem: :wrong_turns(room) } }
    inward_turns[room] = quarters.sign()
  }

  var passages = List.filled(sheet.walls.size, List<Passage>())
  for door in 0..sheet.openings.size {
    (front, back) = (sheet.front_of(door), sheet.back_of(door) else continue)
    passages[front.wall].push(Passage { door, far_wall: back.wall })
    passages[back.wall].push(Passage { door, far_wall: front.wall })
  }

  var bearings = List<Bearing?>.filled(sheet.walls.size, none)
  for room, inward_turn in inward_turns {
    turn = inward_turn else continue
    first = sheet.rooms[room].walls[0]
    if bearings[first] is not none { continue }
    var waiting = orient_room(sheet, turns, first, Heading.east.turned(turn), turn, edit bearings)
    while waiting.pop() is some((wall, bearing)) {
      outward = bearing.inward.turned(2)
      for passage in passages[wall] {
        far_turn = inward_turns[sheet.walls[passage.far_wall].room] else continue
        if bearings[passage.far_wall] is some(far) {
          if far.inward != outward { fail Fault { problem: :door_faces_away(passage.door) } }
        } else {
          waiting += orient_room(sheet, turns, passage.far_wall, outward, far_turn, edit bearings)
        }
      }
    }
  }

  bearings
}

type Passage { door: Size, far_wall: Size }

// Walks around a room from the wall `start`, and returns the bearings that it has set.
fn orient_room(
  sheet: Sheet,
  turns: [Turn],
  start: Size,
  start_inward: Heading,
  inward_turn: Int,
  edit bearings: List<Bearing?>,
) -> List<(Size, Bearing)> {
  var wall = start, inward = start_inward, oriented = List<(Size, Bearing)>()
  while bearings[wall] is none {
    bearing = Bearing { along: inward.turned(-inward_turn), inward }
    bearings[wall] = bearing
    oriented.push((wall, bearing))
    inward = inward.turned(turns[wall].quarters)
    wall = sheet.walls[wall].next
  }

  oriented
}
