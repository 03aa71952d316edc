// Rooms that have been put together.
import ./bearings { Bearing }
import ./geometry { Floor }

// Rooms are in the same piece if the measurements fix where one is from the other, both east to
// west and north to south. Coordinates in different pieces have nothing to do with each other.
pub data Piece { x_group: Size, y_group: Size }

pub data PlacedRoom { room: Size, piece: Piece, floor: Floor }

// `rooms` has just the rooms whose walls are all known. `lengths` has each measurement's length on
// the plan, if it's forced. Taking the measurements in `needed` would force all the others.
pub type Plan {
  pub readonly rooms: List<PlacedRoom>,
  pub readonly bearings: List<Bearing?>,
  pub readonly lengths: List<Int?>,
  pub readonly needed: List<Size>,
}
  claim are_apart(@rooms)

// No spot lies on the floors of two rooms.
spec fn are_apart(rooms: [PlacedRoom]) -> Bool {
  every j in 0..rooms.size {
    every i in 0..j {
      if rooms[i].piece == rooms[j].piece { rooms[i].floor.is_apart_from(rooms[j].floor) }
    }
  }
}

pub data Overlap { first_room: Size, second_room: Size }

pub fn Plan.new(
  take rooms: List<PlacedRoom>,
  take bearings: List<Bearing?>,
  take lengths: List<Int?>,
  take needed: List<Size>,
) -> Plan {
  claim succeeds == are_apart(old rooms)
  claim if succeeds { result.rooms == old rooms }

  for j, second in rooms {
    for first in rooms[..j] {
      if first.piece == second.piece and first.floor.overlaps(second.floor) {
        fail Overlap { first_room: first.room, second_room: second.room }
      }
    }
  }

  Plan { rooms, bearings, lengths, needed }
}

pub fn Plan.has_room(self, room: Size) -> Bool { @rooms.any(placed => placed.room == room) }

// Returns the rooms of each piece, in the order of the sheet.
pub fn Plan.pieces(self) -> List<List<PlacedRoom>> {
  @rooms.group_by(placed => placed.piece).values()
}
