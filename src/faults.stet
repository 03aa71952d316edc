// The ways in which a set of readings can fail to be a floor plan.

pub type Problem =
  | wrong_turns(room: Size)
  | door_faces_away(door: Size)
  | gap(measurement: Size, given: Int, forced: Int)
  | too_short(measurement: Size, forced: Int)
  | impossible_diagonal(measurement: Size)
  | door_past_corner(door: Size, wall: Size, excess: Int)
  | crossing(first_wall: Size, second_wall: Size)
  | overlap(first_room: Size, second_room: Size)
  | undecided(room: Size)  // A correction leaves this room without a definite shape.

// The problem remains for as long as the turns and the `suspects`, which are measurements, stay as
// they are. The search for corrections relies on that.
pub data Fault { problem: Problem, suspects: List<Size> = [] }
