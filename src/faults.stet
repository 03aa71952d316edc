// The ways in which a set of readings can fail to be a floor plan.

pub type Problem =
  | wrong_turns(room: Size)
  | door_faces_away(door: Size)
  | gap(measurement: Size, given: Int, forced: Int)
  | too_short(measurement: Size, forced: Int)
  | impossible_diagonal(measurement: Size)
  | past_corner(opening: Size, wall: Size, excess: Int)
  | openings_overlap(first_opening: Size, second_opening: Size, wall: Size, shared: Int)
  | crossing(first_wall: Size, second_wall: Size)
  | overlap(first_room: Size, second_room: Size)
  | no_place(door: Size)   // Rooms overlap wherever the door is on its wall.
  | undecided(room: Size)  // A correction leaves this room without a definite shape.

// The `suspects` are the measurements that the problem rests on. A `rival` only took up the tape's
// error in a loop with one of them, but would hand that job to the suspect if it were shorter.
//
// There's no plan for as long as the turns, the suspects and the rivals stay as they are. If the
// fault has a `margin`, there's none until the suspects have changed by that much in all. The
// search for corrections relies on that.
//
// The exception is a change to a bystander, which only alters what takes up the tape's error. If
// the fault `is_delicate`, then every length in a loop is one.
pub data Fault {
  problem: Problem,
  suspects: List<Size> = [],
  rivals: List<Size> = [],
  excess: Int = 0,  // To remove the fault, the suspects have to move at least this far on the plan.
  margin: Int? = none,
  bystanders: List<Size> = [],
  is_delicate: Bool = false,
  is_from_sharing: Bool = false,  // Then a bystander may be the mistake that's behind it.
}
