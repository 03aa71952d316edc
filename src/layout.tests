import ./amounts
import ./helpers { room, units }
import ./reader

fn plan_of(text: Str) -> Plan {
  sheet = reader.parse(text)
  lay_out(sheet, sheet.readings(), sheet.all_rooms())
}

// The sheet's problem, and its suspects.
fn blame(text: Str) -> (Problem, List<Size>) {
  _ = plan_of(text) catch Fault(fault) { return (fault.problem, fault.suspects) }
  panic("the sheet closes")
}

fn lengths_of(text: Str) -> Text {
  plan_of(text).lengths.map(length => length.map(known => amounts.show(known)) else "?").join(" ")
}

test "a gap within the tolerance goes to the longest wall, and a larger one is a fault" {
  expect lengths_of(room("R", "402r 300r 400r 300r")) == "400 300 400 300"
  expect blame(room("R", "402.1r 300r 400r 300r")) == (:gap(0, units(402.1), units(400.0)), [0, 2])
}

test "a larger gap is shared by the lengths of its loop, and by no others" {
  door = "door d on A at 20 width 80"
  expect lengths_of(room("R", "466r 540r 309r 140l 154r 400r", [door]))
    == "465 540 310 140 155 400 20 80"
  expect blame(room("R", "466.1r 540r 309r 140l 154r 400r"))
    == (:gap(0, units(466.1), units(463.0)), [0, 2, 4])
}

test "half of an odd tolerance is rounded up only if the loop needs that" {
  metric = "units m\ntolerance 0.005\n"
  expect lengths_of(metric + room("R", "4.006r 5r 3r 1l 1r 4r")) == "4.004 5 3.002 1 1.002 4"
  expect lengths_of(metric + room("R", "4.007r 5r 3r 1l 1r 4r")) == "4.005 5 3.002 1 1.003 4"
  expect plan_of(metric + room("R", "4.008r 5r 3r 1l 1r 4r")) fails Fault { .. }
}

test "sixteenths add up exactly" {
  text = "units inches\ntolerance 0\n" + room("R", "10'1/8r 9'r 5'1/16r 4'l 5'1/16r ?r")
  expect lengths_of(text) == "120.125 108 60.0625 48 60.0625 60"
}

test "a tolerance of a sixteenth is shared to the last, and no further" {
  top = "units inches\ntolerance 1/16\n"
  expect lengths_of(top + room("R", "120.093r 9'r 5'r 4'l 5'r 5'r"))
    == "120.062 108 60.031 48 60.031 60"
  expect plan_of(top + room("R", "120.094r 9'r 5'r 4'l 5'r 5'r")) fails Fault { .. }

  // Each of the four walls that run east or west is off by just 1/32.
  expect plan_of(top + room("R", "10'1/8r 9'r 40r 2'l 40r 2'l 40r 5'r")).has_room(0)
}

test "sharing shortens no wall to nothing, and doesn't excuse a thickness of 0" {
  expect lengths_of(room("R", "462r 540r 463.9r 140l 0.5r 400r"))
    == "462.901 540 462.9 140 0.001 400"
  expect plan_of(room("R", "462r 540r 464r 140l 0.5r 400r")) fails Fault { .. }
  hall = room("Hall", "400r 300r 400r 300r", ["door d on B at 20 width 80 thickness 0"])
  bath = room("Bath", "200r 300r 200r 300r", ["door d on D at 200 width 80 thickness 1"])
  expect plan_of(hall + bath) fails Fault { problem: :too_short(6, 0), .. }
}

test "a gap is shared if giving it to the longest wall would put a door past its corner" {
  expect lengths_of(room("R", "402r 300r 400r 300r", ["door d on A at 323 width 80"]))
    == "401 300 401 300 323 80"
}

test "one missing wall on each axis is forced, and two aren't" {
  expect lengths_of(room("R", "?r 200r 100l ?r 300r 500r")) == "400 200 100 300 300 500"
  open = plan_of(room("R", "?r 300r ?r 300r"))
  expect open.rooms.is_empty() and open.needed == [0]
}

test "a wall can't be forced to run backward, or through another" {
  expect blame(room("R", "400r 200r 450l 300r ?r 500r")) == (:too_short(4, units(-50.0)), [0, 2])

  expect plan_of(room("R", "900r 600r 300r 700l 300l 700r 300r 600r")) fails Fault {
    problem: :crossing(0, 3),
    ..,
  }
}

test "a missing wall that's too short for the tape to show is no fault, and has to be measured" {
  // Wall C is 1, and walls A and E are really 400 and 399.
  expect plan_of(room("R", "399r 200r ?l 100r 399.5r 300r")).needed == [2]

  // Wall C is 0.5, and each of the other three that run its way is 1 off.
  expect plan_of(room("R", "399r 200r ?l 50r 200.5l 50r 201r 300r")).needed == [2]
}

test "a door has to be on its wall" {
  expect plan_of(room("R", "400r 300r 400r 300r", ["door d on B at 222 width 80"])).has_room(0)
  expect blame(room("R", "400r 300r 400r 300r", ["door d on B at 223 width 80"])).0
    == :past_corner(0, 1, units(3.0))
}

fn hall_with_doors(first: Str, second: Str) -> Text {
  room("Hall", "400r 300r 400r 300r", ["door front on A at {first}", "door yard on A at {second}"])
}

test "two doors in one wall may overlap by the tolerance, and no more" {
  expect lengths_of(hall_with_doors("30 width 90", "118 width 80"))
    == "400 300 400 300 30 90 118 80"
  expect blame(hall_with_doors("30 width 90", "117.9 width 80"))
    == (:openings_overlap(0, 1, 0, units(2.1)), [4, 5, 6, 7])

  expect blame(hall_with_doors("50 width 60", "30 width 90")).0
    == :openings_overlap(0, 1, 0, units(60.0))
}

test "a door whose place or width isn't known isn't compared" {
  expect plan_of(hall_with_doors("30 width 350", each("? width 80", "100 width ?"))).has_room(0)
}

// The bath is east of the hall, behind a wall 10 thick.
fn hall_and_bath(bath_walls: Str, bath_doors: [Str]) -> Text {
  doors = ["door d on B at 20 width 80 thickness 10", "door e on B at 200 width 70 thickness ?"]
  room("Hall", "400r 300r 400r 300r", doors) + room("Bath", bath_walls, bath_doors)
}

test "doors place a room, and force what's missing around their loop" {
  text = hall_and_bath("200r 350r 200r 350r", [
    "door d on D at 210 width ?",
    "door e on D at ? width 70",
  ])
  expect lengths_of(text) == "400 300 400 300 20 80 10 200 70 10 200 350 200 350 210 80 40 70"
  [hall, bath] = plan_of(text).rooms else panic("both rooms are placed")
  expect hall.piece == bath.piece
  expect bath.floor.points[0].x - hall.floor.points[0].x == units(410.0)
  expect bath.floor.points[0].y - hall.floor.points[0].y == -units(40.0)
}

// Door e makes the distance to door d in the bath 180 less than its own.
fn flush_bath(offset: Str, extras: [Str] = []) -> Text {
  hall_and_bath(
    "200l 350l 200l 350l",
    ["door d on D at ? width 80", "door e on D at {offset} width 70"] + extras,
  )
}

test "a missing distance is 0 if it comes out below that by the tolerance at most" {
  expect plan_of(flush_bath(each("180", "179", "178"))).lengths[14] == 0
  expect blame(flush_bath("177.9")).0 == :too_short(14, units(-2.1))
}

test "a door that's filled in as flush has to be clear of the next" {
  expect plan_of(flush_bath("179", ["window w on D at 78 width 50"])).lengths[14] == 0
  expect blame(flush_bath("179", ["window w on D at 77 width 50"]))
    == (:openings_overlap(0, 2, 7, units(3.0)), [4, 5, 7, 14, 16, 18, 19])
}

test "a missing distance has to be measured if a 0 would open a gap in a loop" {
  // Door y makes it -2, and door z would make it -4.
  hall = room("Hall", "400r 400r 400r 400r", [
    "door x on B at 20 width 80 thickness 10",
    "door y on B at 120 width 80 thickness 10",
    "door z on B at 220 width 80 thickness 10",
  ])
  bath = room("Bath", "400l 400l 400l 400l", [
    "door x on D at ? width 80",
    "door y on D at 98 width 80",
    "door z on D at 196 width 80",
  ])
  plan = plan_of(hall + bath)
  expect plan.rooms.size == 2 and plan.needed == [17] and plan.lengths[17] is none
}

test "two doors that don't line up blame the measurements between them" {
  doors = ["door d on D at 210 width 80", "door e on D at 50 width 70"]
  expect blame(hall_and_bath("200r 350r 200r 350r", doors))
    == (:gap(14, units(210.0), units(220.0)), [4, 5, 7, 8, 14, 16])
}

// The bath is in the notch of an L-shaped hall, and touches the hall's wall C if `offset` is 70.
fn bath_in_notch(offset: Int) -> Text {
  room("Hall", "400r 200r 180l 300r 220r 500r", ["door d on D at 150 width 80 thickness 10"])
    + room("Bath", "200r 300r 200r 300r", ["door d on D at {offset} width 80"])
}

test "rooms may touch, but not overlap" {
  expect plan_of(bath_in_notch(70)).rooms.size == 2
  expect plan_of(bath_in_notch(69)) fails Fault { problem: :overlap(0, 1), .. }
}

test "rooms that nothing joins are separate pieces" {
  plan = plan_of(room("Hall", "4r 3r 4r 3r") + room("Shed", "4r 3r 4r 3r"))
  expect plan.rooms[0].piece != plan.rooms[1].piece
}

test "a diagonal checks a room" {
  expect lengths_of(room("R", "400r 300r 400r 300r", ["diagonal A C 502"])) == "400 300 400 300 500"
  expect lengths_of(room("R", "400r 100r 400r 100r", ["diagonal B D ?"])) == "400 100 400 100 412.3"
  expect blame(room("R", "400r 300r 400r 300r", ["diagonal A C 503"])).0
    == :gap(4, units(503.0), units(500.0))
}

test "a diagonal forces two opposite walls" {
  expect lengths_of(room("R", "?r 300r ?r 300r", ["diagonal B D 500"])) == "400 300 400 300 500"
  expect plan_of(room("R", "?r 300r ?r 300r", [
    "diagonal B D {each("290", "297.9")}",
  ])) fails Fault { problem: :impossible_diagonal(4), suspects: [1, 4], rivals: [3], .. }
}

test "a diagonal that two rooms would fit forces nothing, until another tells them apart" {
  // Corner F is 400 south of corner B, and 300 either east or west of it.
  walls = "500r 200l 400r 200r ?r 100l ?r 300r"
  expect not plan_of(room("R", walls, ["diagonal B F 500"])).has_room(0)
  expect lengths_of(room("R", walls, ["diagonal B F 500", "diagonal A F 447.2"]))
    == "500 200 400 200 700 100 200 300 500 447.2"
}

test "the widest triangle gives a missing length" {
  // By itself, the short diagonal would make wall C 36.1 long.
  text = room("R", "?r 300r ?l 100r 360r 400r", ["diagonal B D 302.2", "diagonal A C 500"])
  expect lengths_of(text) == "400 300 40 100 360 400 302.7 500"
}

test "a diagonal that runs nearly along a wall is no fault, and forces nothing" {
  // Wall B is 16, but anything up to 40 would make a diagonal within the tolerance of these.
  text = room("R", "452l ?r 26l ?l 478l 265l", ["diagonal D A {each(478, 479, 480)}"])
  expect lengths_of(text) == "452 ? 26 ? 478 265 ?" and plan_of(text).needed == [1]
  expect plan_of(room("R", "?r 300r ?r 300r", ["diagonal B D {each(298, 300)}"])).needed == [0]
}

test "a smaller tolerance lets a thinner triangle force a length" {
  text = room("R", "?r 600r ?r 600r", ["diagonal A C 606.7"])
  expect lengths_of(text) == "? 600 ? 600 ?"
  expect lengths_of("tolerance 0.2\n{text}") == "89.9 600 89.9 600 606.7"
}

test "error that a triangle has magnified is no fault, but a larger one is" {
  // The diagonal makes wall A 145.7, and allows it to be as much as 153.4.
  walls = "?r 540r ?r 540r"
  diagonal = "diagonal A C 559.3"
  expect plan_of(room("R", walls, [diagonal, "door d on A at 75 width 80"])).needed == [0]
  expect plan_of(room("R", walls, [diagonal, "door d on A at 76 width 80"])) fails Fault { .. }
  expect plan_of(room("R", walls, [diagonal, "diagonal B D 563.3"])).needed == [0]
  expect plan_of(room("R", walls, [diagonal, "diagonal B D 564"])) fails Fault { .. }
}

test "walls that cross by less than a triangle's error are no fault" {
  // The notch is 597 deep, and the diagonals make the room 596.4 and 581.7 deep.
  walls = "900r ?r 300r 597l 300l 597r 300r ?r"
  expect plan_of(room("R", walls, ["diagonal A C 1079.7"])).needed == [1]
  expect plan_of(room("R", walls, ["diagonal A C 1071.6"])) fails Fault { .. }
}

// The hall is in the living room's corner, which has space for 500 by 117.
fn hall_in_corner(hall_walls: Str, diagonal: Str, offset: Str = "15") -> Text {
  room("Living", "800r 417r 293r 117l 507r 300r", ["door d on D at 15 width 80 thickness 7"])
    + room("Hall", hall_walls, ["diagonal A C {diagonal}", "door d on B at {offset} width 80"])
}

test "rooms that overlap by less than a triangle's error are no fault" {
  // A diagonal of 513.5 would just fit.
  walls = "500l ?l 500l ?l"
  expect plan_of(hall_in_corner(walls, "513.5")).rooms.size == 2
  expect plan_of(hall_in_corner(walls, each("513.6", "515.5"))).needed == [10]
  expect blame(hall_in_corner(walls, each("515.6", "531.8"))).0 == :overlap(0, 1)
}

test "an overlap is a fault if the side that's worked out has no part in it" {
  // Here it's the hall's length that's worked out.
  expect blame(hall_in_corner("?l 118l ?l 118l", "513.7")).0 == :overlap(0, 1)

  // Here the diagonal gives the far side of the living room.
  living = room("Living", "800r ?r 293r 117l 507r ?r", [
    "diagonal A C 902.2",
    "door d on D at 15 width 80 thickness 7",
  ])
  hall = room("Hall", "500l 118l 500l 118l", ["door d on B at 15 width 80"])
  expect blame(living + hall).0 == :overlap(0, 1)
}

// The bath stands somewhere in a recess that's 132 wide.
fn bath_in_recess(diagonal: Str) -> Text {
  room("Hall", "100r 420l 132l 420r 100r 520r 332r 520r", [
    "door d on C at 20 width 80 thickness 10",
  ]) + room("Bath", "?r 400r ?r 400r", ["diagonal A C {diagonal}", "door d on A at ? width 80"])
}

test "a door needs no place if a triangle's error could make room for one" {
  expect plan_of(bath_in_recess("421.2")).rooms.size == 2
  expect plan_of(bath_in_recess(each("421.3", "423.2"))).needed == [11, 16]
  expect blame(bath_in_recess("423.4")).0 == :no_place(0)
}

test "a triangle magnifies the error in a side that another has filled in" {
  // The first diagonal makes wall A 300, and the second then makes wall H about 100.
  diagonals = ["diagonal A C 500", "diagonal H B 316.2"]
  walls = "400r ?r ?l 100r ?r 250l ?r"
  expect plan_of(room("R", "300r {walls}", diagonals)).lengths[7] == units(99.9)
  chained = plan_of(room("R", "?r {walls}", diagonals))
  expect chained.lengths[0] == units(300.0) and chained.lengths[7] is none
}

test "the shortest loop of trusted measurements limits what a length can be" {
  sheet = reader.parse(room("R", "400r 200r 158l 300r 215r 500r", ["door d on A at 20 width 80"]))
  loops = Loops.new(sheet, sheet.readings(), [0], Set.of([Size(1)]))
  expect loops.length_of(2) == LoopLength { length: units(185.0), play: units(6.0) }
  expect loops.length_of(each(3, 6)) is none
}
