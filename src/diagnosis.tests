import ./amounts
import ./helpers { room }
import ./reader

// Returns each gap's corrections, such as "Hall A 412", and then the name of each misfit.
fn findings(text: Str, tolerance: Str = "0.5") -> List<Text> {
  sheet = reader.parse("tolerance {tolerance}\n{text}")
  diagnosis = diagnose(sheet)
  gaps = diagnosis.gaps.map(gap => gap.corrections.map(fix => brief(sheet, fix)).join(", "))
  gaps + diagnosis.misfits.map(misfit => "no {sheet.rooms[misfit.room].name}")
}

fn brief(sheet: Sheet, correction: Correction) -> Text {
  name = sheet.rooms[correction.room(sheet)].name
  match correction {
    :length(measurement, value, _) =>
      "{name} {sheet.measurements[measurement].label.trim_prefix("wall ")} {amounts.show(value)}"
    :turn(wall) => "{name} turn {sheet.walls[wall].name}"
  }
}

expect findings(room("R", "412r 300r 412r 300r")).is_empty()

test "when either of two walls could have its digits swapped, both are shown" {
  expect findings(room("R", "412r 300r 421r 300r")) == ["R A 421, R C 412"]
}

test "a diagonal settles a tie" {
  expect findings(room("R", "412r 300r 421r 300r", ["diagonal A C 509.7"])) == ["R C 412"]
}

test "a slip of the pen comes before a plain misreading" {
  expect findings(room("R", "400r 200r 158l 300r 215r 500r")) == ["R C 185, R A 373, R E 242"]
}

test "the length that closes the room exactly is shown, though a slip of the pen comes near it" {
  expect findings(room("R", "380r 300r 358r 300r"), "2") == ["R A 360, R C 378, R A 358, R C 380"]
}

test "any reversed turn is found, even the last" {
  expect findings(room("R", "400r 200r 185r 300r 215r 500r")) == ["R turn C"]
  expect findings(room("R", "400r 200r 185l 300r 215r 500l")) == ["R turn F"]
  expect findings(room("R", "400l 200l 185r 300r 215l 500l")) == ["R turn D"]
}

test "a room with two slips is left out, and the others are still drawn" {
  expect findings(room("R", "412r 305r 421r 350r") + room("S", "4r 3r 4r 3r")) == ["no R"]
}

// The bath is in the notch of an L-shaped hall, with its wall A facing the hall's wall C. Its
// door is 130 from wall C, so it overlaps the hall if it's more than 360 long.
fn bath_in_notch(walls: Str) -> Text {
  room("Bath", walls, ["door d on D at 130 width 80"])
    + room("Hall", "400r 200r 180l 300r 220r 500r", ["door d on D at 150 width 80 thickness 10"])
}

test "a correction that would overlap another room isn't offered" {
  expect findings(bath_in_notch("200r 354r 200r 345r")) == ["Bath B 345, Bath D 354"]
  expect findings(bath_in_notch("200r 354r 200r 534r")) == ["Bath D 354"]
  expect findings(bath_in_notch("200r 543r 200r 534r")) == ["no Bath"]
  sheet = reader.parse(bath_in_notch("200r 543r 200r 534r"))
  expect diagnose(sheet).misfits[0].obstacle?.problem == some(:overlap(0, 1))
}

test "a correction isn't offered if the room would overlap another wherever its door is" {
  // The bath stands in a recess that's 432 wide.
  door = "door d on C at 100 width 80 thickness 10"
  hall = room("Hall", "100r 320l 432l 320r 100r 420r 632r 420r", [door])
  bath = room("Bath", "412r 300r 512r 300r", ["door d on A at ? width 80"])
  expect findings(hall + bath) == ["Bath C 412"]
}

test "a correction isn't offered if it makes a door wider than its wall" {
  hall = room("Hall", "400r 300r 400r 300r", ["door d on B at ? width 800 thickness 10"])
  bath = room("Bath", "400r 300r 400r 300r", ["door d on D at ? width 80"])
  expect findings(hall + bath) == ["Hall width of door d 80"]
}

test "a correction isn't offered if it makes two doors overlap" {
  // The door is 85 wide on one side and 58 on the other, and the hall's next door starts 70 on.
  doors = ["door d on B at 20 width 58 thickness 10", "door yard on B at 90 width 80"]
  bath = room("Bath", "400r 300r 400r 300r", ["door d on D at 200 width 85"])
  expect findings(room("Hall", "400r 300r 400r 300r", doors) + bath) == ["Bath width of door d 58"]
}

// A U-shaped porch wraps around the hall, with a door to each end. Its wall C is as long as the
// hall and two walls of 10, and its wall G is 200 longer than that.
fn hall_in_porch(hall_walls: Str, porch_c: Int, porch_g: Int) -> Text {
  hall_doors = [
    "door d on D at 200 width 80 thickness 10",
    "door e on B at 20 width 80 thickness 10",
  ]
  porch_doors = ["door d on B at 20 width 80", "door e on D at 220 width 80"]
  room("Hall", hall_walls, hall_doors)
    + room("Porch", "100r 320l {porch_c}l 320r 100r 420r {porch_g}r 420r", porch_doors)
}

test "a loop of doors settles a tie" {
  expect findings(hall_in_porch("412r 300r 421r 300r", 432, 632)) == ["Hall C 412"]
  expect findings(hall_in_porch("412r 300r 421r 300r", 441, 641)) == ["Hall A 421"]
}

test "corrections that only fit in pairs are all shown, and the plan uses a pair" {
  expect findings(hall_in_porch("412r 300r 421r 300r", 432, 641)) == [
    "Hall C 412, Hall A 421",
    "Porch A 109, Porch E 109, Porch A 110, Porch A 108, Porch E 110, Porch E 108, Porch G 631, "
      + "Porch C 442, Porch C 441, Porch G 632",
  ]
}

test "a misread length is shown for each correction to another gap that it goes with" {
  // The bath's door e is really at 30, and the wall at door f is really 78 thick.
  hall = room("Hall", "400r 300r 400r 300r", [
    "door d on B at 20 width 80 thickness 10",
    "door e on B at 200 width 70 thickness 10",
    "door f on C at 220 width 80 thickness 34",
  ])
  bath = room("Bath", "200r 300r 200r 300r", [
    "door d on D at 200 width 80",
    "door e on D at 47 width 70",
    "door g on C at 80 width 80 thickness 78",
  ])
  den = room("Den", "610r 300r 610r 300r", [
    "door f on A at 100 width 80",
    "door g on A at 450 width 80",
  ])
  [first, second] = findings(hall + bath + den, "2") else panic("two gaps")
  expect first.contains("Bath distance to door e 30")
  expect second.contains("Hall thickness at door f 78")
}

test "a slip is found where every room closes, but the doors don't line up" {
  expect findings(hall_in_porch("412r 300r 412r 300r", 441, 641)) == [
    "Hall thickness at door d 19, Hall thickness at door e 19, Hall thickness at door d 20, "
      + "Hall thickness at door d 18, Hall thickness at door e 20, Hall thickness at door e 18",
  ]
  expect findings(hall_in_porch("?r 300r 421r 300r", 432, 632))[0].starts_with("Hall C 412, ")
}

// These rooms close if each thickness at door y takes up a gap of 2, but not by sharing. So the
// other rooms on their sheet can't share a gap either.
fn unshareable() -> Text {
  shed = room("Shed", "400r 300r 400r 300r", [
    "door x on D at 200 width 80 thickness 5",
    "door y on B at 20 width 80 thickness 18",
  ])
  shed + room("Yard", "100r 320l 425l 320r 100r 420r 625r 420r", [
    "door x on B at 20 width 80",
    "door y on D at 220 width 80 thickness 22",
  ])
}

expect findings(unshareable(), "2").is_empty()

test "in a loop of doors, a correction to one wall of a rectangle is offered for the other too" {
  // The porch leaves 450 for the hall, so the shorter of its two walls can be at most 452.
  text = hall_in_porch("454r 300r 454r 300r", 470, 670)
  expect findings(text, "2").is_empty()
  [offered] = findings(text + unshareable(), "2") else panic("one gap")
  expect offered.contains(each("Hall A 452", "Hall C 452"))
}

test "a width that's written on both sides can be corrected on either" {
  hall = room("Hall", "400r 300r 400r 300r", ["door d on B at 218 width 85 thickness 10"])
  bath = room("Bath", "200r 300r 200r 300r", ["door d on D at 100 width 85"])
  expect findings(hall + bath, "2")[0].contains("{each("Hall", "Bath")} width of door d 84")
}

test "a correction is found among the measurements that the layout hadn't reached" {
  // The thicknesses add up to 2.6 too much. Either one at door e could take the error off d's.
  hall = room("Hall", "400r 300r 400r 300r", [
    "door d on D at 200 width 80 thickness 17",
    "door e on B at 20 width 80 thickness 18.5",
  ])
  porch = room("Porch", "100r 320l 432.9l 320r 100r 420r 632.9r 420r", [
    "door d on B at 20 width 80",
    "door e on D at 220 width 80 thickness 18.5",
  ])
  expect findings(hall + porch + unshareable(), "2")[0]
    .contains("{each("Hall", "Porch")} thickness at door e 16.5")
}

test "an overlap that another reading of either diagonal would mend is no gap" {
  extras = ["diagonal B D 372", "diagonal D B 372", "door d on C at 70 width 80 thickness 10"]
  hall = room("Hall", "500l 220l ?r 180l ?l 400l", extras)
  bath = room("Bath", "200r 300r 200r 300r", ["door d on D at 69 width 80"])
  expect findings(hall + bath, "10").is_empty()
  expect findings(hall + bath, "0.5").size == 1
}

test "a room that only fits along with a later one isn't blamed for the slips of others" {
  // The hall's door runs 3 past its corner, but only 2 with the width that the bath gives.
  hall = room("Hall", "400r 300r 400r 300r", ["door d on B at 218 width 85 thickness 10"])
  bath = room("Bath", "212r 300r 221r 300r", ["door d on D at 8 width 84"])
  shed = room("Shed", "400r 300l 400r 300r")
  expect findings(hall + bath, "2").map(gap => gap.first_bytes(6)) == ["Bath A"]
  expect findings(hall + bath + shed, "2").map(gap => gap.first_bytes(6)) == ["Bath A", "Shed t"]
}

test "one correction that settles the whole sheet is found, though its parts take two" {
  // The door runs past a corner in each room, and the bath's true width would pull it in for both.
  hall = room("Hall", "400r 300r 400r 300r", ["door d on B at 218 width 85 thickness 10"])
  bath = room("Bath", "200r 300r 200r 300r", ["door d on D at 218 width 94"])
  expect findings(hall + bath, "2") == ["Bath width of door d 84"]
}

test "a room gets its corrections once a later room has filled in its walls" {
  found = findings(hall_in_porch("?r 300r ?r 390r", 432, 641))
  expect found.size == 2 and found[0].starts_with("Porch") and found[1] == "Hall D 300"
}

test "a room that's barred gets no correction, though one would fit" {
  sheet = reader.parse(room("R", "412r 300r 421r 300r") + room("S", "412r 300r 421r 300r"))
  var inquiry = Inquiry { sheet, budget: Budget.new(budgets.search_budget), barred: [1] }
  inquiry.admit(sheet.all_rooms())
  expect inquiry.gaps.map(gap => gap.joiner) == [0]
  expect inquiry.misfits.map(misfit => misfit.room) == [1]
}

const overlap_sample: Str = embed "samples/overlap.txt"
const widths_sample: Str = embed "samples/widths.txt"
const triangles_sample: Str = embed "samples/triangles.txt"

fn is_offered(text: Str, wanted: Str) -> Bool {
  sheet = reader.parse(text)
  diagnose(sheet).gaps.any(gap => gap.corrections.any(fix => brief(sheet, fix) == wanted))
}

test "a correction is found that has another triangle fill in a length" {
  expect is_offered(overlap_sample, "R4 I 0.476")
  expect is_offered(triangles_sample, "R0 distance to door d5 3.606")
}

test "a correction is found that fits with the misread length that the plan uses for another gap" {
  expect is_offered(widths_sample, "R2 width of door d3 79.5")
}

test "one correction is found for two rooms that neither could have alone" {
  // The hall needs the porch to fill in its walls, and the porch needs the hall's narrower door.
  hall = room("Hall", "?r 300r ?r 390r", [
    "door d on D at 200 width 80 thickness 10",
    "door e on B at 0 width 102 thickness 10",
  ])
  porch = room("Porch", "100r 320l 432l 320r 100r ?r 632r ?r", [
    "door d on B at 20 width 80",
    "door e on D at 220 width 103",
  ])
  expect findings(hall + porch, "2") == ["Hall D 300"]
}
