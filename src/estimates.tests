import ./helpers { room }
import ./reader
import ./report

const square = "400r 300r 400r 300r"

// Returns the lines of the section, from the first room's on.
fn lines_for(text: Str, budget: Int = quantities_budget) -> List<Text> {
  sheet = reader.parse(text)
  section = report.quantities_section(sheet, estimate(sheet, diagnosis.diagnose(sheet), budget))
  section.lines()[2..].map(line => Text(line))
}

test "figures use the lengths as drawn" {
  expect lines_for("height 250\n" + room("R", "402r ?r 400r 300r"))[0]
    == "R: floor 12.00 m², skirting 14.00 m, walls 35.00 m²"
}

test "totals are added before rounding" {
  closet = "1.001r 1.001r 1.001r 1.001r"
  expect lines_for(
    "units m\nheight 1\n" + ["R", "S", "T"].map(name => room(name, closet)).join("")
  )[2..]
    == [
      "T: floor 1.00 m², skirting 4.00 m, walls 4.00 m²",
      "Total: floor 3.01 m², skirting 12.01 m, walls 12.01 m²",
    ]
}

test "no figure goes below 0, or takes anything from another room's" {
  doors = List.filled_by(4, door => "door d{door} on A at ? width 390 height 250")
  expect lines_for("height 250\n" + room("R", square, doors) + room("S", square)) == [
    "R: floor 12.00 m², skirting 0.00 m, walls 0.00 m²",
    "S: floor 12.00 m², skirting 14.00 m, walls 35.00 m²",
    "Total: floor 24.00 m², skirting 14.00 m, walls 35.00 m²",
  ]
}

test "the largest room that can be written doesn't overflow" {
  walls = "999999r 999999r 999999l ".repeat(4)  // This is a cross.
  expect lines_for("units m\nheight 999999\n" + room("R", walls))[0]
    .ends_with("skirting 11999988.00 m, walls 11999976000012.00 m²")
}

test "an unknown width spoils just the figures that need it" {
  expect lines_for("height 250\n" + room("R", square, ["window w on A at 9 width ? height 9"]))[0]
    == "R: floor 12.00 m², skirting 14.00 m, walls ?"
  expect lines_for("height 250\n" + room("R", square, ["door d on A at 9 width ? height 9"]))[0]
    == "R: floor 12.00 m², skirting ?, walls ?"
}

test "each side of a door has its own height, if both give one" {
  hall = room("R", square, ["door d on B at 20 width 100 thickness 10 height 200"])
  bath = room("S", square, ["door d on D at 20 width 100 height 210"])
  expect lines_for("height 250\n" + hall + bath)[..2] == [
    "R: floor 12.00 m², skirting 13.00 m, walls 33.00 m²",
    "S: floor 12.00 m², skirting 13.00 m, walls 32.90 m²",
  ]
}

test "what has no height is named in the sheet's order, and a door just once" {
  hall = room("R", square, [
    "window w on C at 0 width 1 height ?",
    "door d on B at 20 width 80 thickness 10",
    "height 250",
  ])
  bath = room("S", square, ["door d on D at 20 width 80", "window w on A at 0 width 1"])
  expect lines_for(hall + bath)[3..] == [
    "",
    "No height: R, window w (line 6)",
    "No height: R, door d (line 7)",
    "No height: S (line 9)",
    "No height: S, window w (line 15)",
  ]
}

test "a wall that's listed with no correction spoils its room's figures" {
  // Any correction to the bath would have it overlap the hall.
  hall = room("Hall", "400r 200r 180l 300r 220r 500r", ["door d on D at 150 width 80 thickness 10"])
  bath = room("Bath", "200r 543r 200r 534r", ["door d on D at 130 width 80"])
  lines = lines_for(hall + bath + room("Shed", square))
  expect lines[0] == "Hall: floor ?, skirting ?, walls ?"
  expect lines[2] == "Shed: floor 12.00 m², skirting 14.00 m, walls ?"
}

test "a range is one number if both of its ends print the same" {
  // The door is either 9.1 or 9.4 wide.
  text = "tolerance 0\n"
    + room("R", square, ["door d on B at ? width 9.4 thickness 10"])
    + room("S", square, ["door d on D at 20 width 9.1"])
  expect lines_for(text)[0] == "R: floor 12.00 m², skirting 13.91 m, walls ?"
}

test "a total is the least and the most that it comes to, and not the sum of its parts' ends" {
  // The porch wraps around the hall and the study, so what one of them gains the other loses.
  hall = room("Hall", "412r 300r 421r 300r", [
    "door d on D at 200 width 80 thickness 10",
    "door e on B at 20 width 80 thickness 10",
  ])
  study = room("Study", "?r 300r ?r 300r", [
    "door e on D at 200 width 80",
    "door f on B at 20 width 80 thickness 10",
  ])
  porch = room("Porch", "100r 320l 830l 320r 100r 420r 1030r 420r", [
    "door d on B at 20 width 80",
    "door f on D at 220 width 80",
  ])
  expect lines_for("tolerance 0\n" + hall + study + porch)[..4] == [
    "Hall: floor 12.36 to 12.63 m², skirting 12.64 to 12.82 m, walls ?",
    "Study: floor 11.37 to 11.64 m², skirting 11.98 to 12.16 m, walls ?",
    "Porch: floor 16.70 m², skirting 33.80 m, walls ?",
    "Total: floor 40.70 m², skirting 58.60 m, walls ?",
  ]
}

test "a width is unknown if it's filled in from one that's listed with no correction" {
  // The door runs past the hall's corner, but the hall has no shape to try a correction on.
  hall = room("Hall", "?r 300r ?r 300r", ["door d on B at 250 width 80 thickness 10"])
  bath = room("Bath", square, ["door d on D at 200 width ?"])
  expect lines_for(hall + bath)[1] == "Bath: floor 12.00 m², skirting ?, walls ?"

  // Here it runs past the bath's corner, which a correction to its place would mend.
  wide = room("Hall", "?r 300r ?r 300r", ["door d on B at 20 width 180 thickness 10"])
  expect lines_for(wide + bath)[1] == "Bath: floor 12.00 m², skirting ?, walls ?"
}

test "a turn with no correction spoils no figure of the next room that doesn't rest on it" {
  extras = ["diagonal B E 442", "door d on B at 20 width 80 thickness 10"]
  living = room("Living", "87r 313l ?r ?r 354r ?l", extras)
  bath = room("Bath", "200r 150r 200r 150r", ["door d on D at 20 width ?"])
  expect lines_for(living + bath)[..2]
    == ["Living: floor ?, skirting ?, walls ?", "Bath: floor 3.00 m², skirting 6.20 m, walls ?"]
}

// Each of these rooms has five corrections.
fn slipped_rooms(count: Int) -> Text {
  List.filled_by(count, at => room("R{at}", "412r 305r 421r 305r")).join("")
}

test "several gaps give just the range of their combinations, if those can all be tried" {
  expect lines_for(slipped_rooms(3))[2..4] == [
    "R2: floor 12.54 to 12.84 m², skirting 14.32 to 14.52 m, walls ?",
    "Total: floor 37.61 to 38.52 m², skirting 42.96 to 43.56 m, walls ?",
  ]
}

test "with too many combinations, each length is given the tolerance either way" {
  bath = room("Bath", "?r 300r ?r 300r", ["diagonal A C 500"])
  expect lines_for(slipped_rooms(10) + room("Hall", square) + bath)[9..12] == [
    "R9: floor 12.42 to 12.99 m², skirting 14.26 to 14.60 m, walls ?",
    "Hall: floor 11.86 to 12.14 m², skirting 13.92 to 14.08 m, walls ?",
    "Bath: floor 11.80 to 12.20 m², skirting 13.88 to 14.12 m, walls ?",
  ]
}

test "the wider ranges cover each way to correct a turn" {
  // Any of three turns mends this room, and each gives it another shape.
  text = room("R", "?r ?r 100r 100r 300r 300r") + slipped_rooms(1)
  expect lines_for(text)[0] == "R: floor 7.00 to 13.00 m², skirting 12.00 to 16.00 m, walls ?"
  expect lines_for(text, budget: 0)[0]
    == "R: floor 6.80 to 13.24 m², skirting 11.84 to 16.16 m, walls ?"
}

test "a sheet that's beyond an ordinary job gets no figures if it has too many combinations" {
  turns = List.filled_by(3, at => room("T{at}", "?r ?r 100r 100r 300r 300r")).join("")
  expect lines_for(each(turns, slipped_rooms(13)), budget: 0)[0]
    .ends_with(": floor ?, skirting ?, walls ?")
}
