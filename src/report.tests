import ./helpers { room, units }
import ./reader

// Returns the report from this heading on.
fn report_from(heading: Str, text: Str) -> Text {
  sheet = reader.parse(text)
  (_, rest) = write(sheet, diagnosis.diagnose(sheet)).cut_text("{heading}\n\n")
  (rest else panic("the report has no {heading}")).trim_end()
}

fn advice(text: Str) -> Text { report_from("MEASURE AGAIN", text) }

test "a tie shows each correction, and says which one the plan uses" {
  expect report_from("CHANGED FROM THE SHEET", room("Hall", "412r 300r 421r 300r")) == """
      Hall, wall A (line 2)  412 -> 421  corrected

    MEASURE AGAIN

    1. Hall, wall C (line 4) is 421, but the rest make it 412: a gap of 9.
       Any one of these corrections fits, and the plan uses the first:
         Hall, wall A (line 2)  412 -> 421 (digits swapped); 422, 419 (one digit wrong)
         Hall, wall C (line 4)  421 -> 412 (digits swapped); 411 (one digit wrong)
    """
}

test "a reversed turn" {
  expect report_from("CHANGED FROM THE SHEET", room("Hall", "400r 300l 400r 300r")) == """
      Hall, turn after wall B (line 3)  left -> right  corrected

    MEASURE AGAIN

    1. Hall turns right 3 times and left 1 time, but a room turns one way 4 more times.
       One correction fits:
         Hall, turn after wall B (line 3)  left -> right (turn reversed)
    """
}

test "a room with two slips, and one with too little measured" {
  expect advice(room("Hall", "412r 305r 421r 350r") + room("Bath", "?r 200r ?r 200r")) == """
    1. Hall, wall D (line 5) is 350, but the rest make it 305: a gap of 45.
       No single correction fits, so Hall is left off the plan.
       Measure:
         Hall, wall B (line 3)  305
         Hall, wall D (line 5)  350

    2. Nothing forces these missing lengths:
         Bath, wall A (line 7)  ?
    """
}

test "each other problem is put in words" {
  square = "400r 300r 400r 300r"
  door = "door d on D at 150 width 80 thickness 10"
  hall = room("Hall", "400r 200r 180l 300r 220r 500r", [door])
  expect advice(room("R", "1r 1r 1r")).contains("and that no wall was left out.")
  expect advice(room("R", "400r 200r 450l 300r ?r 500r"))
    .contains("E (line 6) would have to be -50.")
  expect advice(room("R", "?r 300r ?r 300r", ["diagonal A C 250"])).contains("fits no room")
  expect advice(room("R", square, ["door d on B at 250 width 80"]))
    .contains("In R, door d runs 30 past the end of wall B.")
  expect advice(room("R", "900r 600r 300r 700l 300l 700r 300r 600r"))
    .contains("In R, wall A runs into wall D.")
  expect advice(hall + room("Bath", "200r 543r 200r 534r", ["door d on D at 130 width 80"]))
    .contains("One would close the room, but for this: Hall overlaps Bath.")
  expect advice(
    room("R", square, [door, "door e on A at 0 width 80 thickness 10"])
      + room("S", square, [door, "door e on C at 0 width 80"])
  ).contains("don't face each other.")
  expect advice(
    room("R", "100r 320l 432l 320r 100r 420r 632r 420r", [
      "door d on C at 100 width 80 thickness 10",
    ]) + room("S", "512r 300r 512r 300r", ["door d on A at ? width 80"])
  ).contains("Wherever door d (line 10) is on its wall, two rooms overlap.")
}

test "what stands in the way of a correction is measured again too" {
  hall = room("Hall", "400r 200r 180l 300r 220r 500r", ["door d on D at 150 width 80 thickness 10"])
  bath = room("Bath", "200r 543r 200r 534r", ["door d on D at 130 width 80"])
  expect advice(hall + bath).contains("Bath, distance to door d (line 14)")
}

test "a thickness isn't shown as missing when the room behind it is left off the plan" {
  hall = room("Hall", "400r 300r 400r 300r", ["door d on B at 20 width 80 thickness 10"])
  bath = room("Bath", "412r 305r 421r 350r", ["door d on D at 130 width 80"])
  expect report_from("PLAN, in cm", hall + bath).contains("thickness at door d   10  not drawn")
}

test "a width that may be miscopied is listed, though its room's walls aren't all known" {
  hall = room("Hall", "?r 300r ?r 300r", ["door d on B at 20 width 58 thickness 10"])
  bath = room("Bath", "400r 300r 400r 300r", ["door d on D at 200 width 85"])
  expect advice(hall + bath).contains("""
         Bath, width of door d (line 12)  85 -> 58 (digits swapped)
       The mistake could also be here, where too little is known to offer a correction:
         Hall, width of door d (line 6)  58
    """)
}

test "a search that's cut short says so" {
  turns = room("R", "?r ?r 100r 100r 300r 300r") + room("S", "412r 305r 421r 350r")
  sheet = reader.parse(turns)
  note = "too many combinations to try them all"
  expect write(sheet, diagnosis.diagnose(sheet, budget: 0)).contains(note)
  expect not write(sheet, diagnosis.diagnose(sheet)).contains(note)
}

test "a gap isn't described with a correction that the plan doesn't use" {
  // By itself, the hall would be best mended by making its door 480 wide.
  hall = room("Hall", "251r 580r 251r 580r", ["door d on B at 52 width 840"])
  bath = room("Bath", "422r 263r 422r 263r", ["door d on B at 217 width 84 thickness 12"])
  expect advice(hall + bath).contains("2. In Bath, door d runs 38 past the end of wall B.")
}

test "a length that isn't the sheet's is said to be corrected" {
  sheet = reader.parse(room("R", "412r 300r 421r 300r"))
  expect describe(sheet, :gap(0, units(421.0), units(400.0)))
    == "R, wall A (line 2) is 421 once corrected, but the rest make it 400: a gap of 21."
}

test "two doors in the same stretch of wall are a gap" {
  doors = ["door front on A at 30 width 90", "door yard on A at 100 width 80"]
  text = advice(room("Hall", "400r 300r 400r 300r", doors))
  expect text.starts_with("1. In Hall, door front overlaps door yard by 20.\n")
  expect text.contains("100 -> 200, 300, 120, 130, 140, 150, 160, 170, 180, 190 (one digit wrong)")
}

test "doors that overlap are named in the order that their room has them" {
  hall = room("Hall", "400r 300r 400r 300r", ["door d on B at 20 width 80 thickness 10"])
  doors = ["door yard on D at 150 width 80", "door d on D at 200 width 80"]
  expect advice(hall + room("Bath", "200r 300r 200r 300r", doors))
    .starts_with("1. In Bath, door yard overlaps door d by 30.")
}

test "a mistake is listed if it only shows by stretching another room" {
  // Door y is really at 320 in the study, whose own walls aren't known. The loop can take up the
  // slip of 5 only by shortening the hall's wall B, which its diagonal then disagrees with.
  hall = room("Hall", "100r 300r 50l 200r 50r 500r", [
    "diagonal A C 318",
    "door x on B at 20 width 80 thickness 10",
    "door y on D at 20 width 80 thickness 60",
  ])
  study =
    room("Study", "600l ?l 600l ?l", ["door x on A at 20 width 80", "door y on A at 315 width 80"])
  expect advice(hall + study).contains("Study, distance to door y")
}

test "a window is worded as a door is" {
  square = "400r 300r 400r 300r"
  expect advice(room("R", square, ["window w on B at 250 width 80"]))
    .starts_with("1. In R, window w runs 30 past the end of wall B.")
  windows = ["window w on A at 100 width 80", "window v on A at 30 width 90"]
  expect advice(room("R", square, windows))
    .starts_with("1. In R, window w overlaps window v by 20.")
  expect advice(room("R", square, ["window w on B at 20 width ?"]))
    .ends_with("R, width of window w (line 6)  ?")
}

// Three rooms lie along one wall of a hall whose depth wasn't taken, and a door joins the last two.
fn along_hall(wc_door: Str, kitchen_door: Str, living: Str = "370l 200l 370l 200l") -> Text {
  room("Hall", "1000r ?r 1000r ?r", [
    "door wc on A at {wc_door} thickness 10",
    "door kitchen on A at {kitchen_door} thickness 10",
    "door living on A at 700 width 80 thickness 10",
  ])
    + room("WC", "100l 200l 100l 200l", ["door wc on A at 10 width 80"])
    + room("Kitchen", "400l 200l 400l 200l", [
      "door kitchen on A at 80 width 80",
      "door dining on B at 50 width 80 thickness 10",
    ])
    + room("Living", living, ["door living on A at 70 width 80", "door dining on D at 70 width 80"])
}

test "a correction isn't made if it would open a loop that closes as written" {
  text = along_hall("210 width 80", "300 width 80")
  [overlap, missing] = advice(text).split_text("\n\n").list() else panic("two items")
  expect overlap.starts_with("1. WC overlaps Kitchen.\n")
  expect overlap.contains("Hall, distance to door wc (line 6)")
  expect missing == "2. Nothing forces these missing lengths:\n     Hall, wall B (line 3)  ?"
  expect report_from("PLAN, in cm", text).contains("Living: 7.40 m²")
  expect report_from("PLAN, in cm", text).contains("CHANGED FROM THE SHEET: nothing")
}

test "no correction opens a loop that closes as written, in several halls at once" {
  one = along_hall("210 width 80", "300 width 80")
  text = List
    .filled_by(5, at => one.replace("room ", "room {at}").replace("door ", "door {at}"))
    .join("")
  expect advice(text).count("overlaps") == 5 and not advice(text).contains("a gap of")
  expect report_from("PLAN, in cm", text).count("Living: 7.40 m²") == 5
}

test "a loop that closes as written isn't said to keep a room from its own correction" {
  text = along_hall("210 width 80", "300 width 80", living: "370l 260l 370l 200l")
  expect advice(text).contains("Living, wall B (line 24)  260 -> 200")
  expect not advice(text).contains("780")
}

test "two slips that cancel out are each described as they're written" {
  // The door is really 80 wide, so a correction to one side opens a gap with the other.
  square = "400r 300r 400r 300r"
  text = room("Hall", square, ["door d on B at 20 width 880 thickness 10"])
    + room("Bath", square, ["door d on D at 200 width 880"])
  expect advice(text).contains("1. In Hall, door d runs 600 past the end of wall B.")
  expect advice(text).contains("2. In Bath, door d runs 780 past the end of wall D.")
  expect advice(text).count("880 -> ") == 2
}

test "a miscopied width in a room that can't be drawn is one gap" {
  // The bath is measured the other way around, so the door's width is on the loop.
  hall = room("Hall", "1000r ?r 1000r ?r", [
    "door bath on A at 300 width 60 thickness 10",
    "door living on A at 700 width 80 thickness 10",
  ])
  bath = room("Bath", "400r 200r 400r 200r", [
    "door bath on A at 230 width 90",
    "door inner on D at 70 width 80 thickness 10",
  ])
  living = room("Living", "370l 200l 370l 200l", [
    "door living on A at 70 width 80",
    "door inner on D at 70 width 80",
  ])
  text = hall + bath + living
  expect advice(text)
    .starts_with("1. Bath, width of door bath (line 13) is 90, but the rest make it 60")
  expect advice(text).count("a gap of") == 1 and advice(text).contains("Hall, width of door bath")
  expect report_from("PLAN, in cm", text).contains("Not on the plan: Hall\n")
}
