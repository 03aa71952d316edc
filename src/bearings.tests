import ./helpers { room }
import ./reader

fn headings(text: Str) -> Text {
  sheet = reader.parse(text)
  bearings = find(sheet, sheet.readings().turns, sheet.all_rooms())
  bearings.filter_map(bearing => bearing?.along).map(heading => heading.name[..1]).join("")
}

const hall = "1r 1r 1r 1r"

expect headings(room("Hall", "1r 1r 1r 1l 1r 1r")) == "eswnwn"
expect headings(room("Hall", "1l 1l 1l 1l")) == "enws"

expect headings(room("Hall", each("1r 1r 1r 1l", "1r 1r 1r", "1r 1r 1r 1r 1r 1r"))) fails Fault {
  problem: :wrong_turns(0),
  ..,
}

test "a door turns the next room to face this one, whichever way it was walked" {
  first = room("Hall", hall, ["door d on B at 0 width 1 thickness 1"])
  door = ["door d on A at 0 width 1"]
  expect headings(first + room("Bath", "1r 1r 1r 1r", door)) == "eswn" + "nesw"
  expect headings(first + room("Bath", "1l 1l 1l 1l", door)) == "eswn" + "senw"
}

test "two doors can't turn a room two ways" {
  door_d = "door d on A at 0 width 1 thickness 1"
  text = room("Hall", hall, [door_d, "door e on B at 0 width 1 thickness 1"])
    + room("Bath", hall, [door_d, "door e on D at 0 width 1"])
  expect headings(text) fails Fault { problem: :door_faces_away(_), .. }
}
