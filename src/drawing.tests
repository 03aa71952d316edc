import random
import ./helpers { between, room, wall_name }
import ./reader

fn picture_of(text: Str) -> Text {
  sheet = reader.parse(text)
  draw(sheet, diagnosis.diagnose(sheet))
}

// Returns the mark of the first label with this text.
fn mark_of(picture: Str, label: Str) -> Mark? {
  (before, rest) = picture.cut_text(">{label}</text>")
  _ = try rest
  tag = try before.cut_last('<').1
  Mark.all.first_where(mark => tag.contains(mark.color))
}

test "a room is drawn to scale" {
  expect picture_of(room("R", "400r 100r 400r 100r"))
    .contains("840.0,40.0 840.0,240.0 40.0,240.0 40.0,40.0")
}

test "each length is labeled, and marked if it isn't as written" {
  extras = ["diagonal A C 509.7", "door d on A at 25 width 80"]
  picture = picture_of(room("R", "412r 300r 421r ?r", extras))
  expect mark_of(picture, each("A=412", "B=300", "509.7", "25", "80")) == :measured
  expect mark_of(picture, "C=412") == :doubtful
  expect mark_of(picture, "D=300") == :derived
}

test "feet and fractions are labeled in inches with decimals" {
  picture = picture_of("units inches\n" + room("R", "12'5-1/16r 9'r ?r 108\"r"))
  expect mark_of(picture, each("A=149.0625", "B=108", "D=108")) == :measured
  expect mark_of(picture, "C=149.0625") == :derived
}

test "a length that stands in the way of a correction is marked" {
  hall = room("Hall", "400r 200r 180l 300r 220r 500r", ["door d on D at 150 width 80 thickness 10"])
  bath = room("Bath", "200r 543r 200r 534r", ["door d on D at 130 width 80"])
  expect mark_of(picture_of(hall + bath), "150") == :doubtful
}

expect picture_of(room("<b>&", "4r 3r 4r 3r")).contains(">&lt;b&gt;&amp;</text>")
expect picture_of(room("R", "?r 3r ?r 3r")).contains("Not drawn: 1 room")

test "a name that XML can't hold doesn't spoil the picture" {
  name = "a{each("\u{fffe}", "\u{ffff}")}b"
  expect picture_of(room(name, "4r 3r 4r 3r")).contains(">a\u{fffd}b</text>")
}

test "a window is glass where a door is a break in the wall, and is in the legend" {
  window = picture_of(room("R", "400r 100r 400r 100r", ["window w on A at 25 width 80"]))
  door = picture_of(room("R", "400r 100r 400r 100r", ["door d on A at 25 width 80"]))
  opening = "<polygon points='90.0,40.0 250.0,40.0 250.0,28.0 90.0,28.0'"
  expect window.contains("{opening} fill='{glass}'") and not window.contains("#e9d9b4")
  expect door.contains("{opening} fill='#e9d9b4'") and not door.contains(glass)
  expect mark_of(window, each("25", "80")) == :measured
  expect window.contains(">window</text>") and not door.contains("window")
}

fn pixel_of(coordinates: Str) -> Pixel {
  [x, y] = coordinates.split(',').filter_map(word => word.to_float()) else panic("it's a pair")
  Pixel { x, y }
}

fn Pixel.distance(self, other: Pixel) -> F64 { (@x - other.x).hypot(@y - other.y) }

// The points of each shape that has this tag.
fn shapes(picture: Str, tag: Str) -> List<List<Pixel>> {
  picture.split_text("<{tag} points='")
    .list()[1..]
    .map(rest => rest.cut('\'').0.words().map(pair => pixel_of(pair)))
}

// The numbers that stand by themselves, which are the distances and the widths.
fn numbers(picture: Str) -> List<(Int, Pixel)> {
  picture.split_text("translate(")
    .list()[1..]
    .filter_map(rest => (try between(rest, ">", "<").to_int(), pixel_of(rest.cut(')').0)))
}

// In a room of 420 by 300, this distance is written in the middle of a line that runs from the
// wall's start to its opening. No other line runs along that one, so it can't be read as a pier.
fn check_runs_from_corner(picture: Str, wall: Int, distance: Int) {
  corners = shapes(picture, "polygon")[0]
  (start, end) = (corners[(wall + 3) % 4], corners[wall])
  length = F64(distance) * corners[3].distance(corners[0]) / 420.0
  (_, label) = numbers(picture).first_where(((number, _)) => number == distance)
    else panic("{distance} isn't in the picture")

  // The lines that are level with the label, by how far along the wall their ends are. One with no
  // number in its middle only marks a jamb in the next wall.
  (dx, dy) = ((end.x - start.x) / start.distance(end), (end.y - start.y) / start.distance(end))
  level = shapes(picture, "polyline")
    .filter(line => line.all(at => ((at.x - label.x) * dy - (at.y - label.y) * dx).abs() < 1.0))
    .filter(
      line => numbers(picture).any(((_, at)) => at.distance(line[0].toward(line[1], 0.5)) < 0.5)
    )
    .map(line => line.map(at => (at.x - start.x) * dx + (at.y - start.y) * dy))
  own = level.filter(ends => ends[0] < length - 0.5)
  expect own.size == 1 and own[0][0].abs() < 0.5 and (own[0][1] - length).abs() < 0.5
  expect (((label.x - start.x) * dx + (label.y - start.y) * dy) - length / 2.0).abs() < 0.5
}

test "the distance to a wall's second window can't be taken for the pier" {
  windows = ["window w on A at 50 width 110", "window v on A at 250 width 110"]
  check_runs_from_corner(picture_of(room("R", "420r 300r 420r 300r", windows)), 0, each(250, 50))
}

test "every distance runs from its corner, whatever else is in the wall" (seed: u32) {
  var rng = random.new(seed), lines = List<Text>(), distances = List<(Int, Int)>()
  for wall in 0..4 {
    for slot in rng.sample([0, 1, 2, 3, 4, 5], rng.below(7)) {
      // No two distances are the same, and none is a width.
      distance = 48 * slot + 4 * rng.below(3) + wall + 1
      kind = if rng.chance(0.5) { "door" } else { "window" }
      lines.push("{kind} d{distance} on {wall_name(wall)} at {distance} width 30")
      distances.push((wall, distance))
    }
  }

  walls = if rng.chance(0.5) { "420r 300r 420r 300r" } else { "420l 300l 420l 300l" }
  picture = picture_of(room("R", walls, lines.map(line => line[..])))
  for (wall, distance) in distances { check_runs_from_corner(picture, wall, distance) }
}
