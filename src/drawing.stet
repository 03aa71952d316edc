// Draws the plan as an SVG picture, with each dimension written inside its room.
import markup
import ./amounts { show }
import ./bearings { Bearing }
import ./changes
import ./diagnosis { Diagnosis }
import ./geometry { Heading, Point }
import ./plans { PlacedRoom, Plan }
import ./sheets { Sheet, Side }

// These are in pixels. The scale makes a room of average area `typical_room` across.
const typical_room = 400.0
const margin = 40.0
const outer_wall = 12.0
const opening_inset = 10.0
const wall_inset = 28.0
const widest_lane = 14.0
const narrowest_lane = 6.0
const name_height = 50.0
const legend_width = 720.0
const legend_height = 70.0

const glass = "#a8dcf5"

// How far a number on the plan can be trusted.
table Mark | color: Str | meaning: Str {
  measured | "#333333"  | "as written"
  doubtful | "#c9281c"  | "measure again"
  derived  | "#1763b8"  | "filled in, or moved within the tolerance"
}

data Pixel { x: F64, y: F64 }

fn Pixel.moved(self, heading: Heading, distance: F64) -> Pixel {
  Pixel { x: @x + F64(heading.dx) * distance, y: @y + F64(heading.dy) * distance }
}

fn Pixel.toward(self, other: Pixel, part: F64) -> Pixel {
  Pixel { x: @x + (other.x - @x) * part, y: @y + (other.y - @y) * part }
}

// How much further this is in one direction than the other pixel is.
fn Pixel.beyond(self, other: Pixel, heading: Heading) -> F64 {
  (@x - other.x) * F64(heading.dx) + (@y - other.y) * F64(heading.dy)
}

fn Pixel.coordinates(self) -> Text { "{@x.to_fixed(1)},{@y.to_fixed(1)}" }

fn point_list(pixels: [Pixel]) -> Text { pixels.map(pixel => pixel.coordinates()).join(" ") }

// The layers are listed from the bottom up. A wall is a thick stroke whose inner half the floor
// hides.
type Canvas {
  sheet: read Sheet,
  plan: read Plan,
  marks: List<Mark>,
  scale: F64,
  wall_layer: List<Html> = [],
  floor_layer: List<Html> = [],
  label_layer: List<Html> = [],
}

pub fn draw(sheet: Sheet, diagnosis: Diagnosis) -> Text {
  plan = diagnosis.plan
  var canvas = Canvas { sheet, plan, marks: marks(sheet, diagnosis), scale: scale(plan) }
  var left = margin, bottom = margin
  for piece in plan.pieces() {
    bounds = geometry.bounds(piece.flat_map(placed => placed.floor.points))
    origin = Pixel { x: left - canvas.pixels(bounds.left), y: margin - canvas.pixels(bounds.top) }
    for placed in piece { canvas.add_room(placed, origin) }
    left += canvas.pixels(bounds.right - bounds.left) + 2.0 * margin
    bottom = max(bottom, 2.0 * margin + canvas.pixels(bounds.bottom - bounds.top))
  }

  width = max(left - margin, legend_width).to_fixed(0)
  height = (bottom + legend_height).to_fixed(0)
  picture: Html = """
    <svg xmlns="http://www.w3.org/2000/svg" viewBox="0 0 {width} {height}" font-family="sans-serif">
    <rect width="{width}" height="{height}" fill="white"/>
    {canvas.wall_layer}{canvas.floor_layer}{canvas.label_layer}{legend(sheet, plan, bottom)}</svg>

    """
  picture.xml()
}

fn scale(plan: Plan) -> F64 {
  if plan.rooms.is_empty() { return 1.0 }
  typical_room / (plan.rooms.sum(placed => placed.floor.area()) / F64(plan.rooms.size)).sqrt()
}

// A turn has no number of its own, so it marks the wall that it ends.
fn marks(sheet: Sheet, diagnosis: Diagnosis) -> List<Mark> {
  var found = List.filled(sheet.measurements.size, Mark.measured)
  for index in changes.changed_lengths(sheet, diagnosis.plan) { found[index] = :derived }
  for entry in diagnosis.doubts() {
    match entry {
      :length(measurement) => found[measurement] = :doubtful
      :turn(wall) => found[sheet.walls[wall].length] = :doubtful
    }
  }

  found
}

fn legend(sheet: Sheet, plan: Plan, top: F64) -> Html {
  var keys = List<Html>(), notes = "Lengths are in {sheet.unit.name}."
  baseline = (top + 36.0).to_fixed(1)
  for index, mark in Mark.all {
    x = margin + 150.0 * F64(index)
    keys.push(
      "<text x='{x}' y='{baseline}' font-size='13' fill='{mark.color}'>■ {mark.meaning}</text>\n"
    )
  }

  if sheet.openings.any(opening => opening.kind is :window) {
    corner = Pixel { x: legend_width - 90.0, y: top + 37.0 }
    keys.push(pane(corner, corner.moved(:east, 24.0), :north))
    keys.push("<text x='{corner.x + 30.0}' y='{baseline}' font-size='13'>window</text>\n")
  }

  if plan.pieces().size > 1 { notes.add(" Nothing fixes the pieces to each other.") }
  missing = sheet.rooms.size - plan.rooms.size
  if missing > 0 {
    notes.add(" Not drawn: {missing.with_noun("room")}, as the report explains.")
  }

  """
    <text x="{margin}" y="{(top + 14.0).to_fixed(1)}" font-size="13">{notes}</text>
    {keys}

    """
}

// A door is a break in the wall, but a window is glass in a frame, with a line down its middle.
fn pane(near: Pixel, far: Pixel, outward: Heading) -> Html {
  frame = [near, far, far.moved(outward, outer_wall), near.moved(outward, outer_wall)]
  middle = [near, far].map(end => end.moved(outward, outer_wall / 2.0))
  """
    <polygon points='{point_list(frame)}' fill='{glass}' stroke='black'/>
    <polyline points='{point_list(middle)}' stroke='black'/>

    """
}

fn Canvas.pixels(self, length: Int) -> F64 { F64(length) * @scale }

fn Canvas.add_room(edit self, placed: PlacedRoom, origin: Pixel) {
  room = @sheet.rooms[placed.room]
  corners = placed.floor.points.map(point => @locate(point, origin))
  outline = point_list(corners[1..])
  stroke = 2.0 * outer_wall
  @wall_layer.push("<polygon points='{outline}' stroke='#3b3f45' stroke-width='{stroke}'/>\n")
  @add_floor(corners[1..], "#faf6ec")
  for at, wall in room.walls { @add_wall(wall, corners, at) }
  for diagonal in @sheet.diagonals {
    from = room.walls.find(diagonal.from) else continue
    to = room.walls.find(diagonal.to) else continue
    @add_line(corners[from], corners[to], @marks[diagonal.length], "5 5")
    @add_number(diagonal.length, "", corners[from].toward(corners[to], 0.27), :east, 12)
  }

  roomiest = placed.floor.tiles.max_by(tile => min(tile.right - tile.left, tile.bottom - tile.top))
    else panic("a floor has a tile")
  center = @locate(Point { x: roomiest.left, y: roomiest.top }, origin)
    .toward(@locate(Point { x: roomiest.right, y: roomiest.bottom }, origin), 0.5)
  @add_text(room.name, center.moved(:north, 10.0), :east, 17, :measured)
  @add_text(
    @sheet.unit.show_area(placed.floor.area()),
    center.moved(:south, 10.0),
    :east,
    12,
    :measured,
  )
}

fn Canvas.locate(self, point: Point, origin: Pixel) -> Pixel {
  Pixel { x: origin.x + @pixels(point.x), y: origin.y + @pixels(point.y) }
}

// The wall runs from the room's corner `at` to the next. Its openings are all measured from its
// start, so each distance has a lane of its own, and the wall's length goes beyond them.
fn Canvas.add_wall(edit self, index: Size, corners: [Pixel], at: Size) {
  wall = @sheet.walls[index]
  bearing = @plan.bearings[index] else panic("a placed room's walls have bearings")
  start = corners[at]

  // A door or a window whose place isn't known is left out.
  sides = wall.sides
    .map(side => @sheet.sides[side])
    .filter(side => [side.offset, side.width].all(one => @plan.lengths[one] is not none))
    .sorted_by(side => @known_length(side.offset))
  extra_lanes = F64(max(sides.size - 1, 0))
  depth =
    corners.map(corner => corner.beyond(start, bearing.inward)).max() else panic("it has corners")

  // The lanes close up in a narrow room, to keep clear of the name in its middle.
  spare = (depth - name_height) / 2.0 - wall_inset
  lane = (spare / max(extra_lanes, 1.0)).clamp(narrowest_lane, widest_lane)
  inset = wall_inset + extra_lanes * lane
  @add_dimension(wall.length, "{wall.name}=", start, corners[at + 1], bearing, inset, 13)
  for place, side in sides {
    @add_opening(side, start, bearing, opening_inset + F64(place) * lane)
  }
}

fn Canvas.known_length(self, measurement: Size) -> Int {
  @plan.lengths[measurement] else panic("only a known length is drawn")
}

fn Canvas.add_opening(edit self, side: Side, corner: Pixel, bearing: Bearing, distance_inset: F64) {
  thickness = @sheet.sides_of(side.opening)
    .filter_map(one => one.thickness)
    .first_where(one => @plan.lengths[one] is not none)
  near = corner.moved(bearing.along, @pixels(@known_length(side.offset)))
  far = near.moved(bearing.along, @pixels(@known_length(side.width)))
  depth = if thickness is some(known) { @pixels(@known_length(known)) } else { outer_wall }
  match @sheet.openings[side.opening].kind {
    :door => @add_floor(
      [near, far, far.moved(bearing.inward, -depth), near.moved(bearing.inward, -depth)],
      "#e9d9b4",
    )
    :window => @floor_layer.push(pane(near, far, bearing.inward.turned(2)))
  }

  @add_dimension(side.width, "", near, far, bearing, opening_inset, 10)
  @add_dimension(side.offset, "", corner, near, bearing, distance_inset, 10)

  // This leads from the end of the distance back to its jamb.
  @add_line(near, near.moved(bearing.inward, distance_inset), @marks[side.offset], "none")
  if thickness is some(known) and side.thickness == known {
    middle = near.toward(far, 0.5).moved(bearing.inward, -depth / 2.0)
    @add_number(known, "wall ", middle, bearing.along, 9)
  }
}

// Draws a line inside the room, with a tick at each end and its length in the middle.
fn Canvas.add_dimension(
  edit self,
  measurement: Size,
  prefix: Str,
  start: Pixel,
  end: Pixel,
  bearing: Bearing,
  inset: F64,
  font_size: Int,
) {
  mark = @marks[measurement]
  (from, to) = (start.moved(bearing.inward, inset), end.moved(bearing.inward, inset))
  @add_line(from, to, mark, "none")
  for tip in [from, to] {
    @add_line(tip.moved(bearing.inward, -4.0), tip.moved(bearing.inward, 4.0), mark, "none")
  }

  @add_number(measurement, prefix, from.toward(to, 0.5), bearing.along, font_size)
}

fn Canvas.add_number(
  edit self,
  measurement: Size,
  prefix: Str,
  at: Pixel,
  along: Heading,
  font_size: Int,
) {
  @add_text(prefix + show(@known_length(measurement)), at, along, font_size, @marks[measurement])
}

fn Canvas.add_floor(edit self, corners: [Pixel], color: Str) {
  @floor_layer.push("<polygon points='{point_list(corners)}' fill='{color}'/>\n")
}

fn Canvas.add_line(edit self, from: Pixel, to: Pixel, mark: Mark, dashes: Str) {
  points = "{from.coordinates()} {to.coordinates()}"
  @floor_layer.push(
    "<polyline points='{points}' stroke='{mark.color}' stroke-opacity='0.45' stroke-dasharray='{dashes}'/>\n"
  )
}

// The text has a halo in the floor's color, which hides the lines behind it.
fn Canvas.add_text(edit self, text: Str, at: Pixel, along: Heading, font_size: Int, mark: Mark) {
  angle = if along.is_horizontal() { 0 } else { -90 }
  @label_layer.push("""
    <text transform="translate({at.coordinates()}) rotate({angle})" y="0.35em" font-size="{font_size}"
      text-anchor="middle" fill="{mark.color}" stroke="#faf6ec" stroke-width="3" paint-order="stroke">{text}</text>

    """)
}
