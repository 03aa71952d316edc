// What the renovator wrote down. Rooms, walls, openings and measurements refer to each other by
// their positions in the Sheet's lists.
import ./amounts { Amount, Unit, thousandth }

pub table Turn | quarters: Int {
  left         | -1
  right        | 1
}

pub fn Turn.reversed(self) -> Turn {
  if self is :left { :right } else { :left }
}

// One number on the sheet. It has no value if it's written as "?".
pub data Measurement { room: Size, label: Text, line: Int, written: Text, value: Amount? }

// The report gives feet and fractions as decimal inches, and anything else just as it's written.
pub fn Measurement.shown(self) -> Text {
  if @value is some(length) and amounts.is_imperial(@written) { return amounts.show(length) }
  @written
}

// `height` is the room's own, or else the ceiling's.
pub data Room { name: Text, line: Int, height: Amount?, walls: List<Size> = [] }

// `turn` is the turn at the wall's far end, onto the next wall. `sides` are those of the doors
// and windows in it, in the sheet's order.
pub data Wall {
  room: Size,
  name: Text,
  line: Int,
  previous: Size,
  next: Size,
  length: Size,
  turn: Turn,
  sides: List<Size> = [],
}

// Runs between the corners at which two walls of one room start.
pub data Diagonal { from: Size, to: Size, length: Size }

// An opening as it was measured from one room. `offset` runs from the wall's start to the nearer
// jamb. `height` is just what's written on this side.
pub data Side {
  opening: Size,
  line: Int,
  wall: Size,
  offset: Size,
  width: Size,
  thickness: Size?,
  height: Amount?,
}

pub type OpeningKind = door | window

// A door or a window. Only a door can have a `back`, and so join two rooms. One without leads out
// of the measured rooms, and the layout treats it just as it does a window.
pub data Opening { kind: OpeningKind, name: Text, front: Size, back: Size? = none }

pub data Sheet {
  unit: Unit,
  tolerance: Amount,
  rooms: List<Room> = [],
  walls: List<Wall> = [],
  diagonals: List<Diagonal> = [],
  openings: List<Opening> = [],
  sides: List<Side> = [],
  measurements: List<Measurement> = [],
}

pub fn Opening.label(self) -> Text { "{@kind.name} {@name}" }

pub fn Sheet.front_of(self, opening: Size) -> Side { @sides[@openings[opening].front] }

pub fn Sheet.back_of(self, opening: Size) -> Side? { @sides[try @openings[opening].back] }

pub fn Sheet.sides_of(self, opening: Size) -> List<Side> {
  if @back_of(opening) is some(back) { [@front_of(opening), back] } else { [@front_of(opening)] }
}

// Returns the side whose height serves this one. A known height serves both of a door's rooms,
// unless each gives one.
pub fn Sheet.height_source(self, side: Side) -> Side {
  if side.height is not none { return side }
  @sides_of(side.opening).first_where(other => other.height is not none) else side
}

// Parts of the tolerance are rounded to a multiple of this, so that sharing gives lengths a fourth
// decimal only on a sheet that has one.
pub fn Sheet.grain(self) -> Int {
  if @tolerance % thousandth == 0 { thousandth } else { 1 }
}

// This many halves of the tolerance, rounded toward 0.
pub fn Sheet.tolerance_halves(self, count: Int) -> Int {
  count * @tolerance / (2 * @grain()) * @grain()
}

pub fn Sheet.room_of(self, side: Side) -> Size { @walls[side.wall].room }

// The value of each measurement and the turn of each wall, which a correction may change.
pub data Readings { lengths: List<Amount?>, turns: List<Turn> }

pub fn Sheet.readings(self) -> Readings {
  Readings {
    lengths: @measurements.map(measurement => measurement.value),
    turns: @walls.map(wall => wall.turn),
  }
}

// Something on the sheet that could be wrong.
pub type Entry = length(measurement: Size) | turn(wall: Size)

// The readings if this one is wrong. A length is then unknown, and a turn goes the other way.
pub fn Readings.without(self, entry: Entry) -> Readings {
  var rest = copy self
  match entry {
    :length(measurement) => rest.lengths[measurement] = none
    :turn(wall) => rest.turns[wall] = @turns[wall].reversed()
  }

  rest
}

pub fn Sheet.all_rooms(self) -> List<Size> { List.filled_by(@rooms.size, room => room) }
