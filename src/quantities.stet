// How much flooring, skirting and paint a plan takes.
import ./intervals { Interval, covers, exactly, hull, total }
import ./plans { Plan }
import ./sheets { Sheet, Side }

// These are lengths, or products of two lengths. One that's unknown is none.
pub data Figures { floor: Interval?, skirting: Interval?, walls: Interval? }

pub data Quantities { rooms: List<Figures>, total: Figures }

spec fn Figures.covers(self, other: Figures) -> Bool {
  covers(@floor, other.floor) and covers(@skirting, other.skirting) and covers(@walls, other.walls)
}

pub spec fn Quantities.covers(self, other: Quantities) -> Bool {
  @total.covers(other.total)
    and @rooms.size == other.rooms.size
    and every at, figures in @rooms { figures.covers(other.rooms[at]) }
}

fn Figures.joined(self, other: Figures) -> Figures {
  Figures {
    floor: hull(@floor, other.floor),
    skirting: hull(@skirting, other.skirting),
    walls: hull(@walls, other.walls),
  }
}

// The totals are widened by themselves, since a correction may add to one room what it takes from
// another.
pub fn Quantities.joined(self, other: Quantities) -> Quantities {
  require @rooms.size == other.rooms.size
  claim result.covers(self) and result.covers(other)

  rooms = List.filled_by(@rooms.size, at => @rooms[at].joined(other.rooms[at]))
  Quantities { rooms, total: @total.joined(other.total) }
}

// The area of each room that's on a plan, and the length of each measurement that's known.
pub data Sizes { floors: List<Interval?>, lengths: List<Interval?> }

pub fn sizes_on(plan: Plan, sheet: Sheet) -> Sizes {
  var floors = List<Interval?>.filled(sheet.rooms.size, none)
  for placed in plan.rooms {
    area = placed.floor.tiles.sum(tile => i128(tile.right - tile.left) * (tile.bottom - tile.top))
    floors[placed.room] = exactly(area)
  }

  Sizes { floors, lengths: plan.lengths.map(length => length.map(drawn => exactly(drawn))) }
}

pub fn tally(sheet: Sheet, sizes: Sizes) -> Quantities {
  claim (result.total.floor is none) == any room in result.rooms { room.floor is none }
  claim (result.total.skirting is none) == any room in result.rooms { room.skirting is none }
  claim (result.total.walls is none) == any room in result.rooms { room.walls is none }

  rooms = List.filled_by(sheet.rooms.size, room => figures_of(room, sheet, sizes))
  sums = Figures {
    floor: total(rooms.map(figures => figures.floor)),
    skirting: total(rooms.map(figures => figures.skirting)),
    walls: total(rooms.map(figures => figures.walls)),
  }

  Quantities { rooms, total: sums }
}

pub fn all_unknown(sheet: Sheet) -> Quantities {
  Quantities { rooms: List.filled(sheet.rooms.size, unknown), total: unknown }
}

const unknown = Figures { floor: none, skirting: none, walls: none }

fn figures_of(index: Size, sheet: Sheet, sizes: Sizes) -> Figures {
  room = sheet.rooms[index]
  floor = sizes.floors[index] else return unknown
  around =
    total(room.walls.map(wall => sizes.lengths[sheet.walls[wall].length])) else return unknown
  var widths = List<Interval?>(), areas = List<Interval?>()
  for wall in room.walls {
    for at in sheet.walls[wall].sides {
      side = sheet.sides[at]
      if sheet.openings[side.opening].kind is :door { widths.push(sizes.lengths[side.width]) }
      areas.push(area_of(side, sheet, sizes))
    }
  }

  Figures {
    floor,
    skirting: total(widths).map(doors => around.less(doors)),
    walls: if room.height is some(height) and total(areas) is some(holes) {
      around.times(height).less(holes)
    } else {
      none
    },
  }
}

fn area_of(side: Side, sheet: Sheet, sizes: Sizes) -> Interval? {
  (try sizes.lengths[side.width]).times(try sheet.height_source(side).height)
}
