// Doors whose place on a wall isn't known. The rooms behind such a door can slide along the wall,
// but only as far as the door stays on it, and that may not be far enough to avoid an overlap.
part of layout

// From `low` to `high`, along one axis.
data Stretch { low: Int, high: Int }

// A rectangle of a room's floor, as it lies along a wall and across it.
data Strip { room: Size, along: Stretch, across: Stretch }

fn strips(rooms: [PlacedRoom], piece: Piece, is_horizontal: Bool) -> List<Strip> {
  rooms.filter(placed => placed.piece == piece).flat_map(placed => {
    placed.floor.tiles.map(tile => {
      x = Stretch { low: tile.left, high: tile.right }
      y = Stretch { low: tile.top, high: tile.bottom }
      (along, across) = if is_horizontal { (x, y) } else { (y, x) }
      Strip { room: placed.room, along, across }
    })
  })
}

// Two rooms overlap if the far one slides by more than `shifts.low` and less than `shifts.high`.
// `depth` is how far either would have to move across the wall to pass the other.
data Clash { shifts: Stretch, depth: Int, rooms: [Size; 2] }

fn clashes(near_strips: [Strip], far_strips: [Strip]) -> List<Clash> {
  var found = List<Clash>()
  for near in near_strips {
    for far in far_strips {
      depth = min(far.across.high - near.across.low, near.across.high - far.across.low)
      if depth <= 0 { continue }
      shifts = Stretch {
        low: near.along.low - far.along.high,
        high: near.along.high - far.along.low,
      }

      found.push(Clash { shifts, depth, rooms: [near.room, far.room] })
    }
  }

  found
}

// Where the door's lower jamb can be, in the coordinates of the room on this side.
fn Frame.jamb_range(self, side: Side) -> Stretch {
  wall = @sheet.walls[side.wall]
  (low, high) = @jambs(side.opening)
  (start, end, jamb) = (@ties.place(wall.previous), @ties.place(wall.next), @ties.place(low))
  if jamb.group == start.group {
    return Stretch { low: jamb.coordinate, high: jamb.coordinate }
  }

  width = @ties.distance(low, high) else 0
  Stretch {
    low: min(start.coordinate, end.coordinate) - @sheet.tolerance,
    high: max(start.coordinate, end.coordinate) + @sheet.tolerance - width,
  }
}

// Fails if the two pieces that this door joins would overlap wherever it is. Given some rooms, and
// whether it's their horizontal walls that matter, `leeway_among` says how far off those may be.
fn Frame.check_slide(
  self,
  placed: [PlacedRoom],
  door: Size,
  leeway_among: fn([Size], Bool) -> Int,
) {
  (front, back) = (@sheet.front_of(door), @sheet.back_of(door) else return)
  if @ties.distance(front.wall, back.wall) is none { return }
  if @ties.distance(@sheet.walls[front.wall].next, @sheet.walls[back.wall].next) is not none {
    return
  }

  near = placed.first_where(one => one.room == @sheet.room_of(front)) else return
  far = placed.first_where(one => one.room == @sheet.room_of(back)) else return

  is_horizontal = @bearing(front.wall).along.is_horizontal()
  found = clashes(
    strips(placed, near.piece, is_horizontal),
    strips(placed, far.piece, is_horizontal),
  ).filter(clash => clash.depth > leeway_among(clash.rooms, is_horizontal))
  (near_range, far_range) = (@jamb_range(front), @jamb_range(back))

  // The far piece starts at one end of its travel, and moves past whatever is in its way.
  var shift = near_range.low - far_range.high, rooms: List<Size> = [near.room, far.room]
  for clash in found.sorted_by(clash => clash.shifts.low) {
    if not (clash.shifts.low < shift < clash.shifts.high) { continue }
    rooms.extend(clash.rooms)
    leeway = leeway_among(rooms, not is_horizontal)
    if shift - clash.shifts.low <= leeway { continue }
    shift = clash.shifts.high
    if shift - leeway > near_range.high - far_range.low {
      (low, high) = @jambs(door)
      fail @fault(:no_place(door), rooms.flat_map(room => @sheet.rooms[room].walls) + [low, high])
    }
  }
}
