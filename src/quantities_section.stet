// The section that --quantities adds.
part of report

pub fn quantities_section(sheet: Sheet, quantities: Quantities) -> Text {
  var text = "QUANTITIES\n\n"
  for index, room in sheet.rooms {
    text.add(figures_line(room.name, quantities.rooms[index], sheet.unit))
  }

  text.add(figures_line("Total", quantities.total, sheet.unit))
  missing = without_height(sheet)
  if not missing.is_empty() { text.add("\n") }
  for (line, name) in missing { text.add("No height: {name} (line {line})\n") }
  text
}

// A floor is rounded just as the area in the room's heading is, so that the two agree.
fn figures_line(name: Str, figures: Figures, unit: Unit) -> Text {
  floor = figure(figures.floor, unit.area_name, area => unit.area_number(F64(area)))
  skirting = figure(figures.skirting, unit.length_name, length => unit.length_number(length))
  walls = figure(figures.walls, unit.area_name, area => unit.exact_area_number(area))
  "{name}: floor {floor}, skirting {skirting}, walls {walls}\n"
}

fn figure(interval: Interval?, unit_name: Str, number: fn(i128) -> Text) -> Text {
  known = interval else return "?"
  (low, high) = (number(known.low), number(known.high))
  if low == high { "{low} {unit_name}" } else { "{low} to {high} {unit_name}" }
}

// Returns the line and the name of each. One height would serve both sides of a door, so it's named
// just where it first comes.
fn without_height(sheet: Sheet) -> List<(Int, Text)> {
  rooms = sheet.rooms.filter(room => room.height is none).map(room => (room.line, room.name))
  openings = sheet.openings.filter_map(opening => {
    front = sheet.sides[opening.front]
    if sheet.height_source(front).height is not none { return none }
    (front.line, "{wall_room(sheet, front.wall)}, {opening.label()}")
  })

  (rooms + openings).sorted()
}
