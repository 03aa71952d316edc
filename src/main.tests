// These tests run the real main on a simulated machine.
import random
import server/scenarios {
  CommandResult, read_file, read_file_bytes, run_command, start_command, write_file,
}
import ./helpers { room }

fn with_tool(scene: fn()) {
  sound = room("Hall", "400r 300r 400r 300r")
  files: [(Str, [u8])] = [("sound", sound.bytes), ("bad", "room Hall\nwall A")]
  scenarios.run(main, autostart: false, files: files, scene)
}

test "prints the plan, and each length that isn't as written" with scenarios {
  hall = room("Hall", "401r ?r 400r 300r", ["door d on B at 20 width 80 thickness 10"])
  bath = room("Bath", "200r 350r 200r 350r", ["door d on D at 210 width 80"])
  check_report(hall + bath, 0, """
    PLAN, in cm

    Hall: 12.00 m², wall A starts at 0 east, 40 south
      wall A               400  east
      wall B               300  south
      wall C               400  west
      wall D               300  north
      distance to door d    20
      width of door d       80
      thickness at door d   10

    Bath: 7.00 m², wall A starts at 410 east, 0 south
      wall A              200  east
      wall B              350  south
      wall C              200  west
      wall D              350  north
      distance to door d  210
      width of door d      80

    CHANGED FROM THE SHEET

      Hall, wall A (line 2)  401 -> 400  within the tolerance
      Hall, wall B (line 3)  ? -> 300    filled in

    MEASURE AGAIN: nothing

    """)
}

test "three walls share a gap of 3" with scenarios {
  sheet = room("Living", "466r 540r 309r 140l 154r 400r")
  check_report(sheet, 0, """
    PLAN, in cm

    Living: 22.94 m², wall A starts at 0 east, 0 south
      wall A  465  east
      wall B  540  south
      wall C  310  west
      wall D  140  north
      wall E  155  west
      wall F  400  north

    CHANGED FROM THE SHEET

      Living, wall A (line 2)  466 -> 465  within the tolerance
      Living, wall C (line 4)  309 -> 310  within the tolerance
      Living, wall E (line 6)  154 -> 155  within the tolerance

    MEASURE AGAIN: nothing

    """)
}

fn hall_and_study(first_offset: Int) -> Text {
  hall = room("Hall", "400r 300r 400r 300r", [
    "door x on B at {first_offset} width 80 thickness 10",
    "door y on B at 149 width 80 thickness 10",
  ])
  doors = ["door x on A at 19 width 80", "door y on A at 151 width 80"]
  hall + room("Study", "300l 200l 300l 200l", doors)
}

test "four distances to doors share a gap of 4, but not one of 5" with scenarios {
  sheet = hall_and_study(21)
  check_report(sheet, 0, """
    PLAN, in cm

    Hall: 12.00 m², wall A starts at 0 east, 0 south
      wall A               400  east
      wall B               300  south
      wall C               400  west
      wall D               300  north
      distance to door x    20
      width of door x       80
      thickness at door x   10
      distance to door y   150
      width of door y       80
      thickness at door y   10

    Study: 6.00 m², wall A starts at 410 east, 0 south
      wall A              300  south
      wall B              200  east
      wall C              300  north
      wall D              200  west
      distance to door x   20
      width of door x      80
      distance to door y  150
      width of door y      80

    CHANGED FROM THE SHEET

      Hall, distance to door x (line 6)    21 -> 20    within the tolerance
      Hall, distance to door y (line 7)    149 -> 150  within the tolerance
      Study, distance to door x (line 13)  19 -> 20    within the tolerance
      Study, distance to door y (line 14)  151 -> 150  within the tolerance

    MEASURE AGAIN: nothing

    """)
  with_tool(() => {
    expect run_command("-", input: hall_and_study(22)).exit_code == 1
  })
}

test "a correction fits if the walls can share what's left, but a misread length is exact"
    with scenarios {
  sheet = room("Living", "645r 540r 309r 140l 153r 400r")
  check_report(sheet, 1, """
    PLAN, in cm

    Living: 22.90 m², wall A starts at 0 east, 0 south
      wall A  464  east
      wall B  540  south
      wall C  310  west
      wall D  140  north
      wall E  154  west
      wall F  400  north

    CHANGED FROM THE SHEET

      Living, wall A (line 2)  645 -> 464  corrected
      Living, wall C (line 4)  309 -> 310  within the tolerance
      Living, wall E (line 6)  153 -> 154  within the tolerance

    MEASURE AGAIN

    1. Living, wall A (line 2) is 645, but the rest make it 462: a gap of 183.
       Any one of these corrections fits, and the plan uses the first:
         Living, wall A (line 2)  645 -> 465 (digits swapped); 462 (misread)
         Living, wall C (line 4)  309 -> 492 (misread)
         Living, wall E (line 6)  153 -> 336 (misread)

    """)
}

test "two walls can't share a gap of 3" with scenarios {
  sheet = room("Hall", "400r 300r 403r 300r")
  check_report(sheet, 1, """
    PLAN, in cm

    Hall: 12.09 m², wall A starts at 0 east, 0 south
      wall A  403  east
      wall B  300  south
      wall C  403  west
      wall D  300  north

    CHANGED FROM THE SHEET

      Hall, wall A (line 2)  400 -> 403  corrected

    MEASURE AGAIN

    1. Hall, wall C (line 4) is 403, but the rest make it 400: a gap of 3.
       Any one of these corrections fits, and the plan uses the first:
         Hall, wall A (line 2)  400 -> 403, 402, 404, 401, 405 (one digit wrong)
         Hall, wall C (line 4)  403 -> 400, 401, 402 (one digit wrong)

    """)
}

test "the longest wall takes up a gap that's within the tolerance" with scenarios {
  sheet = room("Living", "466r 540r 310r 140l 154r 400r")
  check_report(sheet, 0, """
    PLAN, in cm

    Living: 22.90 m², wall A starts at 0 east, 0 south
      wall A  464  east
      wall B  540  south
      wall C  310  west
      wall D  140  north
      wall E  154  west
      wall F  400  north

    CHANGED FROM THE SHEET

      Living, wall A (line 2)  466 -> 464  within the tolerance

    MEASURE AGAIN: nothing

    """)
}

test "a window that overlaps a door is a gap" with scenarios {
  openings = ["door front on A at 30 width 90", "window north on A at 100 width 120"]
  sheet = room("Hall", "400r 300r 400r 300r", openings)
  check_report(sheet, 1, """
    PLAN, in cm

    Hall: 12.00 m², wall A starts at 0 east, 0 south
      wall A                    400  east
      wall B                    300  south
      wall C                    400  west
      wall D                    300  north
      distance to door front    300
      width of door front        90
      distance to window north  100
      width of window north     120

    CHANGED FROM THE SHEET

      Hall, distance to door front (line 6)  30 -> 300  corrected

    MEASURE AGAIN

    1. In Hall, door front overlaps window north by 20.
       Any one of these corrections fits, and the plan uses the first:
         Hall, distance to door front (line 6)    30 -> 300, 3, 0.3, 0.03 (wrong unit or decimal point); 10 (one digit wrong); 0 (one digit too many); 230, 310, 301, 302, 303, 304, 305, 306, 307, 308, 309 (one digit left out)
         Hall, width of door front (line 6)       90 -> 9, 0.9, 0.09 (wrong unit or decimal point); 10, 20, 30, 40, 50, 60, 70 (one digit wrong)
         Hall, width of window north (line 7)     120 -> 1.2, 0.12 (wrong unit or decimal point)
         Hall, distance to window north (line 7)  100 -> 200, 120, 130, 140, 150, 160, 170, 180, 190 (one digit wrong)

    """)
}

test "a window that's taller than its room is refused" with scenarios {
  window = "window north on A at 200 width 120 height 1400"
  sheet = "height 250\n" + room("Hall", "400r 300r 400r 300r", [window])
  with_tool(() => {
    expect run_command("-", input: sheet) == CommandResult {
      exit_code: 2,
      stderr: "roomsketch: -:7: window north is 1400 high, but Hall is only 250\n",
    }
  })
}

test "each exit code" with scenarios {
  with_tool(() => {
    expect run_command("sound").exit_code == 0
    expect run_command("-", input: room("Hall", "4r 3r 4r 3l")).exit_code == 1
    expect run_command("-", input: room("Hall", "?r 3r ?r 3r")).exit_code == 1
    expect run_command("x")
      == CommandResult { exit_code: 2, stderr: "roomsketch: \"x\": no such file or folder\n" }
    expect run_command("bad") == CommandResult {
      exit_code: 2,
      stderr: "roomsketch: bad:2: expected wall NAME LENGTH left|right\n",
    }

    expect run_command("--help").stdout.contains("usage")
  })
}

test "--svg saves a drawing, but never over the sheet" with scenarios {
  with_tool(() => {
    expect run_command("sound --svg plan.svg") == run_command("sound")
    expect read_file("plan.svg") is some(picture) and picture.contains(">Hall</text>")
    expect run_command("sound --svg ./sound") == CommandResult {
      exit_code: 2,
      stderr: "roomsketch: --svg would overwrite the sheet, ./sound\n",
    }

    expect run_command("sound --svg nowhere/plan.svg").exit_code == 3
  })
}

test "--svg doesn't overwrite a sheet that came in on standard input" with scenarios {
  with_tool(() => {
    sheet = read_file("sound") else panic("the machine has this file")
    expect run_command("- --svg sound", input: sheet) == CommandResult {
      exit_code: 2,
      stderr: "roomsketch: --svg would overwrite the sheet, sound\n",
    }

    expect read_file("sound") == sheet
  })
}

test "--svg leaves another sheet alone, and replaces a picture" with scenarios {
  study = room("Study", "400r 300r 400r 300r")
  with_tool(() => {
    write_file("a.txt", study)
    write_file("b.txt", room("Bath", "200r 150r 200r 150r"))
    write_file("plan.svg", "<svg xmlns=\"http://www.w3.org/2000/svg\"></svg>\n")
    refused = run_command("--svg a.txt b.txt")
    expect refused.exit_code == 2 and refused.stdout == "" and refused.stderr.contains("a.txt")
    expect read_file("a.txt") == study

    expect run_command("a.txt --svg plan.svg") == run_command("a.txt")
    expect read_file("plan.svg") is some(picture) and picture.contains(">Study</text>")
  })
}

test "--svg doesn't overwrite a sheet of which only a part came in" with scenarios {
  walls = room("Study", "400r 300r 400r 300r")
  whole = walls + "window w on A at 50 width 110\n"
  with_tool(() => {
    write_file("a.txt", whole)
    expect run_command("- --svg a.txt", input: walls).exit_code == 2
    expect read_file("a.txt") == whole
  })
}

test "--svg replaces a file just if it's empty or a picture" (rest: List<u8>) with scenarios {
  before = concat([each("", "<svg", "<sv", " <svg", "<SVG", "<?xml", "\u{feff}<svg", "room"), rest])
  with_tool(() => {
    write_file("old.svg", before)
    run = run_command("sound --svg old.svg")
    if before.is_empty() or before.starts_with("<svg") {
      expect run == run_command("sound")
      expect read_file("old.svg") is some(picture) and picture.contains(">Hall</text>")
    } else {
      expect read_file_bytes("old.svg") == before
      expect run.exit_code == 2 and run.stdout == "" and run.stderr.contains("old.svg")
    }
  })
}

test "a reader that goes away ends the tool with 141" with scenarios {
  with_tool(() => {
    process = start_command("sound")
    process.close_output()
    expect process.wait_for_exit(1m) == 141
  })
}

const example: Str = embed "../examples/apartment.txt"

// Does all that the command does with a sheet that can be read. It mustn't panic or hang.
fn process(text: Str) {
  sheet = reader.parse(text) catch _ { return }
  found = diagnosis.diagnose(sheet)
  expect report.write(sheet, found).contains("MEASURE AGAIN: nothing") == found.is_settled()
  expect report.quantities_section(sheet, estimates.estimate(sheet, found)).contains("\nTotal: ")
  expect drawing.draw(sheet, found).ends_with("</svg>\n")
}

test "a damaged sheet is refused or diagnosed" (position: u16, new_byte: u8?) {
  var input = copy example.bytes
  index = Int(position) % input.size
  if new_byte is some(byte) { input[index] = byte } else { input.truncate(index) }
  process(input.utf8_lossy())
}

const odd_lengths: [Str] = ["?", "?", "0", "0.001", "1", "80", "300", "999999.999"]
const odd_inches: [Str] = ["1/16", "0.063", "0'", `6'8"`, "12'05", "83333'3-15/16"]

test "a sheet with odd lengths and turns is diagnosed" (seed: u32, edit_count: u8) {
  set_time_limit(120s)
  process_with_edits(example, odd_lengths, seed, edit_count)
}

test "a sheet with odd feet and fractions is diagnosed" (seed: u32, edit_count: u8) {
  set_time_limit(120s)
  in_inches = example.replace("units cm", "units inches")
  process_with_edits(in_inches, odd_lengths + odd_inches, seed, edit_count)
}

fn process_with_edits(text: Str, lengths: [Str], seed: u32, edit_count: u8) {
  var rng = random.new(seed)
  var lines = text.lines().map(line => line.words().map(word => Text(word)))
  for _ in 0..edit_count % 40 {
    edit words = lines[rng.below(lines.size)]
    if words.is_empty() { continue }
    edit word = words[rng.below(words.size)]
    if word == "right" { word = "left" }
    if word[0].is_digit() { word = lengths[rng.below(lengths.size)] }
  }

  process(lines.map(words => words.join(" ")).join("\n"))
}

// Checks all that the command prints for a sheet. If `expected` has the quantities, it also checks
// that --quantities adds just that section, and that --svg changes nothing in the report.
fn check_report(sheet: Str, exit_code: u8, expected: Str) {
  (report, quantities) = expected.cut_text("\nQUANTITIES")
  with_tool(() => {
    expect run_command("-", input: sheet) == CommandResult { exit_code, stdout: report }
    if quantities is none { return }
    expect run_command("- --quantities --svg a.svg", input: sheet)
      == CommandResult { exit_code, stdout: expected }
    expect run_command("- --svg b.svg", input: sheet) == CommandResult { exit_code, stdout: report }
    expect read_file("a.svg") == read_file("b.svg")
  })
}

test "--quantities lists what to order" with scenarios {
  sheet = """
    height 250
    room Hall
      wall A 400 right
      wall B 300 right
      wall C 400 right
      wall D 300 right
      door front on A at 30 width 90 height 210
      window north on A at 200 width 120 height 140
    """
  check_report(sheet, 0, """
    PLAN, in cm

    Hall: 12.00 m², wall A starts at 0 east, 0 south
      wall A                    400  east
      wall B                    300  south
      wall C                    400  west
      wall D                    300  north
      distance to door front     30
      width of door front        90
      distance to window north  200
      width of window north     120

    CHANGED FROM THE SHEET: nothing

    MEASURE AGAIN: nothing

    QUANTITIES

    Hall: floor 12.00 m², skirting 13.10 m, walls 31.43 m²
    Total: floor 12.00 m², skirting 13.10 m, walls 31.43 m²

    """)
}

test "a room has its own height, and a door's serves both its rooms" with scenarios {
  sheet = """
    height 250
    room Hall
      wall A 400 right
      wall B 300 right
      wall C 400 right
      wall D 300 right
      window north on A at 200 width 120 height 140
      door kitchen on B at 20 width 80 thickness 10 height 200
    room Kitchen
      height 230
      wall A 465 right
      wall B 540 right
      wall C 310 right
      wall D 140 left
      wall E ? right
      wall F 400 right
      door kitchen on F at 300 width 80
      window north on A at 100 width 150 height 100
    """
  check_report(sheet, 0, """
    PLAN, in cm

    Hall: 12.00 m², wall A starts at 0 east, 0 south
      wall A                     400  east
      wall B                     300  south
      wall C                     400  west
      wall D                     300  north
      distance to window north   200
      width of window north      120
      distance to door kitchen    20
      width of door kitchen       80
      thickness at door kitchen   10

    Kitchen: 22.94 m², wall A starts at 410 east, 0 south
      wall A                    465  east
      wall B                    540  south
      wall C                    310  west
      wall D                    140  north
      wall E                    155  west
      wall F                    400  north
      distance to door kitchen  300
      width of door kitchen      80
      distance to window north  100
      width of window north     150

    CHANGED FROM THE SHEET

      Kitchen, wall E (line 15)  ? -> 155  filled in

    MEASURE AGAIN: nothing

    QUANTITIES

    Hall: floor 12.00 m², skirting 13.20 m, walls 31.72 m²
    Kitchen: floor 22.94 m², skirting 19.30 m, walls 43.13 m²
    Total: floor 34.94 m², skirting 32.50 m, walls 74.85 m²

    """)
}

test "a figure is unknown if its room is off the plan, or has no height" with scenarios {
  sheet = """
    room Hall
      wall A 400 right
      wall B 300 right
      wall C 400 right
      wall D 300 right
      window north on A at ? width 120 height 140
    room Shed
      wall A 412 right
      wall B 305 right
      wall C 421 right
      wall D 350 right
      height 220
    """
  check_report(sheet, 1, """
    PLAN, in cm

    Hall: 12.00 m², wall A starts at 0 east, 0 south
      wall A                    400  east
      wall B                    300  south
      wall C                    400  west
      wall D                    300  north
      distance to window north    ?
      width of window north     120

    Not on the plan: Shed

    CHANGED FROM THE SHEET: nothing

    MEASURE AGAIN

    1. Shed, wall D (line 11) is 350, but the rest make it 305: a gap of 45.
       No single correction fits, so Shed is left off the plan.
       Measure:
         Shed, wall B (line 9)   305
         Shed, wall D (line 11)  350

    2. Nothing forces these missing lengths:
         Hall, distance to window north (line 6)  ?

    QUANTITIES

    Hall: floor 12.00 m², skirting 14.00 m, walls ?
    Shed: floor ?, skirting ?, walls ?
    Total: floor ?, skirting ?, walls ?

    No height: Hall (line 1)

    """)
}

test "a sheet in inches gives feet" with scenarios {
  sheet = """
    units inches
    height 96
    room Den
      wall A 150 right
      wall B 126 right
      wall C 150 right
      wall D 126 right
      door patio on A at 12 width 36 height 80
      window east on B at 40 width 48 height 51
    """
  check_report(sheet, 0, """
    PLAN, in inches

    Den: 131.25 sq ft, wall A starts at 0 east, 0 south
      wall A                   150  east
      wall B                   126  south
      wall C                   150  west
      wall D                   126  north
      distance to door patio    12
      width of door patio       36
      distance to window east   40
      width of window east      48

    CHANGED FROM THE SHEET: nothing

    MEASURE AGAIN: nothing

    QUANTITIES

    Den: floor 131.25 sq ft, skirting 43.00 ft, walls 331.00 sq ft
    Total: floor 131.25 sq ft, skirting 43.00 ft, walls 331.00 sq ft

    """)
}

test "a gap makes a figure a range" with scenarios {
  sheet = """
    units cm
    height 250

    room Hall
      wall A 400 right
      wall B 300 right
      wall C 400 right
      wall D 300 right
      door kitchen on B at 20 width 90 thickness 10 height 210
      window north on A at 200 width 120 height 140

    room Kitchen
      wall A 412 right
      wall B 305 right
      wall C 421 right
      wall D 305 right
      window sink on B at 100 width 100
      door kitchen on D at 195 width 90
    """
  check_report(sheet, 1, """
    PLAN, in cm

    Hall: 12.00 m², wall A starts at 0 east, 0 south
      wall A                     400  east
      wall B                     300  south
      wall C                     400  west
      wall D                     300  north
      distance to door kitchen    20
      width of door kitchen       90
      thickness at door kitchen   10
      distance to window north   200
      width of window north      120

    Kitchen: 12.84 m², wall A starts at 410 east, 0 south
      wall A                    421  east
      wall B                    305  south
      wall C                    421  west
      wall D                    305  north
      distance to window sink   100
      width of window sink      100
      distance to door kitchen  195
      width of door kitchen      90

    CHANGED FROM THE SHEET

      Kitchen, wall A (line 13)  412 -> 421  corrected

    MEASURE AGAIN

    1. Kitchen, wall C (line 15) is 421, but the rest make it 412: a gap of 9.
       Any one of these corrections fits, and the plan uses the first:
         Kitchen, wall A (line 13)  412 -> 421 (digits swapped); 422, 419 (one digit wrong)
         Kitchen, wall C (line 15)  421 -> 412 (digits swapped); 411 (one digit wrong)

    QUANTITIES

    Hall: floor 12.00 m², skirting 13.10 m, walls 31.43 m²
    Kitchen: floor 12.54 to 12.84 m², skirting 13.42 to 13.62 m, walls ?
    Total: floor 24.54 to 24.84 m², skirting 26.52 to 26.72 m, walls ?

    No height: Kitchen, window sink (line 17)

    """)
}

test "the range is over the corrections to a door too" with scenarios {
  sheet = """
    height 240
    room Hall
      wall A 400 right
      wall B 300 right
      wall C 400 right
      wall D 300 right
      door front on A at 350 width 90 height 200
    """
  check_report(sheet, 1, """
    PLAN, in cm

    Hall: 12.00 m², wall A starts at 0 east, 0 south
      wall A                  400  east
      wall B                  300  south
      wall C                  400  west
      wall D                  300  north
      distance to door front  305
      width of door front      90

    CHANGED FROM THE SHEET

      Hall, distance to door front (line 7)  350 -> 305  corrected

    MEASURE AGAIN

    1. In Hall, door front runs 40 past the end of wall A.
       Any one of these corrections fits, and the plan uses the first:
         Hall, distance to door front (line 7)  350 -> 305 (digits swapped); 35, 3.5, 0.35 (wrong unit or decimal point); 150, 250, 300, 310 (one digit wrong); 50, 30 (one digit too many)
         Hall, width of door front (line 7)     90 -> 9, 0.9, 0.09 (wrong unit or decimal point); 10, 20, 30, 40, 50 (one digit wrong)

    QUANTITIES

    Hall: floor 12.00 m², skirting 13.10 to 14.00 m, walls 31.80 to 33.60 m²
    Total: floor 12.00 m², skirting 13.10 to 14.00 m, walls 31.80 to 33.60 m²

    """)
}

test "feet and inches are reported as inches" with scenarios {
  sheet = """
    units inches
    height 8'
    room Den
      wall A 12'6" right
      wall B 10' right
      wall C 150 right
      wall D 120" right
      door front on A at 1'3-1/2 width 2'6 height 6'8"
      window bay on C at 3'1/2 width 4' height 3'
    """
  check_report(sheet, 0, """
    PLAN, in inches

    Den: 125.00 sq ft, wall A starts at 0 east, 0 south
      wall A                   150  east
      wall B                   120  south
      wall C                   150  west
      wall D                   120  north
      distance to door front  15.5
      width of door front       30
      distance to window bay  36.5
      width of window bay       48

    CHANGED FROM THE SHEET: nothing

    MEASURE AGAIN: nothing

    QUANTITIES

    Den: floor 125.00 sq ft, skirting 42.50 ft, walls 331.33 sq ft
    Total: floor 125.00 sq ft, skirting 42.50 ft, walls 331.33 sq ft

    """)
}

test "fractions fill in missing walls" with scenarios {
  sheet = """
    units inches
    room Living
      wall A 15'4-3/8 right
      wall B 8'0-1/4" right
      wall C 5'2.5 right
      wall D 40-2/4 left
      wall E ? right
      wall F ? right
    """
  check_report(sheet, 0, """
    PLAN, in inches

    Living: 88.96 sq ft, wall A starts at 0 east, 0 south
      wall A  184.375  east
      wall B    96.25  south
      wall C     62.5  west
      wall D     40.5  north
      wall E  121.875  west
      wall F    55.75  north

    CHANGED FROM THE SHEET

      Living, wall E (line 7)  ? -> 121.875  filled in
      Living, wall F (line 8)  ? -> 55.75    filled in

    MEASURE AGAIN: nothing

    """)
}

test "the tolerance and the height may have feet and fractions above the units" with scenarios {
  sheet = """
    tolerance 1/2
    height 7'6
    units inches
    room Office
      wall A 12'5-1/2 right
      wall B 9' right
      wall C 12'5 right
      wall D 9'0 right
    """
  check_report(sheet, 0, """
    PLAN, in inches

    Office: 111.75 sq ft, wall A starts at 0 east, 0 south
      wall A  149  east
      wall B  108  south
      wall C  149  west
      wall D  108  north

    CHANGED FROM THE SHEET

      Office, wall A (line 5)  149.5 -> 149  within the tolerance

    MEASURE AGAIN: nothing

    QUANTITIES

    Office: floor 111.75 sq ft, skirting 42.83 ft, walls 321.25 sq ft
    Total: floor 111.75 sq ft, skirting 42.83 ft, walls 321.25 sq ft

    """)
}

test "a turn is corrected in a sheet of feet and fractions" with scenarios {
  sheet = """
    units inches
    room Hall
      wall A 4' right
      wall B 3' right
      wall C 4' right
      wall D 3' right
      diagonal A C 5'
      door bath on A at 6-1/8 width 2'4 thickness 4-1/2
    room Bath
      wall A 8'2-3/4 right
      wall B 5' left
      wall C 8'2-3/4 right
      wall D 5' right
      door bath on C at 3/4 width 28
    """
  check_report(sheet, 1, """
    PLAN, in inches

    Hall: 12.00 sq ft, wall A starts at 63.875 east, 64.5 south
      wall A                     48  east
      wall B                     36  south
      wall C                     48  west
      wall D                     36  north
      diagonal A to C            60
      distance to door bath   6.125
      width of door bath         28
      thickness at door bath    4.5

    Bath: 41.15 sq ft, wall A starts at 0 east, 0 south
      wall A                 98.75  east
      wall B                    60  south
      wall C                 98.75  west
      wall D                    60  north
      distance to door bath   0.75
      width of door bath        28

    CHANGED FROM THE SHEET

      Bath, turn after wall B (line 11)  left -> right  corrected

    MEASURE AGAIN

    1. Bath turns right 3 times and left 1 time, but a room turns one way 4 more times.
       One correction fits:
         Bath, turn after wall B (line 11)  left -> right (turn reversed)

    """)
}

test "a length in a wrong form is refused at its line" with scenarios {
  (unit, walls, line) = each(
    ("inches", "13'r 10'r 12'12r 10'r", 5),
    ("inches", "12'5-1/2r 10'4-1/3r 12'5-1/2r 10'4r", 4),
    ("inches", "12'6r 10'r 12'6r 9.5'r", 6),
    ("cm", "412r 305-1/2r 412r 305.5r", 4),
  )
  with_tool(() => {
    refused = run_command("-", input: "units {unit}\n" + room("Den", walls))
    expect refused.exit_code == 2 and refused.stdout == ""
    expect refused.stderr.contains(":{line}:") and refused.stderr.contains("such as")
  })
}

test "a slip is looked for in the feet and inches, and reported in inches" with scenarios {
  sheet = "units inches\n" + room("Den", "12'5-1/16r 9'r 21'5-1/16r 9'r")
  with_tool(() => {
    found = run_command("-", input: sheet)
    expect found.exit_code == 1 and found.stdout.ends_with("""
      1. Den, wall C (line 5) is 257.0625, but the rest make it 149.0625: a gap of 108.
         Any one of these corrections fits, and the plan uses the first:
           Den, wall A (line 3)  149.0625 -> 257.0625 (digits swapped)
           Den, wall C (line 5)  257.0625 -> 149.0625 (digits swapped)

      """)
  })
}

test "feet with leading zeros get their corrections" with scenarios {
  sheet = """
    units inches
    room K
    wall A 09'05 right
    wall B 08'02 right
    wall C 09'05 right
    wall D 08'02 right
    door d on A at 03'03 width 08'08
    """
  check_report(sheet, 1, """
    PLAN, in inches

    K: 76.90 sq ft, wall A starts at 0 east, 0 south
      wall A              113  east
      wall B               98  south
      wall C              113  west
      wall D               98  north
      distance to door d    3
      width of door d     104

    CHANGED FROM THE SHEET

      K, distance to door d (line 7)  39 -> 3  corrected

    MEASURE AGAIN

    1. In K, door d runs 30 past the end of wall A.
       Any one of these corrections fits, and the plan uses the first:
         K, distance to door d (line 7)  39 -> 3 (one digit wrong)
         K, width of door d (line 7)     104 -> 8, 20, 32, 44, 56, 68 (one digit wrong)

    """)
}

test "a distance that comes out just below 0 is filled in as 0" with scenarios {
  sheet = """
    room A
    wall A 400 right
    wall B 300 right
    wall C 400 right
    wall D 300 right
    door x on B at 0 width 80 thickness 10
    door y on B at 150 width 80 thickness 10
    room B
    wall A 300 left
    wall B 200 left
    wall C 300 left
    wall D 200 left
    door x on A at ? width 80
    door y on A at 149 width 80
    """
  check_report(sheet, 0, """
    PLAN, in cm

    A: 12.00 m², wall A starts at 0 east, 0 south
      wall A               400  east
      wall B               300  south
      wall C               400  west
      wall D               300  north
      distance to door x     0
      width of door x       80
      thickness at door x   10
      distance to door y   149
      width of door y       80
      thickness at door y   10

    B: 6.00 m², wall A starts at 410 east, 0 south
      wall A              300  south
      wall B              200  east
      wall C              300  north
      wall D              200  west
      distance to door x    0
      width of door x      80
      distance to door y  149
      width of door y      80

    CHANGED FROM THE SHEET

      A, distance to door y (line 7)   150 -> 149  within the tolerance
      B, distance to door x (line 13)  ? -> 0      filled in

    MEASURE AGAIN: nothing

    """)
}

test "a side that a diagonal puts into the next room is listed to be measured" with scenarios {
  sheet = """
    room Living
    wall A 800 right
    wall B 417 right
    wall C 293 right
    wall D 117 left
    wall E 507 right
    wall F 300 right
    door hall on D at 15 width 80 thickness 7
    room Hall
    wall A 500 left
    wall B ? left
    wall C 500 left
    wall D ? left
    diagonal A C 513.8
    door hall on B at 15 width 80
    """
  check_report(sheet, 1, """
    PLAN, in cm

    Living: 27.43 m², wall A starts at 0 east, 0 south
      wall A                  800  east
      wall B                  417  south
      wall C                  293  west
      wall D                  117  north
      wall E                  507  west
      wall F                  300  north
      distance to door hall    15
      width of door hall       80
      thickness at door hall    7

    Not on the plan: Hall

    CHANGED FROM THE SHEET: nothing

    MEASURE AGAIN

    1. Nothing forces these missing lengths:
         Hall, wall B (line 11)  ?

    """)
  with_tool(() => {
    expect run_command("-", input: sheet.replace("513.8", "531.8")).stdout
      .contains("1. Living overlaps Hall.")
  })
}

test "a slip in a hall's door is one gap" with scenarios {
  sheet = """
    room Hall
    wall A 1000 right
    wall B 120 right
    wall C 1000 right
    wall D 120 right
    door wc on A at 210 width 80 thickness 10
    door kitchen on A at 300 width 80 thickness 10
    door living on A at 700 width 80 thickness 10
    room WC
    wall A 100 left
    wall B 200 left
    wall C 100 left
    wall D 200 left
    door wc on A at 10 width 80
    room Kitchen
    wall A 400 left
    wall B 200 left
    wall C 400 left
    wall D 200 left
    door kitchen on A at 80 width 80
    door dining on B at 50 width 80 thickness 10
    room Living
    wall A 370 left
    wall B 200 left
    wall C 370 left
    wall D 200 left
    door living on A at 70 width 80
    door dining on D at 70 width 80
    """
  check_report(sheet, 1, """
    PLAN, in cm

    Hall: 12.00 m², wall A starts at 0 east, 210 south
      wall A                     1000  east
      wall B                      120  south
      wall C                     1000  west
      wall D                      120  north
      distance to door wc         120
      width of door wc             80
      thickness at door wc         10
      distance to door kitchen    300
      width of door kitchen        80
      thickness at door kitchen    10
      distance to door living     700
      width of door living         80
      thickness at door living     10

    WC: 2.00 m², wall A starts at 110 east, 200 south
      wall A               100  east
      wall B               200  north
      wall C               100  west
      wall D               200  south
      distance to door wc   10
      width of door wc      80

    Kitchen: 8.00 m², wall A starts at 220 east, 200 south
      wall A                    400  east
      wall B                    200  north
      wall C                    400  west
      wall D                    200  south
      distance to door kitchen   80
      width of door kitchen      80
      distance to door dining    50
      width of door dining       80
      thickness at door dining   10

    Living: 7.40 m², wall A starts at 630 east, 200 south
      wall A                   370  east
      wall B                   200  north
      wall C                   370  west
      wall D                   200  south
      distance to door living   70
      width of door living      80
      distance to door dining   70
      width of door dining      80

    CHANGED FROM THE SHEET

      Hall, distance to door wc (line 6)  210 -> 120  corrected

    MEASURE AGAIN

    1. WC overlaps Kitchen.
       Any one of these corrections fits, and the plan uses the first:
         Hall, distance to door wc (line 6)   210 -> 120 (digits swapped); 21, 2.1, 0.21 (wrong unit or decimal point); 110 (one digit wrong); 10, 20 (one digit too many)
         Hall, thickness at door wc (line 6)  10 -> 1000, 10000 (wrong unit or decimal point); 210, 310, 410, 510, 610, 710, 810, 910 (one digit left out)

    """)
}

test "a turn that's listed with no correction spoils its room's figures" with scenarios {
  sheet = """
    height 250
    room Living
    wall A 87 right
    wall B 313 left
    wall C ? right
    wall D ? right
    wall E 354 right
    wall F ? left
    diagonal B E 442
    """
  check_report(sheet, 1, """
    PLAN, in cm

    Living: 4.11 m², wall A starts at 0 east, 0 south
      wall A              87  east
      wall B             313  south
      wall C             267  east
      wall D            39.2  south
      wall E             354  west
      wall F           352.2  north
      diagonal B to E    442

    CHANGED FROM THE SHEET

      Living, turn after wall F (line 8)  left -> right  corrected
      Living, wall C (line 5)             ? -> 267       filled in
      Living, wall D (line 6)             ? -> 39.2      filled in
      Living, wall F (line 8)             ? -> 352.2     filled in

    MEASURE AGAIN

    1. Living turns right 4 times and left 2 times, but a room turns one way 4 more times.
       One correction fits:
         Living, turn after wall F (line 8)  left -> right (turn reversed)
       The mistake could also be here, where too little is known to offer a correction:
         Living, turn after wall B (line 4)  left

    QUANTITIES

    Living: floor ?, skirting ?, walls ?
    Total: floor ?, skirting ?, walls ?

    """)
}

test "a corrected width is unknown too, if its gap lists one with no correction" with scenarios {
  sheet = """
    height 250
    room Hall
    wall A 400 right
    wall B ? right
    wall C 400 right
    wall D ? right
    door bath on A at 50 width 9 thickness 10 height 200
    room Bath
    wall A 200 left
    wall B 150 left
    wall C 200 left
    wall D 150 left
    door bath on A at 20 width 90
    """
  check_report(sheet, 1, """
    PLAN, in cm

    Bath: 3.00 m², wall A starts at 0 east, 150 south
      wall A                 200  east
      wall B                 150  north
      wall C                 200  west
      wall D                 150  south
      distance to door bath   20
      width of door bath       9

    Not on the plan: Hall

    CHANGED FROM THE SHEET

      Bath, width of door bath (line 13)  90 -> 9  corrected

    MEASURE AGAIN

    1. Bath, width of door bath (line 13) is 90, but the rest make it 9: a gap of 81.
       Any one of these corrections fits, and the plan uses the first:
         Bath, width of door bath (line 13)  90 -> 9 (wrong unit or decimal point); 10 (one digit wrong)
       The mistake could also be here, where too little is known to offer a correction:
         Hall, width of door bath (line 7)  9

    2. Nothing forces these missing lengths:
         Hall, wall B (line 4)  ?

    QUANTITIES

    Hall: floor ?, skirting ?, walls ?
    Bath: floor 3.00 m², skirting ?, walls ?
    Total: floor ?, skirting ?, walls ?

    """)
}

test "rooms that no door joins are separate pieces" with scenarios {
  sheet = """
    # Nothing joins the shed to the bath.
    units m
    room Small bath
    wall A ? right
    wall B 1.5 right
    wall C ? right
    wall D 1.5 right
    diagonal A C 2.5  # corner to corner
    room Shed
    wall A 3 left
    wall B 2.25 left
    wall C 3 left
    wall D 2.25 left

    """
  check_report(sheet, 0, """
    PLAN, in m

    Piece 1 of 2, which nothing fixes to the others

    Small bath: 3.00 m², wall A starts at 0 east, 0 south
      wall A             2  east
      wall B           1.5  south
      wall C             2  west
      wall D           1.5  north
      diagonal A to C  2.5

    Piece 2 of 2, which nothing fixes to the others

    Shed: 6.75 m², wall A starts at 0 east, 2.25 south
      wall A     3  east
      wall B  2.25  north
      wall C     3  west
      wall D  2.25  south

    CHANGED FROM THE SHEET

      Small bath, wall A (line 4)  ? -> 2  filled in
      Small bath, wall C (line 6)  ? -> 2  filled in

    MEASURE AGAIN: nothing

    """)
}

test "rooms are left off if their doors don't face each other, or a wall was left out"
    with scenarios {
  sheet = """
    units mm
    room Hall
    wall A 4000 right
    wall B 3000 right
    wall C 4000 right
    wall D 3000 right
    door x on B at 200 width 800 thickness 100
    door y on C at 500 width 800 thickness 100
    room Study
    wall A 3000 right
    wall B 3000 right
    wall C 3000 right
    wall D 3000 right
    door x on D at 2000 width 800
    door y on D at 500 width 800
    room Closet
    wall A 900 right
    wall B 600 right
    wall C 900 right

    """
  check_report(sheet, 1, """
    PLAN, in mm

    Hall: 12.00 m², wall A starts at 0 east, 0 south
      wall A               4000  east
      wall B               3000  south
      wall C               4000  west
      wall D               3000  north
      distance to door x    200
      width of door x       800
      thickness at door x   100  not drawn
      distance to door y    500
      width of door y       800
      thickness at door y   100  not drawn

    Not on the plan: Study, Closet

    CHANGED FROM THE SHEET: nothing

    MEASURE AGAIN

    1. The two sides of door x (line 7) don't face each other.
       No single correction fits, so Study is left off the plan.
       Check which wall each door is on, and that no room has left and right swapped.

    2. Closet turns right 3 times and left 0 times, but a room turns one way 4 more times.
       No single correction fits, so Closet is left off the plan.
       Check each turn in the room (line 16), and that no wall was left out.

    """)
}

test "a correction that would overlap another room is blocked, and the report says by what"
    with scenarios {
  sheet = """
    room Hall
    wall A 400 right
    wall B 200 right
    wall C 180 left
    wall D 300 right
    wall E 220 right
    wall F 500 right
    door d on D at 150 width 80 thickness 10
    room Bath
    wall A 200 right
    wall B 543 right
    wall C 200 right
    wall D 534 right
    door d on D at 130 width 80

    """
  check_report(sheet, 1, """
    PLAN, in cm

    Hall: 14.60 m², wall A starts at 0 east, 0 south
      wall A               400  east
      wall B               200  south
      wall C               180  west
      wall D               300  south
      wall E               220  west
      wall F               500  north
      distance to door d   150
      width of door d       80
      thickness at door d   10  not drawn

    Not on the plan: Bath

    CHANGED FROM THE SHEET: nothing

    MEASURE AGAIN

    1. Bath, wall B (line 11) is 543, but the rest make it 534: a gap of 9.
       No single correction fits, so Bath is left off the plan.
       One would close the room, but for this: Hall overlaps Bath.
       Measure:
         Hall, wall B (line 3)               200
         Hall, wall C (line 4)               180
         Hall, wall D (line 5)               300
         Hall, wall E (line 6)               220
         Hall, distance to door d (line 8)   150
         Hall, width of door d (line 8)      80
         Hall, thickness at door d (line 8)  10
         Bath, wall A (line 10)              200
         Bath, wall B (line 11)              543
         Bath, wall D (line 13)              534
         Bath, distance to door d (line 14)  130

    """)
}

test "a slip in a room that can't be drawn is one gap, and is listed to be measured"
    with scenarios {
  sheet = """
    room Hall
    wall A 1000 right
    wall B ? right
    wall C 1000 right
    wall D ? right
    door wc on A at 210 width 80 thickness 10
    door kitchen on A at 300 width 80 thickness 10
    door living on A at 700 width 80 thickness 10
    room WC
    wall A 100 left
    wall B 200 left
    wall C 100 left
    wall D 200 left
    door wc on A at 10 width 80
    room Kitchen
    wall A 400 left
    wall B 200 left
    wall C 400 left
    wall D 200 left
    door kitchen on A at 80 width 80
    door dining on B at 50 width 80 thickness 10
    room Living
    wall A 370 left
    wall B 200 left
    wall C 370 left
    wall D 200 left
    door living on A at 70 width 80
    door dining on D at 70 width 80

    """
  check_report(sheet, 1, """
    PLAN, in cm

    WC: 2.00 m², wall A starts at 0 east, 200 south
      wall A               100  east
      wall B               200  north
      wall C               100  west
      wall D               200  south
      distance to door wc   10
      width of door wc      80

    Living: 7.40 m², wall A starts at 430 east, 200 south
      wall A                   370  east
      wall B                   200  north
      wall C                   370  west
      wall D                   200  south
      distance to door living   70
      width of door living      80
      distance to door dining   70
      width of door dining      80

    Not on the plan: Hall, Kitchen

    CHANGED FROM THE SHEET: nothing

    MEASURE AGAIN

    1. WC overlaps Kitchen.
       No single correction fits, so Kitchen is left off the plan.
       Measure:
         Hall, distance to door wc (line 6)           210
         Hall, thickness at door wc (line 6)          10
         Hall, distance to door kitchen (line 7)      300
         Hall, thickness at door kitchen (line 7)     10
         WC, wall A (line 10)                         100
         WC, wall B (line 11)                         200
         WC, distance to door wc (line 14)            10
         Kitchen, wall A (line 16)                    400
         Kitchen, wall B (line 17)                    200
         Kitchen, distance to door kitchen (line 20)  80

    2. Nothing forces these missing lengths:
         Hall, wall B (line 3)  ?

    """)
}

test "a missing distance stays unknown if a 0 would open a gap in a loop" with scenarios {
  sheet = """
    room Hall
    wall A 400 right
    wall B 400 right
    wall C 400 right
    wall D 400 right
    door x on B at 20 width 80 thickness 10
    door y on B at 120 width 80 thickness 10
    door z on B at 220 width 80 thickness 10
    room Bath
    wall A 400 left
    wall B 400 left
    wall C 400 left
    wall D 400 left
    door x on D at ? width 80
    door y on D at 98 width 80
    door z on D at 196 width 80

    """
  check_report(sheet, 1, """
    PLAN, in cm

    Hall: 16.00 m², wall A starts at 0 east, 0 south
      wall A               400  east
      wall B               400  south
      wall C               400  west
      wall D               400  north
      distance to door x    20
      width of door x       80
      thickness at door x   10
      distance to door y   120
      width of door y       80
      thickness at door y   10
      distance to door z   218
      width of door z       80
      thickness at door z   10

    Bath: 16.00 m², wall A starts at 410 east, 422 south
      wall A              400  east
      wall B              400  north
      wall C              400  west
      wall D              400  south
      distance to door x    ?
      width of door x      80
      distance to door y   98
      width of door y      80
      distance to door z  196
      width of door z      80

    CHANGED FROM THE SHEET

      Hall, distance to door z (line 8)  220 -> 218  within the tolerance

    MEASURE AGAIN

    1. Nothing forces these missing lengths:
         Bath, distance to door x (line 14)  ?

    """)
}

test "with two gaps, a total runs over every combination of their corrections" with scenarios {
  sheet = """
    tolerance 0.5
    height 250
    room Kitchen
    wall A 412 right
    wall B 300 right
    wall C 421 right
    wall D 300 right
    room Study
    wall A 250 right
    wall B 364 right
    wall C 250 right
    wall D 346 right

    """
  check_report(sheet, 1, """
    PLAN, in cm

    Piece 1 of 2, which nothing fixes to the others

    Kitchen: 12.63 m², wall A starts at 0 east, 0 south
      wall A  421  east
      wall B  300  south
      wall C  421  west
      wall D  300  north

    Piece 2 of 2, which nothing fixes to the others

    Study: 8.65 m², wall A starts at 0 east, 0 south
      wall A  250  east
      wall B  346  south
      wall C  250  west
      wall D  346  north

    CHANGED FROM THE SHEET

      Kitchen, wall A (line 4)  412 -> 421  corrected
      Study, wall B (line 10)   364 -> 346  corrected

    MEASURE AGAIN

    1. Kitchen, wall C (line 6) is 421, but the rest make it 412: a gap of 9.
       Any one of these corrections fits, and the plan uses the first:
         Kitchen, wall A (line 4)  412 -> 421 (digits swapped)
         Kitchen, wall C (line 6)  421 -> 412 (digits swapped)

    2. Study, wall B (line 10) is 364, but the rest make it 346: a gap of 18.
       Any one of these corrections fits, and the plan uses the first:
         Study, wall B (line 10)  364 -> 346 (digits swapped)
         Study, wall D (line 12)  346 -> 364 (digits swapped)

    QUANTITIES

    Kitchen: floor 12.36 to 12.63 m², skirting 14.24 to 14.42 m, walls 35.60 to 36.05 m²
    Study: floor 8.65 to 9.10 m², skirting 11.92 to 12.28 m, walls 29.80 to 30.70 m²
    Total: floor 21.01 to 21.73 m², skirting 26.16 to 26.70 m, walls 65.40 to 66.75 m²

    """)
}

test "a side that a diagonal can't settle is listed to be measured" with scenarios {
  sheet = """
    room Hall
    wall A 100 right
    wall B 420 left
    wall C 132 left
    wall D 420 right
    wall E 100 right
    wall F 520 right
    wall G 332 right
    wall H 520 right
    door d on C at 20 width 80 thickness 10
    room Bath
    wall A ? right
    wall B 400 right
    wall C ? right
    wall D 400 right
    diagonal A C 422
    door d on A at ? width 80

    """
  check_report(sheet, 1, """
    PLAN, in cm

    Hall: 11.72 m², wall A starts at 0 east, 0 south
      wall A               100  east
      wall B               420  south
      wall C               132  east
      wall D               420  north
      wall E               100  east
      wall F               520  south
      wall G               332  west
      wall H               520  north
      distance to door d    20
      width of door d       80
      thickness at door d   10

    Not on the plan: Bath

    CHANGED FROM THE SHEET: nothing

    MEASURE AGAIN

    1. Nothing forces these missing lengths:
         Bath, wall A (line 12)              ?
         Bath, distance to door d (line 17)  ?

    """)
}
