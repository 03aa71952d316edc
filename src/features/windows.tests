// Windows.
import server/scenarios { CommandResult, run_command }
import ../helpers { room }
import ../main { check_report, with_tool }

test "a window that overlaps a door is a gap" with scenarios {
  openings = ["door front on A at 30 width 90", "window north on A at 100 width 120"]
  sheet = room("Hall", "400r 300r 400r 300r", openings)
  check_report(sheet, 1, """
    PLAN, in cm

    Hall: 12.00 m², wall A starts at 0 east, 0 south
      wall A                    400  east
      wall B                    300  south
      wall C                    400  west
      wall D                    300  north
      distance to door front    300
      width of door front        90
      distance to window north  100
      width of window north     120

    CHANGED FROM THE SHEET

      Hall, distance to door front (line 6)  30 -> 300  corrected

    MEASURE AGAIN

    1. In Hall, door front overlaps window north by 20.
       Any one of these corrections fits, and the plan uses the first:
         Hall, distance to door front (line 6)    30 -> 300, 3, 0.3, 0.03 (wrong unit or decimal point); 10 (one digit wrong); 0 (one digit too many); 230, 310, 301, 302, 303, 304, 305, 306, 307, 308, 309 (one digit left out)
         Hall, width of door front (line 6)       90 -> 9, 0.9, 0.09 (wrong unit or decimal point); 10, 20, 30, 40, 50, 60, 70 (one digit wrong)
         Hall, width of window north (line 7)     120 -> 1.2, 0.12 (wrong unit or decimal point)
         Hall, distance to window north (line 7)  100 -> 200, 120, 130, 140, 150, 160, 170, 180, 190 (one digit wrong)

    """)
}

test "a window that's taller than its room is refused" with scenarios {
  window = "window north on A at 200 width 120 height 1400"
  sheet = "height 250\n" + room("Hall", "400r 300r 400r 300r", [window])
  with_tool(() => {
    expect run_command("-", input: sheet) == CommandResult {
      exit_code: 2,
      stderr: "roomsketch: -:7: window north is 1400 high, but Hall is only 250\n",
    }
  })
}
