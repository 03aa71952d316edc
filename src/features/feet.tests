// Lengths in feet, inches and fractions.
import server/scenarios { run_command }
import ../helpers { room }
import ../main { check_report, with_tool }

test "feet and inches are reported as inches" with scenarios {
  sheet = """
    units inches
    height 8'
    room Den
      wall A 12'6" right
      wall B 10' right
      wall C 150 right
      wall D 120" right
      door front on A at 1'3-1/2 width 2'6 height 6'8"
      window bay on C at 3'1/2 width 4' height 3'
    """
  check_report(sheet, 0, """
    PLAN, in inches

    Den: 125.00 sq ft, wall A starts at 0 east, 0 south
      wall A                   150  east
      wall B                   120  south
      wall C                   150  west
      wall D                   120  north
      distance to door front  15.5
      width of door front       30
      distance to window bay  36.5
      width of window bay       48

    CHANGED FROM THE SHEET: nothing

    MEASURE AGAIN: nothing

    QUANTITIES

    Den: floor 125.00 sq ft, skirting 42.50 ft, walls 331.33 sq ft
    Total: floor 125.00 sq ft, skirting 42.50 ft, walls 331.33 sq ft

    """)
}

test "fractions fill in missing walls" with scenarios {
  sheet = """
    units inches
    room Living
      wall A 15'4-3/8 right
      wall B 8'0-1/4" right
      wall C 5'2.5 right
      wall D 40-2/4 left
      wall E ? right
      wall F ? right
    """
  check_report(sheet, 0, """
    PLAN, in inches

    Living: 88.96 sq ft, wall A starts at 0 east, 0 south
      wall A  184.375  east
      wall B    96.25  south
      wall C     62.5  west
      wall D     40.5  north
      wall E  121.875  west
      wall F    55.75  north

    CHANGED FROM THE SHEET

      Living, wall E (line 7)  ? -> 121.875  filled in
      Living, wall F (line 8)  ? -> 55.75    filled in

    MEASURE AGAIN: nothing

    """)
}

test "the tolerance and the height may have feet and fractions above the units" with scenarios {
  sheet = """
    tolerance 1/2
    height 7'6
    units inches
    room Office
      wall A 12'5-1/2 right
      wall B 9' right
      wall C 12'5 right
      wall D 9'0 right
    """
  check_report(sheet, 0, """
    PLAN, in inches

    Office: 111.75 sq ft, wall A starts at 0 east, 0 south
      wall A  149  east
      wall B  108  south
      wall C  149  west
      wall D  108  north

    CHANGED FROM THE SHEET

      Office, wall A (line 5)  149.5 -> 149  within the tolerance

    MEASURE AGAIN: nothing

    QUANTITIES

    Office: floor 111.75 sq ft, skirting 42.83 ft, walls 321.25 sq ft
    Total: floor 111.75 sq ft, skirting 42.83 ft, walls 321.25 sq ft

    """)
}

test "a length in a wrong form is refused at its line" with scenarios {
  (unit, walls, line) = each(
    ("inches", "13'r 10'r 12'12r 10'r", 5),
    ("inches", "12'5-1/2r 10'4-1/3r 12'5-1/2r 10'4r", 4),
    ("inches", "12'6r 10'r 12'6r 9.5'r", 6),
    ("cm", "412r 305-1/2r 412r 305.5r", 4),
  )
  with_tool(() => {
    refused = run_command("-", input: "units {unit}\n" + room("Den", walls))
    expect refused.exit_code == 2 and refused.stdout == ""
    expect refused.stderr.contains(":{line}:") and refused.stderr.contains("such as")
  })
}

test "a turn is corrected in a sheet of feet and fractions" with scenarios {
  sheet = """
    units inches
    room Hall
      wall A 4' right
      wall B 3' right
      wall C 4' right
      wall D 3' right
      diagonal A C 5'
      door bath on A at 6-1/8 width 2'4 thickness 4-1/2
    room Bath
      wall A 8'2-3/4 right
      wall B 5' left
      wall C 8'2-3/4 right
      wall D 5' right
      door bath on C at 3/4 width 28
    """
  check_report(sheet, 1, """
    PLAN, in inches

    Hall: 12.00 sq ft, wall A starts at 63.875 east, 64.5 south
      wall A                     48  east
      wall B                     36  south
      wall C                     48  west
      wall D                     36  north
      diagonal A to C            60
      distance to door bath   6.125
      width of door bath         28
      thickness at door bath    4.5

    Bath: 41.15 sq ft, wall A starts at 0 east, 0 south
      wall A                 98.75  east
      wall B                    60  south
      wall C                 98.75  west
      wall D                    60  north
      distance to door bath   0.75
      width of door bath        28

    CHANGED FROM THE SHEET

      Bath, turn after wall B (line 11)  left -> right  corrected

    MEASURE AGAIN

    1. Bath turns right 3 times and left 1 time, but a room turns one way 4 more times.
       One correction fits:
         Bath, turn after wall B (line 11)  left -> right (turn reversed)

    """)
}

test "a slip is looked for in the feet and inches, and reported in inches" with scenarios {
  sheet = "units inches\n" + room("Den", "12'5-1/16r 9'r 21'5-1/16r 9'r")
  with_tool(() => {
    found = run_command("-", input: sheet)
    expect found.exit_code == 1 and found.stdout.ends_with("""
      1. Den, wall C (line 5) is 257.0625, but the rest make it 149.0625: a gap of 108.
         Any one of these corrections fits, and the plan uses the first:
           Den, wall A (line 3)  149.0625 -> 257.0625 (digits swapped)
           Den, wall C (line 5)  257.0625 -> 149.0625 (digits swapped)

      """)
  })
}

test "feet with leading zeros get their corrections" with scenarios {
  sheet = """
    units inches
    room K
    wall A 09'05 right
    wall B 08'02 right
    wall C 09'05 right
    wall D 08'02 right
    door d on A at 03'03 width 08'08
    """
  check_report(sheet, 1, """
    PLAN, in inches

    K: 76.90 sq ft, wall A starts at 0 east, 0 south
      wall A              113  east
      wall B               98  south
      wall C              113  west
      wall D               98  north
      distance to door d    3
      width of door d     104

    CHANGED FROM THE SHEET

      K, distance to door d (line 7)  39 -> 3  corrected

    MEASURE AGAIN

    1. In K, door d runs 30 past the end of wall A.
       Any one of these corrections fits, and the plan uses the first:
         K, distance to door d (line 7)  39 -> 3 (one digit wrong)
         K, width of door d (line 7)     104 -> 8, 20, 32, 44, 56, 68 (one digit wrong)

    """)
}
