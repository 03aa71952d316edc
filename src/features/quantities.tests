// What --quantities adds.
import server/scenarios
import ../main { check_report }

test "--quantities lists what to order" with scenarios {
  sheet = """
    height 250
    room Hall
      wall A 400 right
      wall B 300 right
      wall C 400 right
      wall D 300 right
      door front on A at 30 width 90 height 210
      window north on A at 200 width 120 height 140
    """
  check_report(sheet, 0, """
    PLAN, in cm

    Hall: 12.00 m², wall A starts at 0 east, 0 south
      wall A                    400  east
      wall B                    300  south
      wall C                    400  west
      wall D                    300  north
      distance to door front     30
      width of door front        90
      distance to window north  200
      width of window north     120

    CHANGED FROM THE SHEET: nothing

    MEASURE AGAIN: nothing

    QUANTITIES

    Hall: floor 12.00 m², skirting 13.10 m, walls 31.43 m²
    Total: floor 12.00 m², skirting 13.10 m, walls 31.43 m²

    """)
}

test "a room has its own height, and a door's serves both its rooms" with scenarios {
  sheet = """
    height 250
    room Hall
      wall A 400 right
      wall B 300 right
      wall C 400 right
      wall D 300 right
      window north on A at 200 width 120 height 140
      door kitchen on B at 20 width 80 thickness 10 height 200
    room Kitchen
      height 230
      wall A 465 right
      wall B 540 right
      wall C 310 right
      wall D 140 left
      wall E ? right
      wall F 400 right
      door kitchen on F at 300 width 80
      window north on A at 100 width 150 height 100
    """
  check_report(sheet, 0, """
    PLAN, in cm

    Hall: 12.00 m², wall A starts at 0 east, 0 south
      wall A                     400  east
      wall B                     300  south
      wall C                     400  west
      wall D                     300  north
      distance to window north   200
      width of window north      120
      distance to door kitchen    20
      width of door kitchen       80
      thickness at door kitchen   10

    Kitchen: 22.94 m², wall A starts at 410 east, 0 south
      wall A                    465  east
      wall B                    540  south
      wall C                    310  west
      wall D                    140  north
      wall E                    155  west
      wall F                    400  north
      distance to door kitchen  300
      width of door kitchen      80
      distance to window north  100
      width of window north     150

    CHANGED FROM THE SHEET

      Kitchen, wall E (line 15)  ? -> 155  filled in

    MEASURE AGAIN: nothing

    QUANTITIES

    Hall: floor 12.00 m², skirting 13.20 m, walls 31.72 m²
    Kitchen: floor 22.94 m², skirting 19.30 m, walls 43.13 m²
    Total: floor 34.94 m², skirting 32.50 m, walls 74.85 m²

    """)
}

test "a sheet in inches gives feet" with scenarios {
  sheet = """
    units inches
    height 96
    room Den
      wall A 150 right
      wall B 126 right
      wall C 150 right
      wall D 126 right
      door patio on A at 12 width 36 height 80
      window east on B at 40 width 48 height 51
    """
  check_report(sheet, 0, """
    PLAN, in inches

    Den: 131.25 sq ft, wall A starts at 0 east, 0 south
      wall A                   150  east
      wall B                   126  south
      wall C                   150  west
      wall D                   126  north
      distance to door patio    12
      width of door patio       36
      distance to window east   40
      width of window east      48

    CHANGED FROM THE SHEET: nothing

    MEASURE AGAIN: nothing

    QUANTITIES

    Den: floor 131.25 sq ft, skirting 43.00 ft, walls 331.00 sq ft
    Total: floor 131.25 sq ft, skirting 43.00 ft, walls 331.00 sq ft

    """)
}

test "a figure is unknown if its room is off the plan, or has no height" with scenarios {
  sheet = """
    room Hall
      wall A 400 right
      wall B 300 right
      wall C 400 right
      wall D 300 right
      window north on A at ? width 120 height 140
    room Shed
      wall A 412 right
      wall B 305 right
      wall C 421 right
      wall D 350 right
      height 220
    """
  check_report(sheet, 1, """
    PLAN, in cm

    Hall: 12.00 m², wall A starts at 0 east, 0 south
      wall A                    400  east
      wall B                    300  south
      wall C                    400  west
      wall D                    300  north
      distance to window north    ?
      width of window north     120

    Not on the plan: Shed

    CHANGED FROM THE SHEET: nothing

    MEASURE AGAIN

    1. Shed, wall D (line 11) is 350, but the rest make it 305: a gap of 45.
       No single correction fits, so Shed is left off the plan.
       Measure:
         Shed, wall B (line 9)   305
         Shed, wall D (line 11)  350

    2. Nothing forces these missing lengths:
         Hall, distance to window north (line 6)  ?

    QUANTITIES

    Hall: floor 12.00 m², skirting 14.00 m, walls ?
    Shed: floor ?, skirting ?, walls ?
    Total: floor ?, skirting ?, walls ?

    No height: Hall (line 1)

    """)
}

test "a gap makes a figure a range" with scenarios {
  sheet = """
    units cm
    height 250

    room Hall
      wall A 400 right
      wall B 300 right
      wall C 400 right
      wall D 300 right
      door kitchen on B at 20 width 90 thickness 10 height 210
      window north on A at 200 width 120 height 140

    room Kitchen
      wall A 412 right
      wall B 305 right
      wall C 421 right
      wall D 305 right
      window sink on B at 100 width 100
      door kitchen on D at 195 width 90
    """
  check_report(sheet, 1, """
    PLAN, in cm

    Hall: 12.00 m², wall A starts at 0 east, 0 south
      wall A                     400  east
      wall B                     300  south
      wall C                     400  west
      wall D                     300  north
      distance to door kitchen    20
      width of door kitchen       90
      thickness at door kitchen   10
      distance to window north   200
      width of window north      120

    Kitchen: 12.84 m², wall A starts at 410 east, 0 south
      wall A                    421  east
      wall B                    305  south
      wall C                    421  west
      wall D                    305  north
      distance to window sink   100
      width of window sink      100
      distance to door kitchen  195
      width of door kitchen      90

    CHANGED FROM THE SHEET

      Kitchen, wall A (line 13)  412 -> 421  corrected

    MEASURE AGAIN

    1. Kitchen, wall C (line 15) is 421, but the rest make it 412: a gap of 9.
       Any one of these corrections fits, and the plan uses the first:
         Kitchen, wall A (line 13)  412 -> 421 (digits swapped); 422, 419 (one digit wrong)
         Kitchen, wall C (line 15)  421 -> 412 (digits swapped); 411 (one digit wrong)

    QUANTITIES

    Hall: floor 12.00 m², skirting 13.10 m, walls 31.43 m²
    Kitchen: floor 12.54 to 12.84 m², skirting 13.42 to 13.62 m, walls ?
    Total: floor 24.54 to 24.84 m², skirting 26.52 to 26.72 m, walls ?

    No height: Kitchen, window sink (line 17)

    """)
}

test "the range is over the corrections to a door too" with scenarios {
  sheet = """
    height 240
    room Hall
      wall A 400 right
      wall B 300 right
      wall C 400 right
      wall D 300 right
      door front on A at 350 width 90 height 200
    """
  check_report(sheet, 1, """
    PLAN, in cm

    Hall: 12.00 m², wall A starts at 0 east, 0 south
      wall A                  400  east
      wall B                  300  south
      wall C                  400  west
      wall D                  300  north
      distance to door front  305
      width of door front      90

    CHANGED FROM THE SHEET

      Hall, distance to door front (line 7)  350 -> 305  corrected

    MEASURE AGAIN

    1. In Hall, door front runs 40 past the end of wall A.
       Any one of these corrections fits, and the plan uses the first:
         Hall, distance to door front (line 7)  350 -> 305 (digits swapped); 35, 3.5, 0.35 (wrong unit or decimal point); 150, 250, 300, 310 (one digit wrong); 50, 30 (one digit too many)
         Hall, width of door front (line 7)     90 -> 9, 0.9, 0.09 (wrong unit or decimal point); 10, 20, 30, 40, 50 (one digit wrong)

    QUANTITIES

    Hall: floor 12.00 m², skirting 13.10 to 14.00 m, walls 31.80 to 33.60 m²
    Total: floor 12.00 m², skirting 13.10 to 14.00 m, walls 31.80 to 33.60 m²

    """)
}

test "with two gaps, a total runs over every combination of their corrections" with scenarios {
  sheet = """
    tolerance 0.5
    height 250
    room Kitchen
    wall A 412 right
    wall B 300 right
    wall C 421 right
    wall D 300 right
    room Study
    wall A 250 right
    wall B 364 right
    wall C 250 right
    wall D 346 right

    """
  check_report(sheet, 1, """
    PLAN, in cm

    Piece 1 of 2, which nothing fixes to the others

    Kitchen: 12.63 m², wall A starts at 0 east, 0 south
      wall A  421  east
      wall B  300  south
      wall C  421  west
      wall D  300  north

    Piece 2 of 2, which nothing fixes to the others

    Study: 8.65 m², wall A starts at 0 east, 0 south
      wall A  250  east
      wall B  346  south
      wall C  250  west
      wall D  346  north

    CHANGED FROM THE SHEET

      Kitchen, wall A (line 4)  412 -> 421  corrected
      Study, wall B (line 10)   364 -> 346  corrected

    MEASURE AGAIN

    1. Kitchen, wall C (line 6) is 421, but the rest make it 412: a gap of 9.
       Any one of these corrections fits, and the plan uses the first:
         Kitchen, wall A (line 4)  412 -> 421 (digits swapped)
         Kitchen, wall C (line 6)  421 -> 412 (digits swapped)

    2. Study, wall B (line 10) is 364, but the rest make it 346: a gap of 18.
       Any one of these corrections fits, and the plan uses the first:
         Study, wall B (line 10)  364 -> 346 (digits swapped)
         Study, wall D (line 12)  346 -> 364 (digits swapped)

    QUANTITIES

    Kitchen: floor 12.36 to 12.63 m², skirting 14.24 to 14.42 m, walls 35.60 to 36.05 m²
    Study: floor 8.65 to 9.10 m², skirting 11.92 to 12.28 m, walls 29.80 to 30.70 m²
    Total: floor 21.01 to 21.73 m², skirting 26.16 to 26.70 m, walls 65.40 to 66.75 m²

    """)
}

test "a turn that's listed with no correction spoils its room's figures" with scenarios {
  sheet = """
    height 250
    room Living
    wall A 87 right
    wall B 313 left
    wall C ? right
    wall D ? right
    wall E 354 right
    wall F ? left
    diagonal B E 442
    """
  check_report(sheet, 1, """
    PLAN, in cm

    Living: 4.11 m², wall A starts at 0 east, 0 south
      wall A              87  east
      wall B             313  south
      wall C             267  east
      wall D            39.2  south
      wall E             354  west
      wall F           352.2  north
      diagonal B to E    442

    CHANGED FROM THE SHEET

      Living, turn after wall F (line 8)  left -> right  corrected
      Living, wall C (line 5)             ? -> 267       filled in
      Living, wall D (line 6)             ? -> 39.2      filled in
      Living, wall F (line 8)             ? -> 352.2     filled in

    MEASURE AGAIN

    1. Living turns right 4 times and left 2 times, but a room turns one way 4 more times.
       One correction fits:
         Living, turn after wall F (line 8)  left -> right (turn reversed)
       The mistake could also be here, where too little is known to offer a correction:
         Living, turn after wall B (line 4)  left

    QUANTITIES

    Living: floor ?, skirting ?, walls ?
    Total: floor ?, skirting ?, walls ?

    """)
}

test "a corrected width is unknown too, if its gap lists one with no correction" with scenarios {
  sheet = """
    height 250
    room Hall
    wall A 400 right
    wall B ? right
    wall C 400 right
    wall D ? right
    door bath on A at 50 width 9 thickness 10 height 200
    room Bath
    wall A 200 left
    wall B 150 left
    wall C 200 left
    wall D 150 left
    door bath on A at 20 width 90
    """
  check_report(sheet, 1, """
    PLAN, in cm

    Bath: 3.00 m², wall A starts at 0 east, 150 south
      wall A                 200  east
      wall B                 150  north
      wall C                 200  west
      wall D                 150  south
      distance to door bath   20
      width of door bath       9

    Not on the plan: Hall

    CHANGED FROM THE SHEET

      Bath, width of door bath (line 13)  90 -> 9  corrected

    MEASURE AGAIN

    1. Bath, width of door bath (line 13) is 90, but the rest make it 9: a gap of 81.
       Any one of these corrections fits, and the plan uses the first:
         Bath, width of door bath (line 13)  90 -> 9 (wrong unit or decimal point); 10 (one digit wrong)
       The mistake could also be here, where too little is known to offer a correction:
         Hall, width of door bath (line 7)  9

    2. Nothing forces these missing lengths:
         Hall, wall B (line 4)  ?

    QUANTITIES

    Hall: floor ?, skirting ?, walls ?
    Bath: floor 3.00 m², skirting ?, walls ?
    Total: floor ?, skirting ?, walls ?

    """)
}
