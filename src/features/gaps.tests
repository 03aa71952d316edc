// Gaps between rooms, and rooms that are left off the plan.
import server/scenarios
import ../main { check_report }

test "a slip in a hall's door is one gap" with scenarios {
  sheet = """
    room Hall
    wall A 1000 right
    wall B 120 right
    wall C 1000 right
    wall D 120 right
    door wc on A at 210 width 80 thickness 10
    door kitchen on A at 300 width 80 thickness 10
    door living on A at 700 width 80 thickness 10
    room WC
    wall A 100 left
    wall B 200 left
    wall C 100 left
    wall D 200 left
    door wc on A at 10 width 80
    room Kitchen
    wall A 400 left
    wall B 200 left
    wall C 400 left
    wall D 200 left
    door kitchen on A at 80 width 80
    door dining on B at 50 width 80 thickness 10
    room Living
    wall A 370 left
    wall B 200 left
    wall C 370 left
    wall D 200 left
    door living on A at 70 width 80
    door dining on D at 70 width 80
    """
  check_report(sheet, 1, """
    PLAN, in cm

    Hall: 12.00 m², wall A starts at 0 east, 210 south
      wall A                     1000  east
      wall B                      120  south
      wall C                     1000  west
      wall D                      120  north
      distance to door wc         120
      width of door wc             80
      thickness at door wc         10
      distance to door kitchen    300
      width of door kitchen        80
      thickness at door kitchen    10
      distance to door living     700
      width of door living         80
      thickness at door living     10

    WC: 2.00 m², wall A starts at 110 east, 200 south
      wall A               100  east
      wall B               200  north
      wall C               100  west
      wall D               200  south
      distance to door wc   10
      width of door wc      80

    Kitchen: 8.00 m², wall A starts at 220 east, 200 south
      wall A                    400  east
      wall B                    200  north
      wall C                    400  west
      wall D                    200  south
      distance to door kitchen   80
      width of door kitchen      80
      distance to door dining    50
      width of door dining       80
      thickness at door dining   10

    Living: 7.40 m², wall A starts at 630 east, 200 south
      wall A                   370  east
      wall B                   200  north
      wall C                   370  west
      wall D                   200  south
      distance to door living   70
      width of door living      80
      distance to door dining   70
      width of door dining      80

    CHANGED FROM THE SHEET

      Hall, distance to door wc (line 6)  210 -> 120  corrected

    MEASURE AGAIN

    1. WC overlaps Kitchen.
       Any one of these corrections fits, and the plan uses the first:
         Hall, distance to door wc (line 6)   210 -> 120 (digits swapped); 21, 2.1, 0.21 (wrong unit or decimal point); 110 (one digit wrong); 10, 20 (one digit too many)
         Hall, thickness at door wc (line 6)  10 -> 1000, 10000 (wrong unit or decimal point); 210, 310, 410, 510, 610, 710, 810, 910 (one digit left out)

    """)
}

test "a slip in a room that can't be drawn is one gap, and is listed to be measured"
    with scenarios {
  sheet = """
    room Hall
    wall A 1000 right
    wall B ? right
    wall C 1000 right
    wall D ? right
    door wc on A at 210 width 80 thickness 10
    door kitchen on A at 300 width 80 thickness 10
    door living on A at 700 width 80 thickness 10
    room WC
    wall A 100 left
    wall B 200 left
    wall C 100 left
    wall D 200 left
    door wc on A at 10 width 80
    room Kitchen
    wall A 400 left
    wall B 200 left
    wall C 400 left
    wall D 200 left
    door kitchen on A at 80 width 80
    door dining on B at 50 width 80 thickness 10
    room Living
    wall A 370 left
    wall B 200 left
    wall C 370 left
    wall D 200 left
    door living on A at 70 width 80
    door dining on D at 70 width 80

    """
  check_report(sheet, 1, """
    PLAN, in cm

    WC: 2.00 m², wall A starts at 0 east, 200 south
      wall A               100  east
      wall B               200  north
      wall C               100  west
      wall D               200  south
      distance to door wc   10
      width of door wc      80

    Living: 7.40 m², wall A starts at 430 east, 200 south
      wall A                   370  east
      wall B                   200  north
      wall C                   370  west
      wall D                   200  south
      distance to door living   70
      width of door living      80
      distance to door dining   70
      width of door dining      80

    Not on the plan: Hall, Kitchen

    CHANGED FROM THE SHEET: nothing

    MEASURE AGAIN

    1. WC overlaps Kitchen.
       No single correction fits, so Kitchen is left off the plan.
       Measure:
         Hall, distance to door wc (line 6)           210
         Hall, thickness at door wc (line 6)          10
         Hall, distance to door kitchen (line 7)      300
         Hall, thickness at door kitchen (line 7)     10
         WC, wall A (line 10)                         100
         WC, wall B (line 11)                         200
         WC, distance to door wc (line 14)            10
         Kitchen, wall A (line 16)                    400
         Kitchen, wall B (line 17)                    200
         Kitchen, distance to door kitchen (line 20)  80

    2. Nothing forces these missing lengths:
         Hall, wall B (line 3)  ?

    """)
}

test "a correction that would overlap another room is blocked, and the report says by what"
    with scenarios {
  sheet = """
    room Hall
    wall A 400 right
    wall B 200 right
    wall C 180 left
    wall D 300 right
    wall E 220 right
    wall F 500 right
    door d on D at 150 width 80 thickness 10
    room Bath
    wall A 200 right
    wall B 543 right
    wall C 200 right
    wall D 534 right
    door d on D at 130 width 80

    """
  check_report(sheet, 1, """
    PLAN, in cm

    Hall: 14.60 m², wall A starts at 0 east, 0 south
      wall A               400  east
      wall B               200  south
      wall C               180  west
      wall D               300  south
      wall E               220  west
      wall F               500  north
      distance to door d   150
      width of door d       80
      thickness at door d   10  not drawn

    Not on the plan: Bath

    CHANGED FROM THE SHEET: nothing

    MEASURE AGAIN

    1. Bath, wall B (line 11) is 543, but the rest make it 534: a gap of 9.
       No single correction fits, so Bath is left off the plan.
       One would close the room, but for this: Hall overlaps Bath.
       Measure:
         Hall, wall B (line 3)               200
         Hall, wall C (line 4)               180
         Hall, wall D (line 5)               300
         Hall, wall E (line 6)               220
         Hall, distance to door d (line 8)   150
         Hall, width of door d (line 8)      80
         Hall, thickness at door d (line 8)  10
         Bath, wall A (line 10)              200
         Bath, wall B (line 11)              543
         Bath, wall D (line 13)              534
         Bath, distance to door d (line 14)  130

    """)
}

test "rooms are left off if their doors don't face each other, or a wall was left out"
    with scenarios {
  sheet = """
    units mm
    room Hall
    wall A 4000 right
    wall B 3000 right
    wall C 4000 right
    wall D 3000 right
    door x on B at 200 width 800 thickness 100
    door y on C at 500 width 800 thickness 100
    room Study
    wall A 3000 right
    wall B 3000 right
    wall C 3000 right
    wall D 3000 right
    door x on D at 2000 width 800
    door y on D at 500 width 800
    room Closet
    wall A 900 right
    wall B 600 right
    wall C 900 right

    """
  check_report(sheet, 1, """
    PLAN, in mm

    Hall: 12.00 m², wall A starts at 0 east, 0 south
      wall A               4000  east
      wall B               3000  south
      wall C               4000  west
      wall D               3000  north
      distance to door x    200
      width of door x       800
      thickness at door x   100  not drawn
      distance to door y    500
      width of door y       800
      thickness at door y   100  not drawn

    Not on the plan: Study, Closet

    CHANGED FROM THE SHEET: nothing

    MEASURE AGAIN

    1. The two sides of door x (line 7) don't face each other.
       No single correction fits, so Study is left off the plan.
       Check which wall each door is on, and that no room has left and right swapped.

    2. Closet turns right 3 times and left 0 times, but a room turns one way 4 more times.
       No single correction fits, so Closet is left off the plan.
       Check each turn in the room (line 16), and that no wall was left out.

    """)
}
