// The plan that's printed, and its pieces.
import server/scenarios
import ../helpers { room }
import ../main { check_report }

test "prints the plan, and each length that isn't as written" with scenarios {
  hall = room("Hall", "401r ?r 400r 300r", ["door d on B at 20 width 80 thickness 10"])
  bath = room("Bath", "200r 350r 200r 350r", ["door d on D at 210 width 80"])
  check_report(hall + bath, 0, """
    PLAN, in cm

    Hall: 12.00 m², wall A starts at 0 east, 40 south
      wall A               400  east
      wall B               300  south
      wall C               400  west
      wall D               300  north
      distance to door d    20
      width of door d       80
      thickness at door d   10

    Bath: 7.00 m², wall A starts at 410 east, 0 south
      wall A              200  east
      wall B              350  south
      wall C              200  west
      wall D              350  north
      distance to door d  210
      width of door d      80

    CHANGED FROM THE SHEET

      Hall, wall A (line 2)  401 -> 400  within the tolerance
      Hall, wall B (line 3)  ? -> 300    filled in

    MEASURE AGAIN: nothing

    """)
}

test "rooms that no door joins are separate pieces" with scenarios {
  sheet = """
    # Nothing joins the shed to the bath.
    units m
    room Small bath
    wall A ? right
    wall B 1.5 right
    wall C ? right
    wall D 1.5 right
    diagonal A C 2.5  # corner to corner
    room Shed
    wall A 3 left
    wall B 2.25 left
    wall C 3 left
    wall D 2.25 left

    """
  check_report(sheet, 0, """
    PLAN, in m

    Piece 1 of 2, which nothing fixes to the others

    Small bath: 3.00 m², wall A starts at 0 east, 0 south
      wall A             2  east
      wall B           1.5  south
      wall C             2  west
      wall D           1.5  north
      diagonal A to C  2.5

    Piece 2 of 2, which nothing fixes to the others

    Shed: 6.75 m², wall A starts at 0 east, 2.25 south
      wall A     3  east
      wall B  2.25  north
      wall C     3  west
      wall D  2.25  south

    CHANGED FROM THE SHEET

      Small bath, wall A (line 4)  ? -> 2  filled in
      Small bath, wall C (line 6)  ? -> 2  filled in

    MEASURE AGAIN: nothing

    """)
}
