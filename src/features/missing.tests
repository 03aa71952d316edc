// Missing lengths that are filled in, or listed to be measured.
import server/scenarios { run_command }
import ../main { check_report, with_tool }

test "a distance that comes out just below 0 is filled in as 0" with scenarios {
  sheet = """
    room A
    wall A 400 right
    wall B 300 right
    wall C 400 right
    wall D 300 right
    door x on B at 0 width 80 thickness 10
    door y on B at 150 width 80 thickness 10
    room B
    wall A 300 left
    wall B 200 left
    wall C 300 left
    wall D 200 left
    door x on A at ? width 80
    door y on A at 149 width 80
    """
  check_report(sheet, 0, """
    PLAN, in cm

    A: 12.00 m², wall A starts at 0 east, 0 south
      wall A               400  east
      wall B               300  south
      wall C               400  west
      wall D               300  north
      distance to door x     0
      width of door x       80
      thickness at door x   10
      distance to door y   149
      width of door y       80
      thickness at door y   10

    B: 6.00 m², wall A starts at 410 east, 0 south
      wall A              300  south
      wall B              200  east
      wall C              300  north
      wall D              200  west
      distance to door x    0
      width of door x      80
      distance to door y  149
      width of door y      80

    CHANGED FROM THE SHEET

      A, distance to door y (line 7)   150 -> 149  within the tolerance
      B, distance to door x (line 13)  ? -> 0      filled in

    MEASURE AGAIN: nothing

    """)
}

test "a missing distance stays unknown if a 0 would open a gap in a loop" with scenarios {
  sheet = """
    room Hall
    wall A 400 right
    wall B 400 right
    wall C 400 right
    wall D 400 right
    door x on B at 20 width 80 thickness 10
    door y on B at 120 width 80 thickness 10
    door z on B at 220 width 80 thickness 10
    room Bath
    wall A 400 left
    wall B 400 left
    wall C 400 left
    wall D 400 left
    door x on D at ? width 80
    door y on D at 98 width 80
    door z on D at 196 width 80

    """
  check_report(sheet, 1, """
    PLAN, in cm

    Hall: 16.00 m², wall A starts at 0 east, 0 south
      wall A               400  east
      wall B               400  south
      wall C               400  west
      wall D               400  north
      distance to door x    20
      width of door x       80
      thickness at door x   10
      distance to door y   120
      width of door y       80
      thickness at door y   10
      distance to door z   218
      width of door z       80
      thickness at door z   10

    Bath: 16.00 m², wall A starts at 410 east, 422 south
      wall A              400  east
      wall B              400  north
      wall C              400  west
      wall D              400  south
      distance to door x    ?
      width of door x      80
      distance to door y   98
      width of door y      80
      distance to door z  196
      width of door z      80

    CHANGED FROM THE SHEET

      Hall, distance to door z (line 8)  220 -> 218  within the tolerance

    MEASURE AGAIN

    1. Nothing forces these missing lengths:
         Bath, distance to door x (line 14)  ?

    """)
}

test "a side that a diagonal puts into the next room is listed to be measured" with scenarios {
  sheet = """
    room Living
    wall A 800 right
    wall B 417 right
    wall C 293 right
    wall D 117 left
    wall E 507 right
    wall F 300 right
    door hall on D at 15 width 80 thickness 7
    room Hall
    wall A 500 left
    wall B ? left
    wall C 500 left
    wall D ? left
    diagonal A C 513.8
    door hall on B at 15 width 80
    """
  check_report(sheet, 1, """
    PLAN, in cm

    Living: 27.43 m², wall A starts at 0 east, 0 south
      wall A                  800  east
      wall B                  417  south
      wall C                  293  west
      wall D                  117  north
      wall E                  507  west
      wall F                  300  north
      distance to door hall    15
      width of door hall       80
      thickness at door hall    7

    Not on the plan: Hall

    CHANGED FROM THE SHEET: nothing

    MEASURE AGAIN

    1. Nothing forces these missing lengths:
         Hall, wall B (line 11)  ?

    """)
  with_tool(() => {
    expect run_command("-", input: sheet.replace("513.8", "531.8")).stdout
      .contains("1. Living overlaps Hall.")
  })
}

test "a side that a diagonal can't settle is listed to be measured" with scenarios {
  sheet = """
    room Hall
    wall A 100 right
    wall B 420 left
    wall C 132 left
    wall D 420 right
    wall E 100 right
    wall F 520 right
    wall G 332 right
    wall H 520 right
    door d on C at 20 width 80 thickness 10
    room Bath
    wall A ? right
    wall B 400 right
    wall C ? right
    wall D 400 right
    diagonal A C 422
    door d on A at ? width 80

    """
  check_report(sheet, 1, """
    PLAN, in cm

    Hall: 11.72 m², wall A starts at 0 east, 0 south
      wall A               100  east
      wall B               420  south
      wall C               132  east
      wall D               420  north
      wall E               100  east
      wall F               520  south
      wall G               332  west
      wall H               520  north
      distance to door d    20
      width of door d       80
      thickness at door d   10

    Not on the plan: Bath

    CHANGED FROM THE SHEET: nothing

    MEASURE AGAIN

    1. Nothing forces these missing lengths:
         Bath, wall A (line 12)              ?
         Bath, distance to door d (line 17)  ?

    """)
}
