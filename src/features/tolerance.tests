// Gaps that are put down to the tape, and those that are just too large for that.
import server/scenarios { run_command }
import ../helpers { room }
import ../main { check_report, with_tool }

test "the longest wall takes up a gap that's within the tolerance" with scenarios {
  sheet = room("Living", "466r 540r 310r 140l 154r 400r")
  check_report(sheet, 0, """
    PLAN, in cm

    Living: 22.90 m², wall A starts at 0 east, 0 south
      wall A  464  east
      wall B  540  south
      wall C  310  west
      wall D  140  north
      wall E  154  west
      wall F  400  north

    CHANGED FROM THE SHEET

      Living, wall A (line 2)  466 -> 464  within the tolerance

    MEASURE AGAIN: nothing

    """)
}

test "three walls share a gap of 3" with scenarios {
  sheet = room("Living", "466r 540r 309r 140l 154r 400r")
  check_report(sheet, 0, """
    PLAN, in cm

    Living: 22.94 m², wall A starts at 0 east, 0 south
      wall A  465  east
      wall B  540  south
      wall C  310  west
      wall D  140  north
      wall E  155  west
      wall F  400  north

    CHANGED FROM THE SHEET

      Living, wall A (line 2)  466 -> 465  within the tolerance
      Living, wall C (line 4)  309 -> 310  within the tolerance
      Living, wall E (line 6)  154 -> 155  within the tolerance

    MEASURE AGAIN: nothing

    """)
}

test "two walls can't share a gap of 3" with scenarios {
  sheet = room("Hall", "400r 300r 403r 300r")
  check_report(sheet, 1, """
    PLAN, in cm

    Hall: 12.09 m², wall A starts at 0 east, 0 south
      wall A  403  east
      wall B  300  south
      wall C  403  west
      wall D  300  north

    CHANGED FROM THE SHEET

      Hall, wall A (line 2)  400 -> 403  corrected

    MEASURE AGAIN

    1. Hall, wall C (line 4) is 403, but the rest make it 400: a gap of 3.
       Any one of these corrections fits, and the plan uses the first:
         Hall, wall A (line 2)  400 -> 403, 402, 404, 401, 405 (one digit wrong)
         Hall, wall C (line 4)  403 -> 400, 401, 402 (one digit wrong)

    """)
}

fn hall_and_study(first_offset: Int) -> Text {
  hall = room("Hall", "400r 300r 400r 300r", [
    "door x on B at {first_offset} width 80 thickness 10",
    "door y on B at 149 width 80 thickness 10",
  ])
  doors = ["door x on A at 19 width 80", "door y on A at 151 width 80"]
  hall + room("Study", "300l 200l 300l 200l", doors)
}

test "four distances to doors share a gap of 4, but not one of 5" with scenarios {
  sheet = hall_and_study(21)
  check_report(sheet, 0, """
    PLAN, in cm

    Hall: 12.00 m², wall A starts at 0 east, 0 south
      wall A               400  east
      wall B               300  south
      wall C               400  west
      wall D               300  north
      distance to door x    20
      width of door x       80
      thickness at door x   10
      distance to door y   150
      width of door y       80
      thickness at door y   10

    Study: 6.00 m², wall A starts at 410 east, 0 south
      wall A              300  south
      wall B              200  east
      wall C              300  north
      wall D              200  west
      distance to door x   20
      width of door x      80
      distance to door y  150
      width of door y      80

    CHANGED FROM THE SHEET

      Hall, distance to door x (line 6)    21 -> 20    within the tolerance
      Hall, distance to door y (line 7)    149 -> 150  within the tolerance
      Study, distance to door x (line 13)  19 -> 20    within the tolerance
      Study, distance to door y (line 14)  151 -> 150  within the tolerance

    MEASURE AGAIN: nothing

    """)
  with_tool(() => {
    expect run_command("-", input: hall_and_study(22)).exit_code == 1
  })
}

test "a correction fits if the walls can share what's left, but a misread length is exact"
    with scenarios {
  sheet = room("Living", "645r 540r 309r 140l 153r 400r")
  check_report(sheet, 1, """
    PLAN, in cm

    Living: 22.90 m², wall A starts at 0 east, 0 south
      wall A  464  east
      wall B  540  south
      wall C  310  west
      wall D  140  north
      wall E  154  west
      wall F  400  north

    CHANGED FROM THE SHEET

      Living, wall A (line 2)  645 -> 464  corrected
      Living, wall C (line 4)  309 -> 310  within the tolerance
      Living, wall E (line 6)  153 -> 154  within the tolerance

    MEASURE AGAIN

    1. Living, wall A (line 2) is 645, but the rest make it 462: a gap of 183.
       Any one of these corrections fits, and the plan uses the first:
         Living, wall A (line 2)  645 -> 465 (digits swapped); 462 (misread)
         Living, wall C (line 4)  309 -> 492 (misread)
         Living, wall E (line 6)  153 -> 336 (misread)

    """)
}
