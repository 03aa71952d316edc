# roomsketch

Assembles tape-measured rooms into a floor plan, fills in the lengths that the others force, and
finds the miscopied length or wrong turn that would explain each gap.

    stet release -o out/roomsketch
    out/roomsketch examples/apartment.txt --svg plan.svg

It prints each room's dimensions, everything that it drew differently from your sheet, and what to
measure again. `--svg` also draws the plan, and `-` reads the sheet from standard input. The
example's report ends:

    2. Kitchen, wall C (line 28) is 421, but the rest make it 412: a gap of 9.
       Any one of these corrections fits, and the plan uses the first:
         Kitchen, wall A (line 26)  412 -> 421 (digits swapped); 422 (one digit wrong)
         Kitchen, wall C (line 28)  421 -> 412 (digits swapped); 411 (one digit wrong)

It exits with 0 if there's nothing to measure, 1 if there is, 2 if the sheet or the command line
can't be read, and 3 if the output can't be written. It never changes the sheet.

## The sheet

Walk around each room in either direction, from any corner, and write down each wall and the turn
at its end. Write `?` for any length that you didn't take.

    units cm        # or mm, m or inches. The default is cm.
    tolerance 1     # the largest gap to blame on the tape. The default is 2 cm or 0.75 inches.

    room Hall
      wall A 400 right
      wall B 300 right
      wall C ?   right
      wall D 300 right
      diagonal A C 500
      door bath on B at 20 width 80 thickness 10

    room Small bath
      wall A 200 right
      wall B 250 right
      wall C 200 right
      wall D 250 right
      door bath on D at 150 width 80

- `wall NAME LENGTH left|right` is the next wall, measured on the inside. Its name is any one word.
- `diagonal A C LENGTH` runs from the corner where wall A starts to the one where wall C starts.
- `door NAME on WALL at LENGTH width LENGTH` is a door, and `at` runs from the start of its wall to
  the nearer side of the opening. Give a door the same name in two rooms to join them, and add the
  wall's `thickness` in at least one. A door that's in only one room leads outside.
- A length is below a million, and has at most three decimals. Diagonals and doors come after the
  walls that they name.

## The slips that it tries

It tries a reversed turn, two neighboring digits swapped, a wrong unit or decimal point, and one
digit wrong, added or left out. It also sets each suspect length aside, and offers whatever the
others force it to be as "misread". A room that no single correction explains is left off the plan,
with a list of what to measure.

An apartment takes a few hundredths of a second, and 400 rooms with three slips take a few seconds.
Many slips among doors that form loops take longer, since their corrections are tried together.

## What's proved, and what's tested

Proved, for every input:
- A room's floor is made just when its walls, as they're drawn, lead back to where they started.
- No two floors in one piece of a plan overlap. That's proved of the rectangles that a floor is cut
  into, and the cutting is only tested.
- The lists of changes have just those lengths and turns that the plan doesn't have as written.
  Printing the lists, and drawing the floors with the plan's lengths, are only tested.

Checked on every run: before a correction is offered, a plan is laid out with it, in which its room
has to have such a floor. So it closes the room and overlaps no other in its piece.

Only tested: that every correction that fits is shown, that what's filled in is right, and that a
sound sheet raises no alarm. Those tests plant slips in made-up apartments, and compare the answers
with a separate judge that tries every wrong digit, swap and turn. The sheet's format, the other
kinds of slip, the report and the drawing are tested by examples.
