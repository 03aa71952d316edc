# roomsketch

After you measure an apartment with a tape, the walls often don't meet on paper. roomsketch reads
your measurements and puts the rooms together into a floor plan. It fills in the lengths that the
others force, and finds the miscopied length or wrong turn that would explain each gap, so that you
know what to measure again. It can also draw the plan, and work out the flooring, skirting and paint
to order.

## An example

You write your measurements in a text file, which is called the sheet. This one is
examples/kitchen.txt. One of the hall's walls wasn't measured, and one of the kitchen's was
miscopied.

    units cm
    height 250

    room Hall
      wall A 400 right
      wall B 300 right
      wall C ?   right
      wall D 300 right
      door kitchen on B at 20 width 90 thickness 10 height 210

    room Kitchen
      wall A 412 right
      wall B 305 right
      wall C 421 right   # This was really 412.
      wall D 305 right
      door kitchen on D at 195 width 90
      window sink on B at 100 width 100 height 120

From the top of this project, build the program and run it on that sheet:

    stet release -o out/roomsketch
    out/roomsketch examples/kitchen.txt --quantities --svg plan.svg

It draws the plan in plan.svg, and prints this report:

    PLAN, in cm

    Hall: 12.00 m², wall A starts at 0 east, 0 south
      wall A                     400  east
      wall B                     300  south
      wall C                     400  west
      wall D                     300  north
      distance to door kitchen    20
      width of door kitchen       90
      thickness at door kitchen   10

    Kitchen: 12.84 m², wall A starts at 410 east, 0 south
      wall A                    421  east
      wall B                    305  south
      wall C                    421  west
      wall D                    305  north
      distance to door kitchen  195
      width of door kitchen      90
      distance to window sink   100
      width of window sink      100

    CHANGED FROM THE SHEET

      Hall, wall C (line 7)      ? -> 400    filled in
      Kitchen, wall A (line 12)  412 -> 421  corrected

    MEASURE AGAIN

    1. Kitchen, wall C (line 14) is 421, but the rest make it 412: a gap of 9.
       Any one of these corrections fits, and the plan uses the first:
         Kitchen, wall A (line 12)  412 -> 421 (digits swapped); 422, 419 (one digit wrong)
         Kitchen, wall C (line 14)  421 -> 412 (digits swapped); 411 (one digit wrong)

    QUANTITIES

    Hall: floor 12.00 m², skirting 13.10 m, walls 33.11 m²
    Kitchen: floor 12.54 to 12.84 m², skirting 13.42 to 13.62 m, walls 32.71 to 33.21 m²
    Total: floor 24.54 to 24.84 m², skirting 26.52 to 26.72 m, walls 65.82 to 66.32 m²

The report gives each room's dimensions, then everything that was drawn differently from your sheet,
and then what to measure again. Here the sheet can't tell which of two kitchen walls is wrong, so
both are listed, and the kitchen's quantities are ranges. Change the 421 to 412, and there's nothing
left to measure. There's a larger sheet, with five rooms and two slips, in examples/apartment.txt.

You can leave out either option, and give `-` in place of the file to read the sheet from standard
input. The program exits with 0 if there's nothing to measure, 1 if there is, 2 if the sheet or the
command line can't be read, and 3 if the output can't be written. It never changes the sheet.
`--svg` replaces a file only if it's empty or begins with `<svg`. Otherwise it prints no report, and
exits with 2.

## The sheet

Walk around each room in either direction, from any corner, and write down each wall and the turn
at its end. Write `?` for any length that you didn't take.

    units cm        # or mm, m or inches. The default is cm.
    tolerance 1     # twice the error to blame on the tape. The default is 2 cm or 0.75 inches.
    height 250

    room Hall
      wall A 400 right
      wall B 300 right
      wall C ?   right
      wall D 300 right
      diagonal A C 500
      door bath on B at 20 width 80 thickness 10 height 200
      window north on A at 200 width 120 height 140

    room Small bath
      wall A 200 right
      wall B 250 right
      wall C 200 right
      wall D 250 right
      door bath on D at 150 width 80

- `wall NAME LENGTH left|right` is the next wall, measured on the inside. Its name is any one word.
- `diagonal A C LENGTH` runs from the corner where wall A starts to the one where wall C starts.
- `door NAME on WALL at LENGTH width LENGTH` is a door, and `at` runs from the start of its wall to
  the nearer side of the opening. Give a door the same name in two rooms to join them, and add the
  wall's `thickness` in at least one. A door that's in only one room leads outside.
- `window NAME on WALL at LENGTH width LENGTH` is a window. It joins no rooms, so each room can use
  the same names, and it follows every rule for a door that leads outside.
- Two doors or windows in one wall may overlap by the tolerance at most.
- `height LENGTH` before the first room is the ceiling's height, and in a room it's that room's. A
  door's or window's line may end with its own `height LENGTH`, which for a door serves both rooms,
  unless each gives one. A height can't be 0, nor an opening taller than its room. Heights are never
  corrected, filled in or drawn, and may be left out.
- A wall can't be 0 thick, so measure an open plan as one room.
- A length is below a million, and has at most three decimals. Diagonals, doors and windows come
  after the walls that they name.

### Feet, inches and fractions

With `units inches`, any length may also be written in these forms, as one word. That includes the
tolerance and heights, even above the `units` line, and you can mix the forms.

| Written | Inches |
|-|-|
| `12'` | 144 |
| `12'5` or `12'5"` | 149 |
| `12'5.5` or `12'5-1/2` | 149.5 |
| `12'1/2` or `12'0-1/2` | 144.5 |
| `30-3/8` or `30-3/8"` | 30.375 |
| `3/4` | 0.75 |

- Feet are a whole number. The inches after them may be left out, and come to less than 12.
- A fraction's bottom is 2, 4, 8 or 16, and its top is at least 1 and less than that. Any inches
  before it are a whole number.
- A closing `"` may follow any inches.

Any other form is refused, and so are these in a metric sheet. The report and the picture give
inches with decimals. A sixteenth is kept exactly, so `12'5-1/16` is printed as 149.0625.

## Quantities

`--quantities` ends the report with what to order, in meters, or in feet for a sheet in inches. The
figures use the lengths as drawn. Skirting is the length of a room's walls, less its doors. Walls is
that length times the room's height, less its doors and windows. A figure is `?` if its room isn't
on the plan, or it needs a length or a height that's unknown, or a length that's listed to measure
again with no correction. Where a gap lists anything with no correction, that goes for every length
and turn under the gap, and all of a room's figures need its turns. Whatever has no height is named
after the total.

While there's a gap, a figure runs from the least to the most that it comes to with the corrections
that are offered. With several gaps, it's worked out for every combination that closes. If there are
too many for a few seconds' work, the range is wider, and allows each length the tolerance either
way. With more than twelve rooms, or more than two turns in doubt, every figure is then `?`.

## When a sheet closes

A room's walls form loops, and so do doors that lead around to the same room. A sheet closes if one
length in each loop can take up its gap, by moving no more than the tolerance. It also closes if all
its loops can be closed at once with no length moved by more than half the tolerance. So at the
default, a rectangle may have a gap of 2 cm, three walls 3 cm, and a loop of ten lengths 10 cm. Each
length that's moved is listed as "within the tolerance".

**A small slip can hide in a long loop.** If 46 is copied as 40 in a loop of ten lengths, the others
take it up, and there's nothing to measure again. A smaller tolerance hides less.

**A right sheet can still be called wrong,** though not for a gap in its walls or a loop of doors,
if every length is within half the tolerance. These are checked on the plan, with no more allowance
for resting on several lengths:
- A diagonal has to be within the tolerance of the distance between its corners.
- A door may run past a corner, or into another door, by the tolerance at most.
- Rooms can't overlap at all, nor can a room's walls meet, and a missing thickness or width has to
  come out above 0. Only a very thin wall or a very narrow step makes that likely. If the error in a
  side that's worked out from a diagonal could explain it, that side is just listed to be measured.

## The slips that it tries

It tries a reversed turn, two neighboring digits swapped, a wrong metric unit or decimal point, and
one digit wrong, added or left out. It also sets each suspect length aside, and offers whatever the
others force it to be as "misread". If too little is known to correct a suspect, it's just listed. A
room that no single correction explains is left off the plan, with a list of what to measure.

With feet and fractions, it tries the digits that you copied down. So if `12'5` was copied as
`21'5`, the report says `257 -> 149 (digits swapped)`.

## How long it takes

An apartment usually takes a few hundredths of a second, and 400 rooms with three slips take a few
seconds, or longer if their gaps have to be shared. Several gaps take longer too, since their
corrections are tried together, and about 1 in 100 twelve-room sheets with two slips takes from ten
seconds to a minute. The search has a limit, which is for large or badly wrong sheets. Past it, each
gap's corrections are tried with just one for each of the others, and the report says that more may
fit. It says so too if a building is too large to try every length against a slight gap.

## Limits

- **A diagonal that's just out can take minutes on a sheet of 100 rooms,** and longer on a larger
  one. The search's limit doesn't cut that short, and nothing is printed in the meantime.
- **A window above a door counts as an overlap,** and so does one above another window, since only
  their places along the wall are compared. If you leave the window out, the paint is overstated.
- **With `thickness ?`, a correction can put one room through another.** Rooms are only compared
  where the measurements fix them to each other, so give the thickness if you can.
- **A room with two slips is left off the plan, with only one of its gaps listed.** Walls of 412,
  305, 421 and 350 get you only the 305 and the 350 to measure, so check all of such a room.
- **Meters with no `units` line are read as cm, which hides slips.** The difference between 3.05 and
  3.50 is then within the tolerance. The only signs are "PLAN, in cm" and an area of 0.00 m².

## What's proved, and what's tested

### Proved

These rules are proved for every sheet on which the program finishes:
- A word is read as a length just if it's in one of the forms above and below a million, and then as
  exactly the length that it stands for. Splitting a line into words, and refusing feet, fractions
  and `"` in a metric sheet, are only tested.
- Every room on the plan closes, with the lengths and directions that the plan lists. That its walls
  don't cross is only tested.
- No two rooms in one piece overlap. A piece is a set of rooms that doors fix to each other. Which
  rooms form a piece, and where a door puts a room, are only tested. A thickness or a door's place
  that stays `?` can split a piece, and rooms in different pieces may then overlap unnoticed.
- A floor's area is added up from rectangles that cover its inside exactly once.
- The list of changes has every length and turn that the plan doesn't have as written, and no other.
- No length on the plan is further than the tolerance from what you wrote, or from its correction.
  That sharing a gap moves a length by only half as much is only tested. So is that a diagonal's
  length on the plan is the distance between its corners.
- No two doors or windows in one wall overlap by more than the tolerance, if the plan has their
  places and widths. Reading which wall each is in is only tested.
- Each correction that's offered closes its room, along with one that's offered for each other gap.
  That it does so with your other turns as written, and leaves the room overlapping no other, is
  only tested. The plan that you get has each gap's first correction.
- A room is left off the plan only if the report lists it as having no correction, or the length of
  one of its walls isn't known.
- A figure's range, unless it's `?`, covers every way to close the whole sheet with one offered
  correction for each gap. That's proved only where the combinations are few enough to try them all.
  The figures' arithmetic, and that a rewritten sheet gets the same plan, are only tested.

Some of those hold because they're checked on every run: a plan is refused if two rooms or two
openings overlap, a correction is dropped if its room isn't on its plan, and the program stops if a
corrected turn or length is missing from it. The proofs stop short of printing the report and the
picture. Nor do they say that a sheet ever closes, that a correction is ever found, or that a
missing length is filled in whenever it can be, and only then.

### Only tested

You can rely on the rules below as far as tests can show. They're tried on made-up apartments of up
to twelve rooms, in every unit, with tape error, missing lengths and up to two slips. Most answers
are compared with the true apartment, or with a separate judge that uses none of the program's code.
Sheets in feet and sixteenths get fewer tests.

- **You're shown every correction that fits.** Leading zeros cost none, which is tested on single
  lengths. With two gaps, each shows all that fit with any correction for the other, apart from an
  exception in NOTES.md. On a sheet with tape error, it's the program's own layout that tells the
  tests what fits, and the judge checks the plans that it makes.
- **An ordinary job doesn't reach the search's limit.** That's up to twelve rooms and two slips,
  with every other length within half the tolerance.
- **If one mistake makes your sheet wrong, it's among the things to measure again.**
- **The tape's error raises no false alarm.** If every length is within half the tolerance, no gap
  is reported in walls or in a loop of doors. If the errors add up to no more than the tolerance,
  none is reported at all. A length is moved only if it's on a loop with a gap.
- **Each gap that's reported comes from your sheet,** and not just from a correction to another gap.
  Where the tape's error is shared, that's only tested by examples.
- **What's filled in is near the truth.** If the errors add up to no more than the tolerance, it's
  within the tolerance, or within five tolerances for each diagonal on the sheet. No distance is
  filled in below 0.
- **A door whose place is missing is no obstacle,** so long as some place for it makes a plan. If
  none does, that's a gap.
- **A range covers each way to correct your sheet.** If you write in one offered correction for each
  gap, and nothing is left to measure, each figure is within its range. With one gap, the range is
  no wider than that takes, unless the truth may lie beyond the corrections that are offered.
- **After one slip that has a name, each true figure is within what's shown, or is `?`,** if the
  sheet is otherwise exact. A side that's worked out from a rounded diagonal can still miss the true
  figure very slightly.
- **A window is treated as a door that leads outside is,** in the plan and in what to measure again.
- **The report and the picture show the same plan,** with the lengths that the report lists.

The sheet's format, the report's wording, which figures are `?`, and sheets with more slips are
tested mostly by examples. That the program never crashes or hangs is only tested, on damaged sheets
and a few with many gaps. So is that it never overwrites the sheet, or any other file but a picture.

## Working on it

NOTES.md has the rules that must always hold, and the finer ones that this page leaves out. A run
starts in src/main.stet. reader.stet reads the sheet, layout.stet makes a plan of it or finds a
fault, and diagnosis.stet looks for corrections. Then report.stet, drawing.stet and estimates.stet
give the results. The tests of the whole command are in src/features/, with a file for each feature.
A change has to pass `stet prove --thorough` and `stet test --thorough --scripts`.
