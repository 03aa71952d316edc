# Reviews

## 2027-01-08, of commit 09957ab
I found two bugs, both by hand, and changed no code.

I ran some 160,000 made-up apartments of up to twelve rooms, from a generator of my own, in cm and
in feet and sixteenths, with tape error, missing lengths and up to five slips. Parts of them were
checked against rules 2, 4, 5, 6, 7 and 10 in NOTES.md, with offered corrections written back into
the sheet. None broke a rule, crashed or reached the search's limit. One more slip in the two hard
sheets in test/ took 28 s at most. By hand I tried a byte order mark, CRLF, curly quotes, `#` in a
name, an empty sheet, lengths of 0 and of nearly a million, a tolerance of 0, doors on the wrong
wall, a missing `units` line, and the report appended to its sheet. I didn't look at the picture.

### Bug 1: a leading zero hides corrections, including the true one
    units inches
    room K
    wall A 09'05 right
    wall B 08'02 right
    wall C 09'05 right
    wall D 08'02 right
    door d on A at 03'03 width 08'08

The door is really `02'08` wide, so one digit is wrong, and with that width the sheet closes.

**Right:** the width's corrections are `104 -> 8, 20, 32, 44, 56, 68 (one digit wrong)`, as they are
when the feet have no leading zeros. NOTES.md lets any number in a length have them, and rule 4 says
that every correction that fits is shown.

**Got:** just `104 -> 8 (one digit too many)` for the width. The true 32 isn't offered, and nothing
says that more may fit.

It's the same in cm: on a wall of 400, `at 350 width 080` isn't offered 010 to 050. Where the others
force the length, it's offered under the wrong name: `06'05` for `09'05` is "misread".

### Bug 2: a wall that's filled in from a diagonal makes a right sheet overlap
    room Living
    wall A 800 right
    wall B 417 right
    wall C 293 right
    wall D 117 left
    wall E 507 right
    wall F 300 right
    door hall on D at 15 width 80 thickness 7
    room Hall
    wall A 500 left
    wall B ? left
    wall C 500 left
    wall D ? left
    diagonal A C 513.8
    door hall on B at 15 width 80

The hall is really 500 by 110, and lies in the living room's corner behind walls of 7 cm. Its
diagonal is really 511.96, and every other length is exact. So the errors add up to 1.84, and the
tolerance is 2.

**Right:** no gap, by rule 6: "If the errors add up to no more than the tolerance, no gap at all."
The hall's width could be listed to be measured, as NOTES.md has it for a side whose error could
explain why it makes no room. README.md's warning about very thin walls doesn't cover this, since it
also says that such a sheet isn't called wrong, and 7 cm is an ordinary partition.

**Got:** the width is filled in as 118.3, and then "Living overlaps Hall", with corrections to seven
lengths. The plan changes the door's distance from 15, which is right, to 1.5. With a diagonal of
512, there's nothing to measure.

### For the owner to decide
README.md or NOTES.md allows each of these, but each could hurt. I saw them all.

1. **A turn that's listed with no correction leaves the quantities looking certain.** Take walls A
   to F of `87 right`, `313 left`, `? right`, `? right`, `354 right` and `? left`, with
   `diagonal B E 442`. The turn after B is the slip, and is listed with no correction. The floor is
   given as just 4.11 m², but it's 15.08. A length that's listed like that makes the figure `?`.
   Should a turn?
2. **With `thickness ?`, a correction can put one room through another.** A kitchen and a bath lie
   along one wall of a hall, and the kitchen's walls along it are 300 and 600. With
   `thickness 10` at both doors, only `600 -> 300` is offered. With `thickness ?`, `300 -> 600` is
   offered first and drawn, though it runs 290 into the bath for any likely thickness. SPEC.md says
   that a correction leaves its room overlapping no other.
3. **A room with two slips is told of only one.** For walls of 412, 305, 421 and 350, just 305 and
   350 are listed to measure. The gap between 412 and 421 isn't mentioned, so that's another trip.
4. **A false alarm can move a right length a long way.** On a wall of 399, `at 321 width 81` has
   each length within 1 cm of a door that's flush with the corner. The plan draws the door at 231.
5. **A correction may be impossible to write down.** With 50.1 and `99-1/16` facing a wall of 200,
   the plan uses `200 -> 149.1625`, which no form can write. This is NOTES.md's first open question.
6. **Meters with no `units` line hide every slip.** Walls of 4.12, 3.05, 4.21 and 3.50 are read as
   cm, so 3.50 becomes 3.05 "within the tolerance", with nothing to measure and exit code 0. The
   only hints are "PLAN, in cm" and an area of 0.00 m².
