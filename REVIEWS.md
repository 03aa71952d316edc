# Reviews

## 2027-01-08, of commit 09957ab
I found two bugs, both by hand, and changed no code.

I ran some 160,000 made-up apartments of up to twelve rooms, from a generator of my own, in cm and
in feet and sixteenths, with tape error, missing lengths and up to five slips. Parts of them were
checked against rules 2, 4, 5, 6, 7 and 10 in NOTES.md, with offered corrections written back into
the sheet. None broke a rule, crashed or reached the search's limit. One more slip in the two hard
sheets in test/ took 28 s at most. By hand I tried a byte order mark, CRLF, curly quotes, `#` in a
name, an empty sheet, lengths of 0 and of nearly a million, a tolerance of 0, doors on the wrong
wall, a missing `units` line, and the report appended to its sheet. I didn't look at the picture.

### Bug 1: a leading zero hides corrections, including the true one
    units inches
    room K
    wall A 09'05 right
    wall B 08'02 right
    wall C 09'05 right
    wall D 08'02 right
    door d on A at 03'03 width 08'08

The door is really `02'08` wide, so one digit is wrong, and with that width the sheet closes.

**Right:** the width's corrections are `104 -> 8, 20, 32, 44, 56, 68 (one digit wrong)`, as they are
when the feet have no leading zeros. NOTES.md lets any number in a length have them, and rule 4 says
that every correction that fits is shown.

**Got:** just `104 -> 8 (one digit too many)` for the width. The true 32 isn't offered, and nothing
says that more may fit.

It's the same in cm: on a wall of 400, `at 350 width 080` isn't offered 010 to 050. Where the others
force the length, it's offered under the wrong name: `06'05` for `09'05` is "misread".

### Bug 2: a wall that's filled in from a diagonal makes a right sheet overlap
    room Living
    wall A 800 right
    wall B 417 right
    wall C 293 right
    wall D 117 left
    wall E 507 right
    wall F 300 right
    door hall on D at 15 width 80 thickness 7
    room Hall
    wall A 500 left
    wall B ? left
    wall C 500 left
    wall D ? left
    diagonal A C 513.8
    door hall on B at 15 width 80

The hall is really 500 by 110, and lies in the living room's corner behind walls of 7 cm. Its
diagonal is really 511.96, and every other length is exact. So the errors add up to 1.84, and the
tolerance is 2.

**Right:** no gap, by rule 6: "If the errors add up to no more than the tolerance, no gap at all."
The hall's width could be listed to be measured, as NOTES.md has it for a side whose error could
explain why it makes no room. README.md's warning about very thin walls doesn't cover this, since it
also says that such a sheet isn't called wrong, and 7 cm is an ordinary partition.

**Got:** the width is filled in as 118.3, and then "Living overlaps Hall", with corrections to seven
lengths. The plan changes the door's distance from 15, which is right, to 1.5. With a diagonal of
512, there's nothing to measure.

### For the owner to decide
README.md or NOTES.md allows each of these, but each could hurt. I saw them all.

1. **A turn that's listed with no correction leaves the quantities looking certain.** Take walls A
   to F of `87 right`, `313 left`, `? right`, `? right`, `354 right` and `? left`, with
   `diagonal B E 442`. The turn after B is the slip, and is listed with no correction. The floor is
   given as just 4.11 m², but it's 15.08. A length that's listed like that makes the figure `?`.
   Should a turn?
2. **With `thickness ?`, a correction can put one room through another.** A kitchen and a bath lie
   along one wall of a hall, and the kitchen's walls along it are 300 and 600. With
   `thickness 10` at both doors, only `600 -> 300` is offered. With `thickness ?`, `300 -> 600` is
   offered first and drawn, though it runs 290 into the bath for any likely thickness. SPEC.md says
   that a correction leaves its room overlapping no other.
3. **A room with two slips is told of only one.** For walls of 412, 305, 421 and 350, just 305 and
   350 are listed to measure. The gap between 412 and 421 isn't mentioned, so that's another trip.
4. **A false alarm can move a right length a long way.** On a wall of 399, `at 321 width 81` has
   each length within 1 cm of a door that's flush with the corner. The plan draws the door at 231.
5. **A correction may be impossible to write down.** With 50.1 and `99-1/16` facing a wall of 200,
   the plan uses `200 -> 149.1625`, which no form can write. This is NOTES.md's first open question.
6. **Meters with no `units` line hide every slip.** Walls of 4.12, 3.05, 4.21 and 3.50 are read as
   cm, so 3.50 becomes 3.05 "within the tolerance", with nothing to measure and exit code 0. The
   only hints are "PLAN, in cm" and an area of 0.00 m².

## 2027-01-09, of commit 9edf99c
I found two more bugs, and changed no code. The code is as it was yesterday, so bugs 1 and 2 stand.

I looked where that review didn't: large sheets, rooms that can't be drawn, other units, files and
the picture. I ran some 48,000 made-up sheets with slips, of up to twelve irregular rooms in mm, cm
and m, with tolerances of up to 10 cm, and some 300 buildings of 25 to 400 rooms. None crashed, and
each lone slip that I checked was listed. By hand I tried markup and odd characters in names, lines
written twice, and `--svg` to a folder, a full device, standard output and the sheet. There's no
browser here, so I saw the picture only through a rough renderer of my own, and its coordinates.

### Bug 3: one slip is reported as a second gap that isn't there, and a right room is left off
    room Hall
    wall A 1000 right
    wall B ? right
    wall C 1000 right
    wall D ? right
    door wc on A at 210 width 80 thickness 10
    door kitchen on A at 300 width 80 thickness 10
    door living on A at 700 width 80 thickness 10
    room WC
    wall A 100 left
    wall B 200 left
    wall C 100 left
    wall D 200 left
    door wc on A at 10 width 80
    room Kitchen
    wall A 400 left
    wall B 200 left
    wall C 400 left
    wall D 200 left
    door kitchen on A at 80 width 80
    door dining on B at 50 width 80 thickness 10
    room Living
    wall A 370 left
    wall B 200 left
    wall C 370 left
    wall D 200 left
    door living on A at 70 width 80
    door dining on D at 70 width 80

The only slip is the hall's `at 210`, which is really 120. The hall's depth wasn't taken.

**Right:** "WC overlaps Kitchen" and the missing depth, with no other gap. The loop through the
hall, the kitchen and the living room closes exactly as it's written: 300 - 80 + 400 + 10 + 70 is
700. NOTES.md lets the hall go without a correction, but not the report give a gap that the sheet
doesn't have.

**Got:** the overlap, for which the plan changes the kitchen's right 80 to 0, and the true slip is
listed with no correction. Then comes this, with six right lengths to measure:

    2. Hall, distance to door living (line 8) is 700, but the rest make it 780: a gap of 80.
       No single correction fits, so Living is left off the plan.

Nothing says that the 780 rests on the program's own change. With the hall's depth written in,
there's just the overlap, and `210 -> 120` is offered first. Of 21,572 made-up sheets with one slip
and one wall that nothing forces, 61 were told of several gaps.

### Bug 4: one diagonal that's 3 cm out takes minutes on a large sheet
This Python prints a floor of 100 rooms. Every length is within half the tolerance, but for the
diagonal, which is really 500.

    import random
    n = 10
    random.seed(1)
    def tape(length): return round(length + random.uniform(-1, 1), 1)
    for y in range(n):
        for x in range(n):
            print(f"room R{x}-{y}")
            for name, length in zip("ABCD", [400, 300, 400, 300]):
                print(f"wall {name} {tape(length)} right")
            if x + 1 < n: print(f"door e{x}-{y} on B at {tape(50)} width 80 thickness 10")
            if x > 0: print(f"door e{x - 1}-{y} on D at {tape(170)} width 80")
            if y + 1 < n: print(f"door s{x}-{y} on C at {tape(60)} width 80 thickness 10")
            if y > 0: print(f"door s{x}-{y - 1} on A at {tape(260)} width 80")
    print("diagonal A C 503")

**Right:** an answer in seconds, or else a search that stops at its limit and says so. The sheet
closes in 0.02 s without the diagonal, and takes 1 s if the diagonal is 530. README.md says that
shared gaps take "longer" than a few seconds for 400 rooms and three slips, but this is one slip.

**Got:** the right answer, in which only that room's lengths are listed, after 160 s of silence. It
takes 26 s with `n = 7`, and 461 s with `n = 12`, and none of them reaches the limit. It needs no
slip at all: of 120 right buildings of 100 or 150 rooms, with diagonals and every length within
1 cm, 8 took over 80 s on a false alarm. One of 400 rooms took 16 minutes.

### More for the owner to decide
I saw each of these too.

7. **A slip in a room that can't be drawn leaves its neighbor's quantities wrong, and looking
   certain.** A hall's depth is `?`, and its door to a bath of 200 by 150 is 9 wide on the hall's
   side and 90 on the bath's. Only the bath's right 90 is offered corrections, so its skirting is
   given as just 6.91 m, but it's 6.10. That's like question 1, and came up on 404 of the 21,572
   sheets above. Should such figures be `?`?
8. **A window above a door, or above another window, can't be written.** It's an overlap, by rule 9.
   With both `at 50 width 90`, and heights of 200 and 30 in a room of 250, the plan makes the door
   0.9 cm wide. Leaving the window out overstates the paint. README.md doesn't mention transoms.
9. **`--svg` replaces any other file, even a sheet.** `roomsketch --svg *.txt`, in a folder of two
   sheets, replaces the first with a picture of the second, without a word. So does
   `grep -v window flat.txt | roomsketch - --svg flat.txt` to its own sheet, in spite of rule 1.
10. **In the picture, a small room's name is written over its lengths.** Beside a room of 650 by
    480, "Toilet" crosses both `B=130` and `D=130` in a room that's 85 wide.
11. **The picture has a solid wall where a door's place is `?`.** Its legend tells of a room that
    isn't drawn, but not of a door or a window. Only the report does.
12. **`room Bath height 220` names a room "Bath height 220".** A door's line may end like that, but
    this room keeps the ceiling's height, so its paint is worked out for 250.
