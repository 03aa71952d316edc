# Notes

There's no open question about the spec.

## Rules that must always hold
1. Nothing that I wrote is drawn differently unless the report tells me.
2. My sheet is never overwritten, and `--svg` never replaces a file that holds anything but a
   picture.
3. A correction that I'm offered closes the room, along with one that I'm offered for each other
   gap, and leaves the room overlapping no other.
4. No two rooms on the plan overlap, and no two doors or windows in one wall overlap by more than
   the tolerance.
5. On an ordinary job, I'm shown every correction that fits. That's up to twelve rooms and two
   slips, with every other length within half the tolerance. On a large or badly wrong sheet, I may
   be told instead that more may fit. Leading zeros never cost me a correction on any sheet. There's
   one exception to showing them all. A change that mends a gap only by shifting how the tape's
   error is shared is shown if it fits with the plan's corrections for the other gaps, and isn't
   tried with all their other corrections.
6. If every length is within half the tolerance of the truth, I'm never told of a gap in a room's
   walls or a loop of doors. If the errors add up to no more than the tolerance, I'm told of no gap
   at all. And I'm never told of a gap that only the program's own correction opened.
7. If one mistake makes my sheet wrong, it's among the things that I'm told to measure again.
8. A missing length is filled in only if my other measurements force it. It's never guessed.
9. A figure that I'm shown is `?`, or else its range or single number covers what the figure comes
   to in both of these cases:
   - I write one offered correction for each gap into my sheet, and nothing is then left to measure.
   - One slip that has a name makes an otherwise exact sheet wrong, and I put it right.
10. A length that isn't in one of the forms that README.md gives is refused, and never guessed at.

## Other rules that a user would notice

### The sheet
- A window and a door may have the same name.
- `height ?` in a room leaves it with no height, whatever the ceiling's is. On one side of a door,
  it's the same as giving none, so the other side's serves.
- If several openings are too tall, the sheet is refused at the first of them.
- Any number in a length may have leading zeros, as in `12'05`. Slips are tried both with them and
  without, and get the likelier name. So `080` for 8 is "digits swapped".
- A sixteenth is printed with four decimals, which a sheet can't have, so 149.0625 is written back
  as `149-1/16`. Sixteenths mixed with decimals can force a length that no form writes exactly.

### The tape's error
- If no gap is over the tolerance, each is taken up by the room's longest wall on that axis, or in a
  loop of doors by the longest distance or thickness. It's reported, but isn't a reason to measure
  again. A corrected length can take up such a gap too.
- Otherwise all the sheet's gaps are shared, with the least change in all. Walls move only where the
  doors' lengths can't do it, or in a room's own gap, and nothing is shortened to 0 but the distance
  to a door. The same sheet is always shared the same way.
- The gaps are also shared if the longest lengths could take them up, but a diagonal, a door or an
  overlap would then be wrong. The sheet closes if sharing passes the same checks, though sharing
  isn't steered to make diagonals and doors fit.
- Half of the tolerance is rounded to three decimals, unless the tolerance itself has four. So with
  0.005 m, sharing moves lengths by 0.002 at most if that's enough. If it takes 0.0025, rule 6 comes
  first, and some move by 0.003.
- A distance to a door that I wrote may be drawn below 0, as in "0 -> -1 within the tolerance".

### The plan
- Rooms overlap if their floors do. They may touch.
- Rooms that no chain of doors fixes to each other are separate pieces, drawn side by side. If just
  a door's place along its wall is missing, some place has to keep its two pieces apart. Overlap
  isn't otherwise checked between pieces, or with a room that isn't on the plan.
- Rooms that doors join are turned so that the first wall of the earliest runs east, which is left
  to right on the page. The sheet says nothing of true north.
- Two doors that overlap are named in the order that their room has them. A door whose place or
  width is neither written nor forced isn't compared.
- A thickness whose other room isn't laid out is printed as written, and marked "not drawn".
- In the picture, each distance to a door or a window has a line of its own, which runs from the
  corner and has the number in its middle.
- `--svg` refuses a file that it can't read, and a picture that begins with `<?xml`.

### Corrections
- Every correction that closes the plan fits equally well, and the closest come first. Misread
  lengths come after the slips that have a name, unless the plan uses one.
- A misread length is what the written numbers force, with no gap shared. Where several loops give
  it, just one counts: walls come first, and then the shortest lengths. It's shown for each
  correction to another gap that it fits with.
- The report doesn't say which corrections of different gaps go with which.
- Rooms that close by themselves are trusted first. Among equals, it's the later room on the sheet
  that's left off the plan.
- A room gets one correction as it joins the plan. So with slips at two of a hall's doors, the hall
  is left off if it's last on the sheet, and mended if it's first.
- A room gets no correction unless all its walls would then be known. If one of its lengths or turns
  could be the mistake, it's listed under the gap without a correction. So is a length that could
  be the mistake, but that no named slip mends and nothing forces.
- If a correction would open a gap with a later room, or leave walls unknown there, and no other
  correction fits both, the room that needed it is left off instead. If the loops force one length
  that would mend both gaps, in a room that can't be drawn, that's the room that's left off.
- Two slips that cancel out in a loop are still two gaps, each described by what's wrong as it's
  written. Very rarely, both get the same description.
- A thickness of 0 is a slip.
- In a length with feet, a wrong decimal point is looked for only in its inches. It isn't looked for
  in a length with a fraction. A `'` that's left out or mistaken for `"` is just "misread", and so
  is `16'2` for `12'5`, though in inches that's 194 for 149.

### Missing lengths
- A diagonal fills in a length only when one side of its right triangle is already known, and only
  one of the two mirror positions makes a room. Two diagonals aren't solved as a pair of equations,
  and an overlap doesn't choose between the positions. Such lengths are listed to be measured.
- A thin triangle magnifies the tape's error. So a diagonal gives the missing side of its triangle
  only if an error as large as the tolerance would move that side by at most five tolerances, or by
  the unit's default tolerance if that's more. A wall that rests on two such sides has both errors.
- If the side that's worked out makes no room, or makes rooms overlap, but its error could explain
  that, it's listed to be measured, and the sheet isn't called wrong. Where a door's place is
  missing too, the error in any such side of the rooms that clash is allowed for.
- What's worked out from a diagonal is rounded to 1 mm, or 1/8 inch. That counts as an error, so
  a tolerance below it can call a right diagonal wrong.
- A missing wall that comes out as 0 or less is listed to be measured, and the sheet isn't called
  wrong, if it's negative by less than the tolerance, or than half of that for each length behind
  it.
- A missing distance to a door that comes out below 0 by the tolerance at most is filled in as 0,
  and the sheet is laid out as if that were written. Sharing a gap may then lengthen it.
- If that 0 would open a gap in a loop of doors, rule 6 comes first. The distance stays `?` and is
  listed to be measured, and no gap is reported. The same goes for any gap that the 0 would open, if
  the distance rests on a diagonal.
- Of missing lengths that would force each other, only one is listed to be measured, but both sides
  of a diagonal's triangle may be. Very rarely, taking one changes which diagonals are used, and
  another is then listed.

### Quantities
- A figure that's halfway between two hundredths is rounded up, except that a floor is rounded just
  as the plan's area is, which may be either way.
- A door with no height is named once, at its first line, since one height would serve both rooms.
- A figure is `?` if a length of its own can't be filled in without one that would make it `?`, or
  without the walls of a room whose turn would.
- A figure is `?` if one of the offered corrections would leave it unknown, though the plan has its
  room. The wider ranges just leave such a combination out.
- A figure is also `?` if another slip in a corrected length would fit, but isn't offered because a
  diagonal would then give its room no shape.
- While something is listed with no correction, a range also covers the plan that doesn't use it.
  That can differ by the lengths that were moved within the tolerance.
