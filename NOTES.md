# Notes

## Open questions about the spec
- **When do corrections "fit equally well"?** A tape is never exact, so the right correction may
  leave a larger gap than a wrong one. Every correction that closes the plan to within the sheet's
  tolerance therefore counts as fitting, and all are shown, closest first.
- **Is it a single slip in each room, or in the whole sheet?** It's one for each gap. Several rooms
  may each have a slip, and their corrections have to fit together, though the report doesn't say
  which go with which. But rooms join the plan one at a time, with one correction each. So with
  slips at two of a hall's doors, the hall is left off if it's last on the sheet, and mended if it's
  first. Trying two corrections for a room would mend more, but offer more guesses.
- **Is a length that's no slip of the pen away from the right one "miscopied"?** Yes. It's offered
  too, after the slips that have a name, unless it's the one that the plan uses.
- **Must all corrections be shown, however long that takes?** No. Some sheets have more combinations
  than could be tried in hours, so the search has a limit, and the report says if it's reached.
- **Can a wall be 0 thick, as between two parts of an open plan?** No. It's taken for a slip.

## Rules that must always hold
1. Nothing that I wrote is drawn differently unless the report tells me, and my sheet is never
   overwritten.
2. A correction that I'm offered closes the room, along with one that I'm offered for each other
   gap.
3. A correction that I'm offered leaves the room overlapping no other, and no two rooms on the plan
   overlap.
4. If several corrections fit, I'm shown all of them, or told that more may fit.
5. A missing length is filled in only if my other measurements force it. It's never guessed.
6. If every length is within half the tolerance of the truth, I'm never told of a gap in a room's
   walls or a loop of doors. If the errors add up to no more than the tolerance, I'm told of none.
7. If one mistake makes my sheet wrong, it's among the things that I'm told to measure again.
8. No two doors on the plan overlap in one wall by more than the tolerance.

## Other rules that a user would notice
- A gap within the tolerance is taken up by the room's longest wall on that axis, or in a loop of
  doors by the longest distance or thickness. It's reported, but isn't a reason to measure again.
  A corrected length can take up such a gap too.
- A door may run past a corner by up to the tolerance.
- Two doors that overlap by more than the tolerance are a gap, and are named in the order that their
  room has them. A door whose place or width is neither written nor forced isn't compared.
- Rooms overlap if their floors do, with no tolerance. They may touch.
- Rooms that no chain of doors fixes to each other are separate pieces, drawn side by side. If just
  a door's place along its wall is missing, some place has to keep its two pieces apart. Overlap
  isn't otherwise checked between pieces, or with a room that isn't on the plan.
- Rooms that doors join are turned so that the first wall of the earliest runs east, which is left
  to right on the page. The sheet says nothing of true north.
- Rooms that close by themselves are trusted first. Among equals, it's the later room on the sheet
  that's left off the plan.
- A room is also left off if it would leave a corrected room's walls unknown, which is very rare.
- A room gets no correction unless all its walls would then be known. If one of its lengths or turns
  could be the mistake, it's listed under the gap without a correction. So is a length that could
  be the mistake, but that no named slip mends and nothing forces.
- A diagonal fills in a length only when one side of its right triangle is already known, and only
  one of the two mirror positions makes a room. Two diagonals aren't solved as a pair of equations,
  and an overlap doesn't choose between the positions. Such lengths are listed to be measured.
- A thin triangle magnifies the tape's error. So a diagonal gives the missing side of its triangle
  only if an error as large as the tolerance would move that side by at most five tolerances, or by
  the unit's default tolerance if that's more. A wall that rests on two such sides has both errors.
- If the side that's worked out makes no room, but its error could explain that, it's listed to be
  measured, and the sheet isn't called wrong.
- A missing wall that comes out as 0, or as negative by less than the tolerance, is listed to be
  measured, and the sheet isn't called wrong.
- What's worked out from a diagonal is rounded to 1 mm, or 1/8 inch. That counts as an error, so
  a tolerance below it can call a right diagonal wrong.
- Of missing lengths that would force each other, only one is listed to be measured, but both sides
  of a diagonal's triangle may be. Very rarely, taking one changes which diagonals are used, and
  another is then listed.
- A thickness whose other room isn't laid out is printed as written, and marked "not drawn".
