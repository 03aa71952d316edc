# Notes

## Open questions about the spec
- **When do corrections "fit equally well"?** A tape is never exact, so the right correction may
  leave a larger gap than a wrong one. Every correction that closes the plan to within the sheet's
  tolerance therefore counts as fitting, and all are shown, closest first.
- **Is it a single slip in each room, or in the whole sheet?** It's one for each gap. Several rooms
  may each have a slip, and their corrections have to fit together.
- **Is a length that's no slip of the pen away from the right one "miscopied"?** Yes. It's offered
  too, after the slips that have a name.
- **How much error can a sheet have and still be right?** Each gap may be as large as the tolerance,
  however many measurements add up to it. So a long loop of doors can be called wrong though each
  length is right to the nearest cm, as about one made-up apartment in 2,000 is. Allowing more in
  longer loops would hide small slips there.

## Rules that must always hold
1. Nothing that I wrote is drawn differently unless the report tells me.
2. A correction that I'm offered closes the room.
3. A correction that I'm offered leaves the room overlapping no other, and no two rooms on the plan
   overlap.
4. If several corrections fit, I'm shown all of them.
5. A missing length is filled in only if my other measurements force it. It's never guessed.
6. A sheet that's right is never called wrong.

## Other rules that a user would notice
- A gap within the tolerance is taken up by the room's longest wall on that axis, or in a loop of
  doors by the longest distance or thickness. It's reported, but isn't a reason to measure again.
  A corrected length can take up such a gap too.
- A door may run past a corner by up to the tolerance. Two doors in one wall aren't compared.
- Overlap is between floors, with no tolerance. Rooms may touch.
- Rooms that no chain of doors fixes to each other are separate pieces, drawn side by side. If just a
  door's place along its wall is missing, its two pieces mustn't overlap wherever it is. Overlap
  isn't otherwise checked between pieces, or with a room that isn't on the plan.
- Each piece is turned so that the first wall of its earliest room runs east, which is left to
  right on the page. The sheet says nothing of true north.
- Rooms that close by themselves are trusted first. Among equals, it's the later room on the sheet
  that's left off the plan.
- A room that needs two corrections to join the plan gets none, even if the second is to a door.
- A room gets no correction unless all its walls would then be known. If one of its lengths or turns
  could be the mistake, it's listed under the gap without a correction. So is a length that could
  be the mistake, but that no named slip mends and nothing forces.
- A diagonal fills in a length only when one side of its right triangle is already known, and only
  one of the two mirror positions makes a room. Two diagonals aren't solved as a pair of equations,
  and an overlap doesn't choose between the positions. Such lengths are listed to be measured.
- A thin triangle magnifies the tape's error. So a diagonal gives the missing side of its triangle
  only if an error as large as the tolerance would move that side by at most five tolerances, or by
  the unit's default tolerance if that's more. A wall that rests on two such sides has both errors.
- If the side that's worked out makes no room, but its error could explain that, it's listed to be
  measured, and the sheet isn't called wrong.
- A missing wall that comes out as 0, or as negative by less than the tolerance, is listed to be
  measured, and the sheet isn't called wrong.
- What's worked out from a diagonal is rounded to 1 mm, or 1/8 inch.
- Of missing lengths that would force each other, only one is listed to be measured. Very rarely,
  taking it changes which diagonals are used, and another is then listed.
- A thickness whose other room isn't laid out is printed as written, and marked "not drawn".
