# Notes

## Open questions about the spec
- **When do corrections "fit equally well"?** A tape is never exact, so the right correction may
  leave a larger gap than a wrong one. Every correction that closes the plan to within the sheet's
  tolerance therefore counts as fitting, and all are shown, closest first.
- **Is it a single slip in each room, or in the whole sheet?** It's one for each gap. Several rooms
  may each have a slip, and their corrections have to fit together.
- **Is a length that's no slip of the pen away from the right one "miscopied"?** Yes. It's offered
  too, after the slips that have a name.

## Rules that must always hold
1. Nothing that I wrote is drawn differently unless the report tells me.
2. A correction that I'm offered closes the room.
3. A correction that I'm offered leaves the room overlapping no other, and no two rooms on the plan
   overlap.
4. If several corrections fit, I'm shown all of them.
5. A missing length is filled in only if my other measurements force it. It's never guessed.
6. A sheet that's right is never called wrong.
