# Notes

## Open questions
- SPEC.md names no file formats or units. Both inputs are CSV, and lengths are in metres.
- "Recorded depth" is taken to be the bit's depth, and not the hole's, since that's what a count of
  pipe can check.
- The hoist is taken to hold the top of the pipe directly, as a top drive does. A rig that drills
  with a kelly would need the kelly's length accounted for.

## Rules that must always hold
1. Every moment of the day is in exactly one activity, and time that the records don't explain is
   labeled unknown.
2. Moving the empty hoist never moves the bit.
3. Pipe enters the hole in the order of the crew's list, and leaves in the reverse of the order in
   which it entered.
4. The hole never gets shallower, and the bit is never below its bottom.
5. Every moment when the recorded depth and the pipe count disagree is reported, and every
   disagreement that's reported is real.
