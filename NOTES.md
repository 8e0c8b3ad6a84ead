# Notes

## Rules that must always hold
1. Every moment of the day is in exactly one activity, and time that the records don't explain is
   labeled unknown.
2. Moving the empty hoist never moves the bit. A line for time out of the hole ends with the bit
   where it began, and the bit's depth is only corrected once the hoist is loaded.
3. All the pipe that's in the hole at any moment comes from one list. It enters in that list's order,
   and leaves in the reverse, under the names that it entered by.
4. The hole never gets shallower, and the bit is never below its bottom.
5. Every moment when the recorded depth and the pipe count disagree is reported, and they really do
   disagree in each that's reported.
6. Bit runs never overlap, and outside them the bit is never deeper than `--pipe-tolerance`.
7. An entry from the driller's book (`--hole-at`) never moves the bit, and changes no count of pipe,
   connection or disagreement.
8. The hole that an entry adds never makes any time drilling, and is never counted in `drilled`,
   `slid` or `rate`.
9. A height or a hook load that's ruled out as impossible, or as a glitch, gives the same report as a
   blank.
10. Counting a stop as part of a trip changes no depth, count or connection, and hides no drilling,
    circulating or unknown time.

## Other rules
Time
- The period is the 24 hours in which the records begin, extended to the last reading if that's later.
- Times are shown at the first row's offset from UTC. Either every row has an offset, or none does.
- The report rounds durations to the second. CSV gives them in seconds, with any fraction.

Readings
- Every row has to have a time. One without a hook load or a hoist height is skipped, and counted in
  the summary. Any other row that repeats a time or goes back in time is refused, even in a glitch. A
  leap is measured from the last row that's kept.
- Records with no row left are refused. The message names `--min-load` and `--floor-height` if they
  ruled out a value in any row, even by default.
- A lone reading across a threshold is a spike too, if the readings on each side are within
  `--max-spike` of it. Where spikes adjoin, the briefest are ignored first.
- Rotation of either sign is turning. Whether turning and pumping keep the string on the hoist goes
  by each reading's own rotation and flow, spike or not. They keep it across a gap too.

Activities
- Drilling is making at least 0.1 m of new hole with the pumps on, and may pause for 2 minutes with
  the bit less than 0.5 m off the bottom. It's slide drilling if the string is known not to turn. The
  0.1 m is of the whole spell, across changes of rotation and dropouts of the flow.
- Other time with the pumps on is circulating, which includes reaming. The exceptions are a
  connection, time out of the hole, and lifting pipe that's removed within 30 seconds, which is
  pulling out unless the string is lowered in between.
- With the pumps off, a move is pulling out or running in, and the rest is idle. With the pumps on or
  off, travel of 0.1 m or less in 10 seconds is standing still. So is a move of less than 0.5 m,
  however often it's repeated.
- Up to 30 seconds of idling, or 10 of circulating beside drilling, counts as the work next to it.
- A connection that a gap or either end of the records cuts into isn't timed, and is logged as in
  slips.
- A trip's stop is a connection, with the idling and the moves of less than 3 m beside it. All of it
  counts as part of the trip, or none does. Running in only takes in adding pipe, and pulling out
  only removing it. A move there is a line of the `--each-stand` log, joined across rows that lack
  the pump's flow. Its size is the farthest that the bit goes its way. After a line for the slips or
  a connection, that's from where the bit rested, and otherwise it's from the move's first reading.

Pipe and depth
- A change that doesn't fit the list is counted as the nearest number of pipes that go its way, and
  listed to be checked. The bit's depth then goes by what the hoist measured, and the counted depth
  by the list.
- If the hoist was moving on both sides of letting go or taking hold, the height there is only known
  to within a reading's travel. Whole pipes that fit within that are believed, and aren't listed to
  be checked.
- If the hoist lets go with the bit within `--pipe-tolerance` of the floor, or above it, where its
  depth is negative, all the pipe has left the hole. The pipes that are next picked up are those that
  come nearest to reaching where the bit was left, which may be none. If the list then puts the bit
  elsewhere, that isn't logged as a move.
- A day that begins with the hoist empty has the bit where the hoist first finds it, even after a gap.
  If that's in the hole, a bit run is under way from the first reading. If the hoist is never loaded,
  the bit is at the first recorded depth, or failing that at the length of the `--in-hole` pipes.
- A gap loses the count until the hoist next carries the string.
  - Until then, no depth is logged, and if the day starts or ends so, the summary's depths and count
    are unknown there. The empty hoist is only out of hole if it was before the gap, and no recorded
    depth says otherwise. So a string that came out during the gap is logged as in slips. But if the
    bit hung at the surface before the gap, the first empty reading after it counts the last pipes
    out, and ends the bit run.
  - Counting again takes two depths that were recorded with the hoist loaded: the last before the
    gap, and the first after it, before any other gap or spell in the slips. A 0 only after it takes
    all the pipe out, if no count leaves the bit at the surface. The change in the string's length
    isn't believed if it's more than 0.5 m for each second of the gaps since the string was carried,
    and 30 m for each of their ends that's in the slips. Without a change to believe, the hoist's
    travel is all there is to go by.
  - The gap is listed to be checked, unless the recorded depth confirms the old count, and the bit is
    within `--pipe-tolerance` of where it was.
- A disagreement shows its first and last readings, the two depths and the count at the first, and
  the largest difference. A sudden further jump in the difference starts a new one.

Lists
- A pipe with a new length is listed to be checked even if it first enters outside a bit run. Each
  has its own row, in list order, after any other row for that time.
- A file that's given twice is two lists, and each gets its own warning if it's unused.

The driller's book
- An entry's time may have a fraction of up to three digits. A `T`, an offset from UTC or a time
  without seconds is the wrong form.
- At a reading, the bit moves first, and then the entries that are due are taken in order of time.
  One that's just as deep as the hole then is gets no warning.
- An entry at the first loaded reading after the slips shows in the line that ends there, and in the
  `hole_from` of a bit run that begins there. One at a reading with no counted depth is used, and
  shows once depths are logged again.
