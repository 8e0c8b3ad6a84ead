# Notes

## Rules that must always hold
1. Every moment of the day is in exactly one activity, and time that the records don't explain is
   labeled unknown.
2. Moving the empty hoist never moves the bit. A line for time out of the hole ends with the bit
   where it began, and the list only places the bit once the hoist is loaded.
3. All the pipe that's in the hole at any moment comes from one list. It enters in that list's order,
   and leaves in the reverse, under the names that it entered by.
4. The hole never gets shallower, and the bit is never below its bottom.
5. Every moment when the recorded depth and the pipe count disagree is reported, and every
   disagreement that's reported is real.
6. Bit runs never overlap, and outside them the bit is never deeper than `--pipe-tolerance`.
7. An entry from the driller's book (`--hole-at`) never moves the bit, and changes no count of pipe,
   connection or disagreement.
8. The hole that an entry adds never makes any time drilling, and is never counted in `drilled`,
   `slid` or `rate`.
9. A height or a hook load that's ruled out gives the same report as a blank.
10. Counting a stop as part of a trip changes no depth, count or connection, and hides no drilling,
    circulating or unknown time.

## Other rules
Time
- The period is the 24 hours in which the records begin, extended to the last reading if that's later.
- Times are shown at the first row's offset from UTC. Either every row has an offset, or none does.
- A row without a hook load or a hoist height is skipped, and counted in the summary, but it
  has to have a time. Any other row that repeats a time or goes back in time is refused, even if its height leaps.
- Records with no row left are refused. The message names `--min-load` and `--floor-height` if they
  ruled out a value in any row, even by default.
- The report rounds durations to the second. CSV gives them in seconds, with any fraction.

Activities
- Drilling is making at least 0.1 m of new hole with the pumps on, and may pause on the bottom for 2
  minutes. It's slide drilling if the string is known not to turn. The 0.1 m is of the whole spell,
  across changes of rotation and dropouts of the flow.
- Rotation of either sign is turning.
- Other time with the pumps on is circulating, which includes reaming. The exceptions are a
  connection, time out of the hole, and lifting pipe that's removed within 30 seconds, which is
  pulling out unless the string is lowered in between. In deciding that, a move of less than 0.5 m is standing still, however often it's
  repeated.
- With the pumps off, a move of 0.5 m or more is pulling out or running in, and the rest is idle.
  With the pumps on or off, travel of 0.1 m or less in 10 seconds isn't a move.
- Loaded time without a pump flow is unknown.
- Up to 30 seconds of idling, or 10 of circulating beside drilling, counts as the work next to it.
- A connection is timed from the first empty reading to the first loaded one. If a gap or either end
  of the records cuts into it, it isn't timed, and is logged as in slips.
- A stop on a trip counts as part of it, in the log and in the totals, unless `--each-stand` is given.
  A stop is a connection, with the idling and the moves of less than 3 m beside it. It has to last 10
  minutes or less, and have 3 m or more of the trip's own activity on both sides. Otherwise none of
  it counts. Running in only takes in adding pipe, and pulling out only removing it.
- A move there is a line of the `--each-stand` log, joined across rows that lack the pump's flow. Its
  size is the farthest that the bit goes its way.

Pipe and depth
- A change that doesn't fit the list is counted as the nearest number of pipes, and listed to be
  checked. The bit's depth then goes by what the hoist measured, and the counted depth by the list.
- If the hoist was moving on both sides of letting go or taking hold, the height there is only known
  to within a reading's travel. Whole pipes that fit within that are believed, and aren't listed to
  be checked.
- No pipe is counted out when the string grows, or in when it shrinks, even if that would fit the list.
- If the hoist lets go with the bit within `--pipe-tolerance` of the floor, or above it, all the pipe
  has left the hole. A bit above the floor has a negative depth, which is compared as 0.
- The pipes that are picked up from out of the hole are those that come nearest to reaching where
  the bit was left, which may be none. If the list then puts the bit elsewhere, that isn't logged as
  a move. A gap before the pick-up is still listed to be checked.
- Pipe that moved during a gap is counted from the change in the recorded depth, and listed to be
  checked. A change of more than 0.5 m for each missing second, and 30 m for each end of the gap
  that's in the slips, isn't believed. Only the gaps since the hoist last carried the string count.
  If no depth is recorded before the next spell in the slips or gap, the hoist's travel is all there
  is to go by.
- The depths on the two sides of a gap are the last and the first that are recorded with the hoist
  loaded, and both are needed. A 0 only before the gap is no error if the bit was above the floor, so
  the count goes by the depth after it. A 0 only after it counts the most pipes that leave the bit no
  deeper than `--pipe-tolerance`, or none if no count does. The limit above is then on those pipes.
- A gap is listed to be checked even if no pipe is counted, unless a recorded depth confirms the
  count, and the bit is within `--pipe-tolerance` of where it was.
- After a gap, depths aren't logged or checked until the hoist carries the string again. Until then,
  the empty hoist is only out of hole if it was before the gap, and no recorded depth says otherwise.
  So a string that came out during the gap is logged as in slips.
- The summary's depths and count are unknown at either end of the day that has no counted depth.
- A hook load or a rotation that crosses its threshold and is back within `--max-spike` is ignored.
  So is a lone reading across it, if the readings on each side are within `--max-spike` of it.
  Where such spikes adjoin, the briefest are ignored first.
- Whether turning and pumping keep the string on the hoist goes by each reading's own rotation and
  flow, spike or not, and a missing value is neither. They keep it across a gap too.
- A hoist height that leaps by more than 2 m for each second or part of one, and leaps back within
  `--max-spike`, is a missing value until it's back. A leap is measured from the last row that's kept.
- A disagreement shows its first and last readings, the two depths and the count at the first, and
  the largest difference. A sudden further jump in the difference starts a new one.

Bit runs and lists
- A pipe with a new length is listed to be checked even if it first enters outside a bit run. Each
  has its own row, in list order, after any other row for that time.
- A file that's given twice is two lists. Each is compared with the list just before it, and gets its
  own warning if it's unused.
- If the bit hangs at the surface before a gap, and the hoist is empty after it, the bit run ends at
  that empty reading, where the last pipes are counted out.
- A day that begins with the hoist empty has the bit where the hoist first finds it, even after a gap.
  If that's in the hole, a bit run is under way from the first reading. If the hoist is never loaded,
  the bit is at the first recorded depth, or failing that at the length of the `--in-hole` pipes.

The driller's book
- An entry's time may have a fraction of up to three digits. A `T`, an offset from UTC or a time
  without seconds is the wrong form.
- At a reading, the bit moves first, and then the entries that are due are taken in order of time. So
  hole that the bit made on its way to that reading is its own, though `drilled` leaves it out if the
  hoist takes hold there.
- An entry that's shallower than the hole then is can't be used, by rule 4, whether that depth came
  from the bit, `--hole-depth` or an earlier entry. One that's just as deep gets no warning.
- An entry at the first loaded reading after the slips shows in the line that ends there, and in the
  `hole_from` of a bit run that begins there. One at a reading with no counted depth is used, and
  shows once depths are logged again.
- The rules for a pause in drilling, and for 10 seconds of circulating beside it, apply to going down
  to an entry's depth too. So drilling goes on as one line if an entry leaves the bit less than 0.5 m
  off the bottom, and it makes new hole again within 2 minutes.
