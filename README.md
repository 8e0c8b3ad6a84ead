# rigday

A drilling crew's daily report is usually written from memory. This command rebuilds the day from the
rig's own records of hook load, hoist height, rotation and pump flow. It follows each length of pipe
against the crew's lists, and prints an activity log, each bit run, the time that each connection
took, and the moments when the recorded depth and the pipe count disagree.

## The words that it uses

- The **string** is all the pipe in the hole, screwed end to end, with the **bit** at its bottom. The
  **hoist** lifts and lowers it, and the **hook load** is the weight on the hoist.
- The **slips** are wedges in the rig floor that hold the string when the hoist lets go of it. The
  hoist is then **empty**, and can move without moving the bit.
- A **connection** is a spell in the slips in which the crew adds pipe to the string or removes some.
- A **stand** is a few pipes, often three, that are added or removed together.
- A **trip** is pulling the string out of the hole, or running it in, a stand at a time.
- A **bit run** lasts from picking up a string until letting go of it at the surface.
- A **gap** is a time without readings that's longer than `--max-gap`, which is 30 seconds by default.

## Running it

Give it the records, the crew's list of pipe, and a hook load that tells an empty hoist from a loaded
one. Run these examples from the top of the project.

    stet build
    tmp/main example/day.csv example/pipes.csv --empty-load 27 --day-starts 06:00

In this made-up example, the depth recorder misses a pipe, and five minutes of records are lost.

```
Day            2027-01-08 06:00:00 to 2027-01-09 06:00:00
Readings       256 used, 0 skipped
Depth checked  at 256 of 256 readings
Hole depth     420.03 m to 443.98 m
Bit depth      420.03 m to 341.84 m
Pipes in hole  45 to 38 (starting from the recorded depth)

Activity log
from      to        duration  activity        bit from  bit to    hole
06:00:00  06:04:10   0:04:10  drilling          420.03  425.01  425.01
06:04:10  06:05:20   0:01:10  circulating       425.01  423.49  425.01
06:05:20  06:07:50   0:02:30  adding pipe       423.49  423.49  425.01
06:07:50  06:08:30   0:00:40  circulating       423.49  424.92  425.01
06:08:30  06:16:30   0:08:00  slide drilling    424.92  434.59  434.59
06:16:30  06:17:50   0:01:20  circulating       434.59  433.12  434.59
06:17:50  06:21:20   0:03:30  adding pipe       433.12  433.12  434.59
06:21:20  06:21:50   0:00:30  circulating       433.12  434.39  434.59
06:21:50  06:29:40   0:07:50  drilling          434.39  443.98  443.98
06:29:40  06:33:40   0:04:00  circulating       443.98  442.43  443.98
06:33:40  06:38:50   0:05:10  unknown           442.43  442.44  443.98
06:38:50  06:39:40   0:00:50  circulating       442.44  442.47  443.98
06:39:40  06:47:30   0:07:50  pulling out       442.47  341.84  443.98
06:47:30  06:00:00  23:12:30  unknown           341.84

Time by activity
activity        duration
drilling         0:12:00
slide drilling   0:08:00
circulating      0:08:30
pulling out      0:07:50
adding pipe      0:06:00
unknown         23:17:40

Bit runs
from      to        duration  hole from  hole to  deepest  drilled  slid  drilling   rate  list
06:00:00  06:47:30   0:47:30     420.03   443.98   443.98    23.95  9.58   0:20:00  71.85  example/pipes.csv

Connections
from      to        duration  activity          bit  in hole  pipe
06:05:20  06:07:50   0:02:30  adding pipe    423.49       46  DP40
06:17:50  06:21:20   0:03:30  adding pipe    433.12       47  DP41
06:41:00  06:42:10   0:01:10  removing pipe  415.67       44  DP41, DP40, DP39
06:43:20  06:44:30   0:01:10  removing pipe  387.13       41  DP38, DP37, DP36
06:45:40  06:47:00   0:01:20  removing pipe  358.84       38  DP35, DP34, DP33

Recorded depth and pipe count disagree
from      to        recorded  counted  in hole  largest
06:21:20  06:29:40    423.74   433.07       47    -9.39

Pipe changes to check
none
```

As in a daily report, a trip is one line of the log, which takes in the stops for its connections.
`--each-stand` gives those their own lines, and counts them separately in the totals.

    tmp/main example/day.csv example/pipes.csv --empty-load 27 --each-stand

`--csv TABLE` prints one table for a spreadsheet: `activities`, `totals`, `runs`, `connections`,
`disagreements`, `doubts` (the pipe changes to check) or `pipes` (when each pipe entered and left).
If no reading's depth could be checked, `disagreements` also says so on standard error.

    tmp/main example/day.csv example/pipes.csv --empty-load 27 --csv pipes

It exits with 0 when it has printed a report, even one with disagreements, 1 for a mistake in the
input, 2 for a wrong option or a file that can't be read, and 3 if output was lost.

## What it needs

The files are CSV with a header. Other columns are ignored, as long as no two have the same name.
Lengths are in metres.

- **The records** have `time`, `hook_load`, `hoist_height`, `rotation`, `pump_flow` and `bit_depth`.
  They have to be in order of time, and should be no more than 10 seconds apart. Times are ISO 8601,
  such as `2027-01-08 06:00:00`. A blank, `NaN` or `-999.25` is a missing value. To read the records
  from standard input, give `-` for their file.
- **Each pipe list** has `id` and `length`, from the bit up. List every piece, including those that
  are already in the hole and those still to be run.

These options matter most, and `--help` lists the rest.

| Option | What to give |
|-|-|
| `--empty-load` | Required. A hook load above the empty hoist's and below the lightest string's, even while sliding. |
| `--min-load` | The hook load at or below which the sensor has dropped out, if that isn't 0. Make it negative if the sensor is zeroed on the empty hoist. It has to be below `--empty-load`. |
| `--floor-height` | The hoist's height when the top of the pipe is level with the rig floor, if that isn't 0. |
| `--in-hole` | How many of the first list's pipes hang from the hoist when it's first loaded. Without it, the first recorded depth is believed, so a miscount from the day before goes unnoticed. |
| `--pipe-tolerance` | How far the hoist may mismeasure a pipe, if that isn't 1 m. |
| `--hole-depth` | The hole's depth, if the day starts with the bit off the bottom. Without it, washing down through old hole looks like drilling. |
| `--hole-at` | `TIME=METRES`, the hole's depth later in the day, if some was drilled while the records were down. |
| `--max-spike` | The longest that a sensor's false jump lasts, if that isn't 10 seconds. |

Sensors go wrong, so three kinds of bad reading are ruled out.

- An **impossible value** is a hook load at or below `--min-load`, or a height that's more than 100 m
  from `--floor-height`, to the centimetre. It's a missing value.
- A **glitch** is a height that leaps away and leaps back within `--max-spike`. It's a missing value
  until it's back. A **leap** is a change of more than 2 m for each second or part of one.
- A **spike** is a hook load that crosses `--empty-load`, or a rotation that crosses
  `--min-rotation`, and is back within `--max-spike`. The crossing is ignored.

## A day with several strings

Give a list for each string, in order. The day starts on the first, and the next takes over when a
bit run ends. The last serves for the rest of the day. If a string goes back in unchanged before
another follows, give its file twice.

    tmp/main example/trip/day.csv example/trip/first.csv example/trip/second.csv --empty-load 27

On this made-up day, the crew changes the bit, two pipes swap places, and one pipe's length is
miscopied. These are two of the report's tables.

```
Bit runs
from      to        duration  hole from  hole to  deepest  drilled  slid  drilling    rate  list
00:00:00  00:02:30   0:02:30      16.00    18.00    18.00     2.00  0.00   0:00:40  180.00  example/trip/first.csv
00:03:10  00:05:40   0:02:30      18.00    21.00    21.00     3.00  0.00   0:00:30  360.00  example/trip/second.csv

Pipe changes to check
time      measured  listed  reason                  pipe
00:04:30             10.00  listed before as 10.09  DP2
```

- A bit run lasts from the first loaded reading after the hole was empty until the hoist lets go at
  the surface. Either end of the records cuts it short. If the bit never gets deeper than
  `--pipe-tolerance`, it isn't one.
- `drilled` is the hole made in the log's drilling and slide drilling lines, `slid` is the part made
  by sliding, and `drilling` is those lines' time. Hole that's found while running in or after a
  gap, or that `--hole-at` adds, doesn't count. `rate` is metres per hour of drilling, and is blank
  if there was none. The hole's depths are blank where the log's would be.
- A pipe whose length differs from the list just before is listed to check, when it first enters
  from the new list. The new length is used.
- Every list is read and checked. A line on standard error names each after the first that no bit
  run used.

## The driller's book

If hole is drilled while the records are down, and the bit is off the bottom when they come back,
washing down looks like fast drilling. Give the hole's depth from the driller's book.

    tmp/main example/day.csv example/pipes.csv --empty-load 27 --hole-at "2027-01-08 06:35:00=445.5"

This entry says that the hole got deeper in the first example's five lost minutes, so the day ends
with a hole of 445.50 m.

- The time is written as the CSV tables print it, by the report's clock, and the depth as for
  `--hole-depth`. Give as many entries as you like, in any order, with or without `--hole-depth`.
  One in the wrong form, or two for the same time, is a wrong option.
- An entry sets the hole's depth at the first reading at or after its time. New hole is then made
  from that depth, so going down to it with the pumps on is circulating, unless that's brief enough
  to be a pause in drilling or part of the drilling beside it.
- The summary, the log's `hole`, and a bit run's `hole_from` and `hole_to` go by it. `deepest` is
  still the bit's own. An entry gets no line in the log, and doesn't itself split one.
- An entry is left out if it's after the last reading, or shallower than the hole already is at its
  reading. A line on standard error gives its time and says why.

## Limits

**The rig and the files**
- The recorded depth has to be the bit's, not the hole's, and the rig has to have a top drive, not a
  kelly. Within a bit run, pipe that's pulled has to go back in the same order.
- Two kinds of spreadsheet export are refused. One has two columns with the same name, even if
  neither is used. The other has a row of only commas.

**The time between readings**
- Trips can't be counted from readings more than 30 seconds apart, since a whole connection can fit
  between two. So that's the default `--max-gap`, and a longer interval is logged as unknown. If more
  than half of the intervals are gaps, a line on standard error says so.
- Readings 15 to 30 seconds apart get no warning, but can give false disagreements and the wrong bit
  runs. At 30 seconds, most simulated days with a trip had a false disagreement.
- Even at 10 seconds, a short move into the slips can fall between two readings. The bit's depth is
  then out by that much, with a false disagreement and a pipe that doesn't seem to fit.

**The hook load**
- A day has one `--empty-load`. Weight on the bit may take the hook load down to it, since the hoist
  doesn't let go at a reading that shows it turning with the pumps on. Turning and pumping never
  load an empty hoist. So sliding at so light a load is missed, as is drilling from a light reading
  that lacks rotation or flow until the load is back up. Either may be logged as removing pipe.
- A hook load that drops out to more than `--min-load`, for longer than `--max-spike`, is taken for
  an empty hoist. And if the empty hoist really reads `--min-load` or less, those rows are skipped,
  so its connections become gaps, or are missed if they're within `--max-gap`.
- At 10-second readings, one spike just after the hoist takes hold can lose a whole connection. That
  gives a false disagreement, and nothing is listed to check.

**The hoist's height**
- A wrong height within 100 m of the floor is believed, unless it's a glitch. At 10-second readings,
  that takes a leap of more than 20 m. So one wrong height can deepen the hole for good, turn the
  drilling after it into circulating, and spoil the rate. The recorded depth is what's being checked,
  so it never overrules the hoist.
- A change in length within `--pipe-tolerance` counts listed pipes in or out if they match it better
  than no change does. A tie is no change. One that counts no pipe is taken for the hoist's error.
  So a piece that short that isn't listed is missed. And if the empty hoist takes hold that near to
  where it let go, the bit's depth moves by the difference, which can deepen the hole unremarked.

**The surface, and the start of the day**
- A first recorded depth of 0 is taken as exact, so give `--in-hole` if the bit starts above the floor.
- `--in-hole 0` is wrong for a day that begins out of the hole, since the option counts the pipes that
  are first picked up. The count is then short, and nothing is listed to check.
- When the hoist picks up from out of the hole, the nearest pipes are counted. The list is believed
  if it puts the bit from 5 m above the floor to `--pipe-tolerance` below it, so an unlisted piece or
  a wrong length within that isn't noticed there. Otherwise the bit is taken to be where it was
  left, and a length that doesn't fit is listed to check.
- So a bit that's let go more than half a pipe above the floor, and picked up at the floor, throws
  out the next bit run's count and depths. No option puts that right.
- A string that comes out unseen, in a gap or under `--empty-load`, ends no bit run, so the next list
  doesn't take over. Nor does casing that's left in the hole. The records have to be split there.

**Gaps**
- Pipe is counted across a gap by the change in the recorded depth. So one wrong depth beside a gap,
  or a recorder that's put right during it, can add pipe and deepen the hole for good. The gap is
  listed to check, but the recorder is then blamed for the difference.
- Only whole listed pipes are counted across a gap. A short unlisted one is missed, and the bit's
  depth stays out by its length.
- A recorded depth of 0 doesn't say how far above the floor the bit is. If it comes only after a gap,
  the most pipes are counted that leave the bit no deeper than `--pipe-tolerance`. That's too many if
  the bit hangs so high that another would fit, and too few if the recorder restarted in a gap long
  enough to pull them. If it comes only before, with the bit above the floor, the depth after the gap
  is believed, along with any error in it. With a 0 on both sides, the bit is taken to have hardly
  moved.

**The activities**
- A move of less than 3 m, either way, is only working the slips. A connection is logged as part of
  a trip if longer moves go the trip's way on both sides of it, and the stop between them lasts 10
  minutes or less. Any idling in that stop is then logged as the trip too. So a connection at either
  end of a trip, or beside a move that's logged as circulating, is adding or removing pipe. And one
  between two spells of drilling is running in, if the string is lowered 3 m or more on each side
  with the pumps off.
- Lifting the string with the pumps on, to remove pipe, is logged as pulling out. But if the string
  is then eased down 0.5 m or more into the slips, the lift is logged as circulating.
- Drilling may only pause for 2 minutes. So if it's so slow that the recorded height changes less
  often than that, it gets a rate that's many times too high, or none. There's no warning.

**The driller's book**
- An entry that's too deep is believed, and drilling down to it is logged as circulating. So one
  whose date is too early can take away the whole day's drilling, without a warning. No entry can
  undo a hole that's too deep, since the hole never gets shallower.
- An entry that's less than 0.5 m ahead of a drilling bit takes those metres out of `drilled`, but
  may leave their time in `drilling`, which lowers the rate.
- If an entry is used at the reading where the hoist takes hold, `drilled` leaves out the hole that
  the bit made on its way to that reading, even if the entry adds none.

## What's proved, and what's tested

The compiler proves these for any records, lists and options, whenever a day is rebuilt:

- The log covers the reported period with no gap or overlap, and time without records is unknown.
- The bit stays where it is while the hoist is empty.
- Pipe enters the hole in its list's order, and leaves in the reverse.
- The hole never gets shallower.
- Every reading whose recorded and counted depths differ by more than `--depth-tolerance` is in a
  disagreement.
- An entry from the driller's book moves neither the bit nor any pipe.

The depths and counts in those rules are the ones that the program works out. That they match what
the crew really did is only tested, against a simulated crew. So a disagreement may be the program's
miscount, and not the recorder's mistake, as the limits above show. Which work a line of the log
names, reading the files and printing the report are also mostly just tested. The program hasn't
been tried on a real rig's records.

### All that's proved

The claims are on `rebuild` in src/day.stet, unless another place is named. Indexes and sums that the
compiler couldn't prove safe are checked at run time, and the proofs are about the runs that finish.
No day is refused once its files are read, if `--in-hole` is given and within the first list.

**The readings**
- No impossible value is used, and no glitch is left (`records.parse`).
- Of the rows with possible values, one is only left out within `--max-spike` of a leap, and the rest
  are unchanged (`bad_readings.without_glitches`).
- The hoist never lets go at a reading that's recorded as turning with the pumps on. Apart from that,
  a hook load that stays on one side of `--empty-load` for longer than `--max-spike` decides whether
  the hoist is empty.

**The log**
- The activities run from the start of the reported period to its end, with no gap or overlap.
- Time is unknown if it's before or after the records, in a gap, or on a loaded hoist with no pump
  flow recorded. No other time is.
- While a gap leaves no count to go by, a reading whose recorded depth is in the hole isn't logged
  as out of hole.
- Counting a stop as part of a trip hides no drilling, circulating, unknown time or time out of the
  hole (`trips.fold`).
- In the depths that the log shows, the hole never gets shallower, and the bit is within it. A line
  for the slips, a connection or time out of the hole ends with the bit exactly where it began. Any
  correction as the hoist takes hold shows in the next line (`day.logged_depths_keep_rules`).

**The bit and the hole**
- The bit stays where it is from one reading to the next if the hoist is empty at both.
- Wherever the empty hoist goes, the bit is found close to where it was left. It may differ by
  `--pipe-tolerance`, plus one reading's travel of the loaded hoist before it let go, and one after
  it took hold. The rule leaves out a gap in the records, and a bit that's picked up near the floor
  from out of the hole.
- If the pipes that are counted from out of the hole put the bit from 5 m above the floor to
  `--pipe-tolerance` below it, the string is as listed and is taken to fit (`Well.pick_up`).
- The hole never gets shallower, and the bit is never below its bottom. At each reading, its depth
  is the greatest of `--hole-depth`, the `--hole-at` entries until then, and the deepest that the bit
  has been.

**The pipe**
- All the pipe in the hole comes from one list, and enters in that list's order. A pipe only leaves
  if it's the latest in the hole to have entered. The moves are in order of time, and match the count
  and the list in use at every reading.
- The count only changes when the hoist takes the string, after a gap, or when the hoist lets go at
  the surface. It begins at `--in-hole`, if that's given and the day doesn't begin out of the hole.
- Every spell in the slips that's recorded whole, and changes the length of a string that's in the
  hole, is in the Connections table, from its first empty reading to the first loaded one. Nothing
  else is.
- A connection, or a change to check, covers just the pipes that moved then. None leaves while pipe
  is being added, or enters while it's being removed.
- The string is as long as the list makes it, until the day's first change in length that doesn't
  fit the list. Until then, a change that matches listed pipes to within `--pipe-tolerance` is taken
  to fit (`Tally.recount`).
- If the string's length changes by `--pipe-tolerance` or less, the count that best matches the
  change is used. In a tie, the count stays the same (`Tally.recount`).
- When the hoist next carries the string after a gap, the count is the same and the bit is within
  `--pipe-tolerance` of where it was, or else the gap is noted as a change to check.

**The bit runs**
- Each lasts from the first loaded reading after the hole was empty to the next at which the hoist
  lets go at the surface, unless an end of the records cuts it short. Its `deepest` is the bit's
  greatest depth in that time, and is more than `--pipe-tolerance`.
- They never overlap, and outside them the bit is never deeper than `--pipe-tolerance`.
- The day starts on the first list, the next takes over just after a bit run ends, and the last
  serves from then on. The other rules here hold across those changes, and go by the list in use.
- A rate is rounded to the nearest centimetre an hour, with halves up (`Drilling.rate`).

**The driller's book**
- With or without entries, the bit, the counts, the pipes' moves, the changes that are noted, the
  disagreements, and each bit run's ends and `deepest` are the same. So are the connections, which
  follow from the bit and the counts.
- No time is drilling, of either kind, unless it's recognized as drilling without the entries too.
- At each reading, new hole is the bit's as far as the bit went below the old bottom, and the rest
  is the book's.

**The disagreements**
- The counted depth is the listed length of the pipe in the hole, less the height of its top. A
  depth above the floor, counted or recorded, is compared as 0.
- There's a counted depth whenever the hoist is loaded, and from then until a gap. There's one from
  the start, if no gap comes before the first loaded reading. At any other time, and where no depth
  is recorded, nothing is checked.
- Each reading whose recorded and counted depths differ by more than `--depth-tolerance` is inside
  just one disagreement. Each disagreement begins and ends with such a reading, and shows its
  largest difference. In between, the depths stay more than half of the tolerance apart.

### What's only tested

Whatever isn't listed above is only tested. These are the main things.

- **The readings.** The tests check that possible values are kept, that skipped rows are counted,
  that a skipped row gives the same report as a blank, and what's made of a spike.
- **The log.** They check which activity is recognized, apart from unknown time, and where the period
  starts and ends. They also check which stops count as part of a trip, and that this changes no
  depth, count or connection.
- **The bit and the pipe.** They check where the bit is found within the margin above, and how a
  change in length is measured. They also check the count for a change that doesn't fit, for a
  pick-up from out of the hole, and from the recorded depth at the start or across a gap.
- **The bit runs.** They check `drilled`, `slid`, the drilling time, when a rate is blank, and the
  hole's depths.
- **The driller's book.** They check that going down to an entry's depth becomes circulating, that
  other drilling is kept, and that an entry's hole isn't counted as drilled. They also check that the
  log shows an entry at once if the hoist takes hold at its reading.
- **The disagreements.** They check where one is split in two, and the summary's number of checked
  readings.
- **The command.** They check reading the files and the options, the warnings, finding lengths that
  differ between lists, and printing the report, which includes the pipes' names and the totals.

The simulated crew's hook load is noisy, grows with the string, drops with weight on the bit, and
takes up to 12 seconds to pass to the slips. Other tests have it work between two readings, change
the bit or the whole string, add short pipes, drill at a light load, bob the string, ease it in and
out of the slips, lose values and lose minutes of its records. Its height may leap, its hook load
drop out and its recorder stop at 0. The scripts in test/ run whole days of ten readings a second.

## Finding your way in the code

`rebuild` in src/day.stet takes the steps in order, and each file begins by saying what it's for.
records.stet reads the records, tracking.stet follows the bit and the pipe, recognition.stet names
the activities, and report.stet prints them. A module's tests are beside it, and src/command has the
tests of the whole command, by subject. NOTES.md has the finer rules.

    stet prove --thorough
    stet test --thorough --scripts
