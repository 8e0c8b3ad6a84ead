# Reviews

## 2027-01-08, of 6ae6514

Tried: simulated days with drilling and a bit trip, read every 1 to 30 seconds; gaps at the surface;
2,500 random short days, with and without entries from the book; files that are cut short, doubled,
swapped or piped back in; odd and extreme options; and a full day of pure noise at ten readings a
second (0.5 s). Nothing panicked or was slow. At 1 and 5 seconds, all 40 simulated days were right.

In the cases below, the list is P1 to P8, 10 m each, and the options include `--empty-load 27`. The
records' header is `time,hook_load,hoist_height,rotation,pump_flow,bit_depth`.

### Bugs, worst first

**1. A bit that hung above the floor before a gap throws the count out, and drilling is lost.**
With `--in-hole 1 --hole-depth 44`:

    2027-01-08 00:00:00,40,5,0,0,5
    2027-01-08 00:00:10,40,16,0,0,0
    2027-01-08 00:00:20,40,16,0,0,0
    2027-01-08 00:10:20,40,8,100,2000,42
    2027-01-08 00:10:30,40,6,100,2000,44
    2027-01-08 00:10:40,40,5,100,2000,45
    2027-01-08 00:10:50,40,4,100,2000,46
    2027-01-08 00:11:00,40,3,100,2000,47

- Right: 5 pipes after the gap (42 m and 8 m of height), 3 m drilled, and no disagreement. The
  recorder is honest, and its 0 for a bit above the floor is what NOTES.md compares as agreeing.
  Rule 5 says that every reported disagreement is real. The program gives this answer if the two
  zeros are written as -6, or if the bit hung only 4 m up.
- Seen: 4 pipes, the bit 10 m too shallow from then on, no drilling, and a disagreement of 10 m that
  lasts to the end. The gap is listed to check, as it also is when the count is right.
- It also happens if the hoist lets go before the gap, and if the bit is above the floor after it.
  With `--in-hole 3`, a gap from height 5 and depth 25 to height 16 and depth 0 leaves 2 pipes and
  the bit at 4 m, where 1 pipe and -6 m would agree with the recorder.

**2. A connection between two spells of drilling is logged as running in.** With `--in-hole 3`:

    2027-01-08 00:00:00,40,2,100,2000,28
    2027-01-08 00:00:30,40,1,100,2000,29
    2027-01-08 00:01:00,40,3,0,0,27
    2027-01-08 00:01:30,40,2,0,0,28
    2027-01-08 00:01:40,20,2,0,0,28
    2027-01-08 00:02:10,20,2,0,0,28
    2027-01-08 00:02:40,20,12,0,0,28
    2027-01-08 00:03:10,20,12,0,0,28
    2027-01-08 00:03:40,40,12,0,0,28
    2027-01-08 00:03:50,40,11.4,100,2000,28.6
    2027-01-08 00:04:20,40,10,100,2000,30

- Right: adding pipe from 00:01:40 to 00:03:40, in the log and the totals. Only a trip's connections
  count as part of a trip, and here the bit stays within 2 m of the bottom. The crew just lowered
  the string a little on each side of the connection, with the pumps off.
- Seen: running in from 00:01:00 to 00:03:50, and no adding pipe in the log or the totals, with no
  warning. The Connections table does have it.

**3. Minutes of idling on a trip are logged as tripping.** With `--in-hole 3`:

    2027-01-08 00:00:00,40,1,0,0,29
    2027-01-08 00:00:30,40,11,0,0,19
    2027-01-08 00:01:00,40,11,0,0,19
    2027-01-08 00:01:30,40,11,0,0,19
    2027-01-08 00:02:00,40,11,0,0,19
    2027-01-08 00:02:30,20,11,0,0,19
    2027-01-08 00:03:00,20,1,0,0,19
    2027-01-08 00:03:30,40,1,0,0,19
    2027-01-08 00:04:00,40,11,0,0,9

- Right: idle from 00:00:30 to 00:02:30, as `--each-stand` shows. NOTES.md lets only 30 seconds of
  idling count as the work next to it, and only the connection count as part of the trip.
- Seen: one line of pulling out, and no idle time in the totals. A wait of 8 minutes vanished too.

**4. An entry that adds no hole takes drilled metres away.** With `--in-hole 3` and
`--hole-at "2027-01-08 00:01:10=29.5"`:

    2027-01-08 00:00:00,40,2,100,2000,28
    2027-01-08 00:00:10,40,1,100,2000,29
    2027-01-08 00:00:20,40,1,0,0,29
    2027-01-08 00:00:30,20,1,0,0,29
    2027-01-08 00:00:40,20,1,0,0,29
    2027-01-08 00:00:50,20,11,0,0,29
    2027-01-08 00:01:00,20,11,0,0,29
    2027-01-08 00:01:10,40,10.5,100,2000,29.5
    2027-01-08 00:01:20,40,10,100,2000,30
    2027-01-08 00:01:30,40,9.5,100,2000,30.5

- Right: `drilled` 2.50 and `rate` 180.00, as without the entry. The hole is already 29.5 m deep at
  that reading, and NOTES.md says that hole the bit made on its way there is still its own.
- Seen: `drilled` 2.00 and `rate` 144.00. The loss is at most one reading's travel.

**5. Two kinds of spreadsheet export are refused,** with exit 1 and the line's number.
- example/day.csv with two more columns, both named `unit`. README.md says that other columns are
  ignored. Seen: "two columns have the same name".
- example/day.csv with a last row of `,,,,,`. NOTES.md says that a row without a hook load is
  skipped. Seen: "time must look like 2027-01-08 06:00:00".

### Known gaps that could hurt, for the owner to decide

- **One wrong height can ruin the day.** At 10-second readings, a single 0 in place of 14.7 m is
  under the 20 m that makes a leap. The hole went 15 m too deep for good, 9 minutes of drilling
  became circulating, and the rate was 1,800 m an hour for 36. The only sign was a disagreement at
  that one reading, and no entry can undo it.
- **Readings 15 to 30 seconds apart get no warning, but often give a wrong day.** Of 40 simulated
  days with an honest recorder, a false disagreement showed in 21 at 15 s, 38 at 20 s and all at
  30 s. At 30 s, 37 had the wrong number of bit runs, and 9 had nothing listed to check. README.md's
  limit on counting trips begins above 30 s.
- **A short move into the slips can be missed even at 10 seconds** (3 of 300 days). A hoist that's
  loaded and still at 4 m, and next empty and still at 2 m, leaves the bit 2 m too shallow after the
  connection too. There's a false disagreement, and the pipe is listed as not fitting.
- **The empty hoist can move the bit by up to `--pipe-tolerance`,** though SPEC.md says never.
  Letting go on the bottom at 2 m and taking hold at 1.1 m deepened the hole by 0.9 m, unremarked.
- **The open question in NOTES.md can cost more than "a little".** In 5 minutes of drilling at 18 m
  an hour, an entry 0.45 m ahead of the bit gave a rate of 12.60.
- **An entry with too early a date is used without a word.** On the example,
  `--hole-at "2027-01-07 06:35:00=450"` takes away all of the day's drilling. The ticket wants early
  entries used, but it's an easy slip when the rig's day crosses midnight.

## 2027-01-08, of d3f653a

The code is as in the review above, so its findings stand and aren't repeated. Tried: simulated days
read every 1, 5 and 10 seconds, with an unlisted short pipe, gaps, blank or leaping heights, jolts
and an unsteady clock; a string that bobs, or is eased in and out of the slips; slow drilling; a
recorder that's wrong beside a gap; many ways to write a time; and odd pipe names, quoting and
encodings. Nothing panicked. With gaps alone, blank heights alone or an unlisted pipe alone, every
day ended with the right count and the bit in the right place.

The list, `--empty-load` and the header are as above.

### Bugs, worst first

**1. A leap in height that should be ignored moves the bit for good, and drilling is lost.** With
`--in-hole 3 --hole-depth 29`, and 80 in place of a true height of 1:

    2027-01-08 00:00:00,40,13,0,0,17
    2027-01-08 00:00:05,40,10,0,0,20
    2027-01-08 00:00:10,40,7,0,0,23
    2027-01-08 00:00:15,40,4,0,0,26
    2027-01-08 00:00:20,40,80,0,0,29
    2027-01-08 00:00:25,20,1,0,0,29
    2027-01-08 00:00:30,20,1,0,0,29
    2027-01-08 00:00:35,20,11,0,0,29
    2027-01-08 00:00:40,20,11,0,0,29
    2027-01-08 00:00:45,40,11,0,0,29
    2027-01-08 00:00:50,40,11,100,2000,29
    2027-01-08 00:01:00,40,10,100,2000,30
    2027-01-08 00:01:10,40,9,100,2000,31

- Right: the bit ends at 31 m, with 2 m drilled, no disagreement and nothing to check. NOTES.md says
  that such a leap is ignored, and rule 5 that every reported disagreement is real. The program gives
  this answer if the 80 is written as 1, as -9999 or as a blank.
- Seen: the bit ends at 28 m, and the drilling is logged as circulating. The honest recorder is
  reported as 3 m out, and P4 is listed as measuring 7 m.
- Away from the slips, a leap on a moving string still gives a false disagreement. With one leap
  about every 10 minutes, 33 of 60 simulated days had one at 5-second readings, and 32 at 10 seconds.
  With blanks in the same rows, none did.

**2. An hour of circulating is logged as pulling out, if the string bobs a little.** With
`--in-hole 3 --hole-depth 29`, repeat the first two rows every 20 seconds, so that the last of them
is at 01:00:00 with a height of 3:

    2027-01-08 00:00:00,40,3,60,2000,27
    2027-01-08 00:00:10,40,3.2,60,2000,26.8
    ...
    2027-01-08 01:00:20,40,11,60,2000,19
    2027-01-08 01:00:30,20,11,0,0,19
    2027-01-08 01:00:40,20,11,0,0,19
    2027-01-08 01:00:50,20,1,0,0,19
    2027-01-08 01:01:00,20,1,0,0,19
    2027-01-08 01:01:10,40,1,0,0,19
    2027-01-08 01:01:20,40,1,0,0,19

- Right: circulating until about 01:00:00, and then pulling out. By NOTES.md, only lifting pipe
  that's removed within 30 seconds is pulling out. The bit is at 27 m at both ends of the hour, and
  the program does call it circulating if the records stop at 01:00:20.
- Seen: one line of pulling out for 1:00:30, and no circulating in the log or the totals, with no
  warning. So the report denies that the hole was circulated before the trip.
- It also happens at 1-second readings, with a bob of 0.4 m every 12 or 30 seconds.

**3. Pumping out is logged as circulating, if the string is eased down into the slips.** With
`--in-hole 3`:

    2027-01-08 00:00:00,40,1,60,2000,29
    2027-01-08 00:00:30,40,6,60,2000,24
    2027-01-08 00:01:00,40,11.5,60,2000,18.5
    2027-01-08 00:01:10,40,11,0,0,19
    2027-01-08 00:01:20,20,11,0,0,19
    2027-01-08 00:01:30,20,11,0,0,19
    2027-01-08 00:01:50,20,1,0,0,19
    2027-01-08 00:02:00,20,1,0,0,19
    2027-01-08 00:02:10,40,1,0,0,19
    2027-01-08 00:02:20,40,1,0,0,19

- Right: pulling out from 00:00:00, by the same rule. The hoist lets go 20 seconds after the lift,
  and the pipe is removed. The program gives this answer if the lift ends at 11.4 m.
- Seen: circulating from 29 m to 19 m, and then 10 seconds of pulling out in which the bit is still.

**4. A trip's connection isn't counted as part of it, if the string is lifted to free the slips.**
With `--in-hole 2 --hole-depth 80`:

    2027-01-08 00:00:00,40,11,0,0,9
    2027-01-08 00:00:30,40,1,0,0,19
    2027-01-08 00:00:40,20,1,0,0,19
    2027-01-08 00:01:10,20,1,0,0,19
    2027-01-08 00:01:40,20,11,0,0,19
    2027-01-08 00:02:10,20,11,0,0,19
    2027-01-08 00:02:20,40,11,0,0,19
    2027-01-08 00:02:30,40,11.5,0,0,18.5
    2027-01-08 00:03:00,40,1,0,0,29

- Right: no adding pipe in the log or the totals. NOTES.md counts a trip's connections of up to 10
  minutes as part of the trip. With a lift to 11.4 m, all 3 minutes are running in.
- Seen: 1:40 of adding pipe, and only 1:10 of running in. On a simulated trip with a 0.6 m lift
  after each connection, read every 1 or 5 seconds, over half of its time was totalled as adding pipe.

### Known gaps that could hurt, for the owner to decide

- **One wrong recorded depth just before a gap adds pipe, and deepens the hole for good.** With three
  pipes and the hoist still at 2 m, depths of 28 and 0, a 2-minute gap, and 28 again gave six pipes
  and a 58 m hole. Putting a wrong recorder right during a 40-second gap added a pipe too. The gap is
  listed to check, but the recorder is then blamed for the difference, and no entry can undo it.
- **Slow drilling can get a rate that's many times too high, or none,** since a pause may only last 2
  minutes. An hour at 2 m an hour, with heights recorded to 0.1 m, gave 3:20 of drilling and a rate
  of 36. At 1 m an hour and 0.05 m, it was all circulating, with `drilled` 0. There's no warning.
- **`--in-hole 0` is the wrong thing to give for a day that begins out of the hole,** though it's the
  count that the day before ended with. The option counts the first pick-up too. The count was a
  pipe short throughout, and 10 m of drilling was lost. There was a false disagreement, and nothing
  to check.
- **A bit that's let go high above the floor throws the next bit run out.** Let go 7 m up and picked
  up at the floor, a 10 m pipe was counted as none, and the bit stayed 7 m too shallow. It's listed
  to check, but no option puts it right.
- **A hook load of -9999 is an empty hoist,** though such a height is a missing value. Twenty seconds
  of it while pulling out logged a connection that added a pipe. There was a false disagreement from
  then on, and nothing to check.
- **One jolt just after a pick-up can lose a whole connection at 10-second readings.** Loads of 20,
  20, 40, 20, 40, 40 at heights of 1, 1, 1, 6, 11, 16 put the pick-up at 11 m. The pipe that had
  been removed stayed in the count, with a false disagreement and nothing to check.
- **An unlisted short pipe that's added during a gap is missed,** since only whole pipes are counted
  there. A 3 m one left the bit 3 m too shallow, even after it came out. The gap is listed to check.
