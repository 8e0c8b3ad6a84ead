# Reviews

## 2027-01-08, of 6ae6514

Tried: simulated days with drilling and a bit trip, read every 1 to 30 seconds; gaps at the surface;
2,500 random short days, with and without entries from the book; files that are cut short, doubled,
swapped or piped back in; odd and extreme options; and a full day of pure noise at ten readings a
second (0.5 s). Nothing panicked or was slow. At 1 and 5 seconds, all 40 simulated days were right.

In the cases below, the list is P1 to P8, 10 m each, and the options include `--empty-load 27`. The
records' header is `time,hook_load,hoist_height,rotation,pump_flow,bit_depth`.

### Bugs, worst first

**1. A bit that hung above the floor before a gap throws the count out, and drilling is lost.**
With `--in-hole 1 --hole-depth 44`:

    2027-01-08 00:00:00,40,5,0,0,5
    2027-01-08 00:00:10,40,16,0,0,0
    2027-01-08 00:00:20,40,16,0,0,0
    2027-01-08 00:10:20,40,8,100,2000,42
    2027-01-08 00:10:30,40,6,100,2000,44
    2027-01-08 00:10:40,40,5,100,2000,45
    2027-01-08 00:10:50,40,4,100,2000,46
    2027-01-08 00:11:00,40,3,100,2000,47

- Right: 5 pipes after the gap (42 m and 8 m of height), 3 m drilled, and no disagreement. The
  recorder is honest, and its 0 for a bit above the floor is what NOTES.md compares as agreeing.
  Rule 5 says that every reported disagreement is real. The program gives this answer if the two
  zeros are written as -6, or if the bit hung only 4 m up.
- Seen: 4 pipes, the bit 10 m too shallow from then on, no drilling, and a disagreement of 10 m that
  lasts to the end. The gap is listed to check, as it also is when the count is right.
- It also happens if the hoist lets go before the gap, and if the bit is above the floor after it.
  With `--in-hole 3`, a gap from height 5 and depth 25 to height 16 and depth 0 leaves 2 pipes and
  the bit at 4 m, where 1 pipe and -6 m would agree with the recorder.

**2. A connection between two spells of drilling is logged as running in.** With `--in-hole 3`:

    2027-01-08 00:00:00,40,2,100,2000,28
    2027-01-08 00:00:30,40,1,100,2000,29
    2027-01-08 00:01:00,40,3,0,0,27
    2027-01-08 00:01:30,40,2,0,0,28
    2027-01-08 00:01:40,20,2,0,0,28
    2027-01-08 00:02:10,20,2,0,0,28
    2027-01-08 00:02:40,20,12,0,0,28
    2027-01-08 00:03:10,20,12,0,0,28
    2027-01-08 00:03:40,40,12,0,0,28
    2027-01-08 00:03:50,40,11.4,100,2000,28.6
    2027-01-08 00:04:20,40,10,100,2000,30

- Right: adding pipe from 00:01:40 to 00:03:40, in the log and the totals. Only a trip's connections
  count as part of a trip, and here the bit stays within 2 m of the bottom. The crew just lowered
  the string a little on each side of the connection, with the pumps off.
- Seen: running in from 00:01:00 to 00:03:50, and no adding pipe in the log or the totals, with no
  warning. The Connections table does have it.

**3. Minutes of idling on a trip are logged as tripping.** With `--in-hole 3`:

    2027-01-08 00:00:00,40,1,0,0,29
    2027-01-08 00:00:30,40,11,0,0,19
    2027-01-08 00:01:00,40,11,0,0,19
    2027-01-08 00:01:30,40,11,0,0,19
    2027-01-08 00:02:00,40,11,0,0,19
    2027-01-08 00:02:30,20,11,0,0,19
    2027-01-08 00:03:00,20,1,0,0,19
    2027-01-08 00:03:30,40,1,0,0,19
    2027-01-08 00:04:00,40,11,0,0,9

- Right: idle from 00:00:30 to 00:02:30, as `--each-stand` shows. NOTES.md lets only 30 seconds of
  idling count as the work next to it, and only the connection count as part of the trip.
- Seen: one line of pulling out, and no idle time in the totals. A wait of 8 minutes vanished too.

**4. An entry that adds no hole takes drilled metres away.** With `--in-hole 3` and
`--hole-at "2027-01-08 00:01:10=29.5"`:

    2027-01-08 00:00:00,40,2,100,2000,28
    2027-01-08 00:00:10,40,1,100,2000,29
    2027-01-08 00:00:20,40,1,0,0,29
    2027-01-08 00:00:30,20,1,0,0,29
    2027-01-08 00:00:40,20,1,0,0,29
    2027-01-08 00:00:50,20,11,0,0,29
    2027-01-08 00:01:00,20,11,0,0,29
    2027-01-08 00:01:10,40,10.5,100,2000,29.5
    2027-01-08 00:01:20,40,10,100,2000,30
    2027-01-08 00:01:30,40,9.5,100,2000,30.5

- Right: `drilled` 2.50 and `rate` 180.00, as without the entry. The hole is already 29.5 m deep at
  that reading, and NOTES.md says that hole the bit made on its way there is still its own.
- Seen: `drilled` 2.00 and `rate` 144.00. The loss is at most one reading's travel.

**5. Two kinds of spreadsheet export are refused,** with exit 1 and the line's number.
- example/day.csv with two more columns, both named `unit`. README.md says that other columns are
  ignored. Seen: "two columns have the same name".
- example/day.csv with a last row of `,,,,,`. NOTES.md says that a row without a hook load is
  skipped. Seen: "time must look like 2027-01-08 06:00:00".

### Known gaps that could hurt, for the owner to decide

- **One wrong height can ruin the day.** At 10-second readings, a single 0 in place of 14.7 m is
  under the 20 m that makes a leap. The hole went 15 m too deep for good, 9 minutes of drilling
  became circulating, and the rate was 1,800 m an hour for 36. The only sign was a disagreement at
  that one reading, and no entry can undo it.
- **Readings 15 to 30 seconds apart get no warning, but often give a wrong day.** Of 40 simulated
  days with an honest recorder, a false disagreement showed in 21 at 15 s, 38 at 20 s and all at
  30 s. At 30 s, 37 had the wrong number of bit runs, and 9 had nothing listed to check. README.md's
  limit on counting trips begins above 30 s.
- **A short move into the slips can be missed even at 10 seconds** (3 of 300 days). A hoist that's
  loaded and still at 4 m, and next empty and still at 2 m, leaves the bit 2 m too shallow after the
  connection too. There's a false disagreement, and the pipe is listed as not fitting.
- **The empty hoist can move the bit by up to `--pipe-tolerance`,** though SPEC.md says never.
  Letting go on the bottom at 2 m and taking hold at 1.1 m deepened the hole by 0.9 m, unremarked.
- **The open question in NOTES.md can cost more than "a little".** In 5 minutes of drilling at 18 m
  an hour, an entry 0.45 m ahead of the bit gave a rate of 12.60.
- **An entry with too early a date is used without a word.** On the example,
  `--hole-at "2027-01-07 06:35:00=450"` takes away all of the day's drilling. The ticket wants early
  entries used, but it's an easy slip when the rig's day crosses midnight.
