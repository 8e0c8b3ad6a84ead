import ./book { Entry }
import ./crew { Crew, Twitch, nonsense, nonsense_near_surface, test_rig }
import ./depth_check
import ./rebuilt { day_of }
import ./rig { Rig }

// The recorder misses the pipe that's added.
fn short_day() -> Crew {
  var crew = Crew()
  crew.drill_down()
  crew.connect(1)
  crew.recorder_error = -9.6
  crew.drill_down()
  crew.recorder_error = 0
  crew.circulate(300)
  crew.hoist_to("pulling out", 29.75)
  crew.connect(-3)
  crew.hoist_to("pulling out", 29.75)
  crew
}

test "the whole report" {
  expect text(day_of(short_day())) == """
    Day            1970-01-01 00:00:00 to 1970-01-02 00:00:00
    Readings       1461 used, 0 skipped
    Depth checked  at 1461 of 1461 readings
    Hole depth     105.00 m to 123.60 m
    Bit depth      105.00 m to 66.35 m
    Pipes in hole  12 to 10 (starting from the recorded depth)

    Activity log
    from      to        duration  activity     bit from  bit to    hole
    00:00:00  06:00:00   6:00:00  unknown                105.00  105.00
    06:00:00  06:07:30   0:07:30  drilling       105.00  114.00  114.00
    06:07:30  06:08:22   0:00:52  adding pipe    114.00  114.00  114.00
    06:08:22  06:16:22   0:08:00  drilling       114.00  123.60  123.60
    06:16:22  06:21:22   0:05:00  circulating    123.60  123.60  123.60
    06:21:22  06:24:20   0:02:58  pulling out    123.60   66.35  123.60
    06:24:20  00:00:00  17:35:40  unknown         66.35

    Time by activity
    activity     duration
    drilling      0:15:30
    circulating   0:05:00
    pulling out   0:02:58
    adding pipe   0:00:52
    unknown      23:35:40

    Bit runs
    from      to        duration  hole from  hole to  deepest  drilled  slid  drilling   rate  list
    06:00:00  06:24:20   0:24:20     105.00   123.60   123.60    18.60  0.00   0:15:30  72.00  list1

    Connections
    from      to        duration  activity          bit  in hole  pipe
    06:07:30  06:08:22   0:00:52  adding pipe    114.00       13  P13
    06:22:20  06:23:23   0:01:03  removing pipe   94.85       10  P13, P12, P11

    Recorded depth and pipe count disagree
    from      to        recorded  counted  in hole  largest
    06:08:22  06:16:21    104.40   114.00       13    -9.60

    Pipe changes to check
    none

    """
}

test "CSV has dates, and durations in seconds" {
  var crew = short_day()
  for edit reading in crew.readings { reading.at += 250ms }
  expect as_csv(day_of(crew), :connections).lines()[..2] == [
    "from,to,duration,activity,bit,in_hole,pipe",
    "1970-01-01 06:07:30.250,1970-01-01 06:08:22.250,52,adding pipe,114.00,13,P13",
  ]
}

test "a length that's wrong in the list is pointed out, and so is the depth that it leads to" {
  var crew = Crew()
  crew.drill_down()
  crew.connect(1)
  crew.drill_down()
  crew.pipes[12].length = 6.9
  rebuilt = day_of(crew)
  expect as_csv(rebuilt, :doubts).lines()[1..]
    == ["1970-01-01 06:08:22,9.60,6.90,the hoist's travel doesn't fit the list,P13"]
  expect as_csv(rebuilt, :disagreements).lines()[1..]
    == ["1970-01-01 06:08:22,1970-01-01 06:16:21,114.00,111.30,13,2.70"]
}

test "the printed moves are last in, first out, whatever the sensors say" (twitches: List<Twitch>) {
  rebuilt = day_of(nonsense(twitches))
  var stack = List.filled_by(12, i => "P{i + 1}")
  for row in csv.rows(as_csv(rebuilt, :pipes), ',')[1..] {
    if row[3] == "entered" { stack.push(row[1]) } else { expect stack.pop() == row[1] }
  }

  is_lost = rebuilt.track.positions.last()?.counted_depth is none
  count = if is_lost { "unknown" } else { "{stack.size}" }
  expect rebuilt.track.tally.count == stack.size
  expect text(rebuilt).contains("Pipes in hole  12 to {count} ")
}

// The pipes that entered or left at this time, by the table of moves.
fn moved_at(rebuilt: Day, time: Str, way: Str) -> Text? {
  rows = csv.rows(as_csv(rebuilt, :pipes), ',')
  names = rows.filter(row => row[0] == time and row[3] == way).map(row => row[1])
  if names.is_empty() { none } else { names.join(", ") }
}

test "the other tables name the pipes that moved, whatever the sensors say" (
  twitches: List<Twitch>,
) {
  check_names(day_of(nonsense(twitches)))
}

fn check_names(rebuilt: Day) {
  for row in csv.rows(as_csv(rebuilt, :connections), ',')[1..] {
    way = if row[3] == "adding pipe" { "entered" } else { "left" }
    expect row[6] == (moved_at(rebuilt, row[1], way) else "(not on the list)")
  }

  for row in csv.rows(as_csv(rebuilt, :doubts), ',')[1..] {
    way = if row[2].starts_with("-") { "left" } else { "entered" }
    if_none = if row[3].ends_with("a gap") { "(none counted)" } else { "(not on the list)" }
    expect row[4] == (moved_at(rebuilt, row[0], way) else if_none)
  }
}

test "the printed log has no gap, and the totals add it up" (twitches: List<Twitch>) {
  rebuilt = day_of(nonsense(twitches))
  var reached = "1970-01-01 00:00:00", seconds = Map<Text, Int>()
  for row in csv.rows(as_csv(rebuilt, :activities), ',')[1..] {
    expect row[0] == reached
    reached = row[1]
    seconds.get_or_insert(row[3], 0) += row[2].to_int() else panic("that's whole seconds")
  }

  expect reached == "1970-01-02 00:00:00" and seconds.values().sum() == 86_400
  totals = csv.rows(as_csv(rebuilt, :totals), ',')[1..].map(row => "{row[0]} {row[1]}")
  expect totals.sorted() == seconds.map((label, total) => "{label} {total}").sorted()
}

fn hundredths(cell: Str) -> Int { (Metres.read(cell) else panic("that's a number")).units }

test "each bit run adds up its lines of the printed log, whatever the sensors say" (seed: u16) {
  rebuilt = day_of(nonsense_near_surface(seed))
  log = csv.rows(as_csv(rebuilt, :activities), ',')
  for run in csv.rows(as_csv(rebuilt, :runs), ',')[1..] {
    var drilled = 0, slid = 0, time = 0
    for i in 2..log.size {
      (line, hole_before) = (log[i], log[i - 1][6])
      if line[0] == run[0] { expect run[3] == hole_before }
      if line[0] == run[1] { expect run[4] == hole_before }
      if line[1] <= run[0] or run[1] <= line[0] or not line[3].ends_with("drilling") { continue }
      new_hole = hundredths(line[6]) - hundredths(hole_before)
      drilled += new_hole
      if line[3] == "slide drilling" { slid += new_hole }
      time += hundredths(line[2])
    }

    expect run[6..9].map(cell => hundredths(cell)) == [drilled, slid, time]
    if time == 0 {
      expect run[9] == ""
    } else {
      expect hundredths(run[9]) == (drilled * 360_000 + time / 2) / time
    }
  }
}

// Some of the pipes' lengths change from one list to the next.
fn miscopied(seed: Int) -> Crew {
  var crew = nonsense_near_surface(seed)
  for edit pipes in crew.earlier_strings {
    for edit pipe in pipes { pipe.length += Metres.units(crew.rng.below(2)) }
  }

  crew
}

// The list that's in use at this time, by the table of bit runs.
fn list_at(rebuilt: Day, time: Str) -> Int {
  ended = csv.rows(as_csv(rebuilt, :runs), ',')[1..].count(run => run[1] < time)
  min(ended, rebuilt.lists.size - 1)
}

test "every table names pipes by the list in use, whatever the sensors say" (seed: u16) {
  rebuilt = day_of(miscopied(seed))
  var stack = copy rebuilt.lists[0].pipes[..rebuilt.track.tally.starting_count]
  for row in csv.rows(as_csv(rebuilt, :pipes), ',')[1..] {
    if row[3] == "entered" {
      stack.push(rebuilt.lists[list_at(rebuilt, row[0])].pipes[stack.size])
    }

    expect stack.last() is some(top) and row[1] == top.id and row[2] == "{top.length}"
    if row[3] == "left" { _ = stack.pop() }
  }

  check_names(day_of(nonsense_near_surface(seed)))
}

test "each new length is listed as its pipe first enters, whatever the sensors say" (seed: u16) {
  rebuilt = day_of(miscopied(seed))
  var expected = List<Text>(), entered = List<Text>()
  for row in csv.rows(as_csv(rebuilt, :pipes), ',')[1..] {
    list = list_at(rebuilt, row[0])
    if list == 0 or entered.has("{list} {row[1]}") { continue }
    entered.push("{list} {row[1]}")
    for before in rebuilt.lists[list - 1].pipes {
      if before.id == row[1] and "{before.length}" != row[2] {
        expected.push("{row[0]},,{row[2]},listed before as {before.length},{row[1]}")
      }
    }
  }

  lines = csv.rows(as_csv(rebuilt, :doubts), ',')[1..].map(row => row.join(","))
  expect lines.filter(line => line.contains("listed before")) == expected
  expect lines.map(line => (Text(line[..19]), line.contains("listed before"))).is_sorted()
}

test "records that outlast the day have dates in the log" {
  var crew = Crew()
  crew.circulate(60)
  crew.now += 24h
  crew.circulate(60)
  expect text(day_of(crew))
    .contains("1970-01-02 06:01:00  1970-01-02 06:01:59   0:00:59  circulating")
}

// A pipe is added while the records are lost.
fn connection_in_gap(recorder_error: Metres) -> Crew {
  var crew = Crew()
  crew.drill_down()
  crew.is_recording = false
  crew.connect(1)
  crew.now += 1m
  crew.is_recording = true
  crew.recorder_error = recorder_error
  crew.drill_down()
  crew
}

fn doubts_of(crew: Crew) -> List<Text> {
  csv.rows(as_csv(day_of(crew), :doubts), ',')[1..].map(row => row.join("|"))
}

test "a gap is pointed out if the recorder may have missed a pipe in it" {
  expect doubts_of(connection_in_gap(-9.6))
    == ["1970-01-01 06:09:22||0.00|counted from the recorded depth, across a gap|(none counted)"]
}

test "a gap is pointed out if it has no believable depth to count by" {
  var crew = connection_in_gap(-114)
  if each(false, true) {
    for edit reading in crew.readings[450..] { reading.recorded_depth = none }
  }

  expect doubts_of(crew)
    == ["1970-01-01 06:09:22||0.00|no depth to count by across a gap|(none counted)"]
}

test "a gap in which nothing moved leaves nothing to check" {
  var crew = Crew()
  crew.circulate(60)
  crew.now += 1h
  crew.circulate(60)
  expect doubts_of(crew).is_empty()
}

// What the summary says after this label.
fn summary_line(crew: Crew, label: Str) -> Text {
  text(day_of(crew)).lines().filter_map(line => line.strip_prefix(label)).join("").trim()
}

test "the summary doesn't end the day with the depths from before a gap" {
  var crew = Crew()
  crew.spend("idle", 60)
  crew.is_recording = false
  crew.drill_down()
  crew.connect(1)
  crew.drill_down()
  crew.is_recording = true
  crew.connect(0)
  expect summary_line(crew, "Hole depth") == "105.00 m to unknown"
  expect summary_line(crew, "Bit depth") == "105.00 m to unknown"
  expect summary_line(crew, "Pipes in hole").starts_with("12 to unknown")
}

test "the summary's depths are true or unknown, wherever the records are cut" {
  var crew = Crew(5)
  for _ in 0..4 {
    crew.drill_down(0.1)
    crew.connect(1)
  }

  start = crew.readings[0].at + 30s * each(0..6)
  crew.lose_records(Moment.epoch(), start)
  crew.lose_records(start + 200s + 30s * each(0..6), crew.now)
  crew.lose_records(start + 10s, start + 190s)
  truths = [crew.truths[0], crew.truths[crew.truths.size - 1]]
  for label in ["Hole depth", "Bit depth"] {
    for i, shown in summary_line(crew, label).split_text(" to ").list() {
      is_in_slips = truths[i].doing == "adding pipe"
      expect shown == "{truths[i].bit} m" or (is_in_slips and shown == "unknown")
    }
  }
}

test "a day whose depth was never checked doesn't get a clean bill" {
  var crew = short_day()
  for edit reading in crew.readings { reading.hook_load = 20.0 }
  expect text(day_of(crew)).contains("disagree\nno depth could be checked\n")
}

test "the summary says at how many readings a wrong depth would be noticed" (
  twitches: List<Twitch>,
  has_depth: List<Bool>,
) {
  var crew = nonsense(twitches)
  for i, is_recorded in has_depth.first_items(crew.readings.size - 1) {
    if not is_recorded { crew.readings[i + 1].recorded_depth = none }
  }

  rebuilt = day_of(crew)
  readings = rebuilt.records.readings[..]
  noticed = List.filled_by(readings.size, i => i).count(i => {
    var reading = readings[i]
    reading.recorded_depth = reading.recorded_depth.map(_ => units.longest)
    not depth_check.find([reading], [rebuilt.track.positions[i]], 1).is_empty()
  })

  expect summary_line(crew, "Depth checked") == "at {noticed} of {readings.size} readings"
}

// Some are before the first reading, and some after the last.
fn random_entries(edit crew: Crew) -> List<Entry> {
  List.filled_by(20, _ => {
    index = crew.rng.below(crew.readings.size)
    at = crew.readings[index].at + 5s * crew.rng.between(-1, 1)
    Entry { at, depth: Metres(index + crew.rng.below(30)) }
  })
}

test "entries change no pipe, connection or disagreement, whatever the sensors say" (seed: u16) {
  var crew = miscopied(seed)
  entries = random_entries(edit crew)
  (plain, booked) = (day_of(crew), day_of(crew, entries))
  for section in [Section.connections, :disagreements, :doubts, :pipes] {
    expect as_csv(booked, section) == as_csv(plain, section)
  }

  expect booked.track.bit_runs == plain.track.bit_runs
  for run in plain.track.bit_runs {
    expect 0 <= drilling.during(run, booked).drilled <= drilling.during(run, plain).drilled
  }
}

test "an entry at the first reading is the same as --hole-depth" (seed: u16, metres: u8) {
  crew = nonsense_near_surface(seed)
  hole_depth = Metres(metres)
  known = Rig { ..test_rig, hole_depth }
  expect text(day_of(crew, [Entry { at: crew.readings[0].at, depth: hole_depth }]))
    == text(day_of(crew, rig: known))
}

test "an entry puts the rate right after hole was drilled in a gap" {
  var crew = Crew()
  crew.drill_down()
  crew.spend("idle", 1)
  crew.is_recording = false
  crew.connect(3)
  crew.drill_down()
  entry = Entry { at: crew.now, depth: crew.bit }
  crew.hoist_to("pulling out", 29.75)
  crew.is_recording = true
  crew.drill_down(0.25)
  crew.connect(1)
  crew.drill_down()
  crew.circulate(60)
  expect as_csv(day_of(crew), :runs).contains(",47.35,0.00,1045,163.12,")
  expect as_csv(day_of(crew, [entry]), :runs).contains(",18.60,0.00,930,72.00,")
}

test "the summary goes by the entries" {
  crew = short_day()
  entries = [Entry { at: Crew().now, depth: 106 }, Entry { at: crew.now - 1s, depth: 130 }]
  expect text(day_of(crew, entries)).contains("Hole depth     106.00 m to 130.00 m\n")
}
