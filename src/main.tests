// These tests run the real main on a simulated machine.
import server/scenarios { CommandResult, run_command, start_command, write_file }
import ./command/runner {
  Input, ListFile, from_crew, from_rows, printed, refusal, rigday, six_pipes, with_files,
}
import ./crew { Crew, Pace }
import ./units { Metres }

fn short_day() -> Input {
  var crew = Crew(10)
  crew.drill_down()
  crew.connect(1)
  crew.recorder_error = 2
  crew.drill_down()
  crew.round_trip(2)
  from_crew(crew)
}

test "the records come from a file or from standard input" with scenarios {
  input = short_day()
  result = rigday(input)
  expect result.exit_code == 0 and result.stdout.contains("105.00 m to 123.56 m")
  with_files(input, () => {
    expect run_command("- pipes.csv --empty-load 30", input: input.records) == result
  })
}

table Effect      | option: Str             | shows: Str {
  empty_load      | "--empty-load 10"       | "Connections\nnone"
  min_load        | "--min-load 25"         | "Connections\nnone"
  in_hole         | "--in-hole 15"          | "15 to 16\n"
  hole_depth      | "--hole-depth 500"      | "500.00 m to 500.00 m"
  floor_height    | "--floor-height -3"     | "Bit depth      102.00 m"
  day_starts      | "--day-starts 06:00"    | "to 1970-01-02 06:00:00"
  each_stand      | "--each-stand"          | "removing pipe   0:02:"
  csv             | "--csv pipes"           | ",P13,9.60,entered"
  depth_tolerance | "--depth-tolerance 2.5" | "disagree\nnone"
  pipe_tolerance  | "--pipe-tolerance 70"   | "out of hole"
  min_flow        | "--min-flow 3000"       | "0:16:20  running in"
  min_rotation    | "--min-rotation 200"    | "slide drilling"
  max_gap         | "--max-gap 9s"          | "24:00:00  unknown"
  max_spike       | "--max-spike 2m"        | "Connections\nnone"
}

test "each option has its effect" with scenarios {
  effect = each(Effect.all)
  expect rigday(short_day(), effect.option).stdout.contains(effect.shows)
  expect not rigday(short_day()).stdout.contains(effect.shows)
}

test "each failure has its message and exit code" with scenarios {
  input = short_day()
  with_files(input, () => {
    expect run_command("x pipes.csv --empty-load 30") == refusal(2, "\"x\": no such file or folder")
    expect run_command("pipes.csv day --empty-load 30")
      == refusal(1, "day: line 1: there's no column named id")
    expect run_command("day pipes.csv").exit_code == 2
  })

  expect rigday(input, "--in-hole 61")
    == refusal(1, "--in-hole is more than the number of pipes in the list")
  for wrong in ["--in-hole -1", "--hole-depth 1000000", "--min-flow nan", "--csv x"] {
    expect rigday(input, wrong).exit_code == 2
  }

  expect rigday(Input { ..input, records: [255] }) == refusal(1, "day: this isn't UTF-8 text")
}

test "damaged records are rebuilt or refused" (position: u16, new_byte: u8?) with scenarios {
  var input = short_day()
  index = Int(position) % input.records.size
  if new_byte is some(byte) { input.records[index] = byte } else { input.records.truncate(index) }
  expect rigday(input) is CommandResult { exit_code: 0, stderr: "", .. }
    | CommandResult { exit_code: 1, stdout: "", .. }
}

test "a reader that goes away ends the tool with 141" with scenarios {
  with_files(short_day(), () => {
    process = start_command("day pipes.csv --empty-load 30")
    process.close_output()
    expect process.wait_for_exit(1m) == 141
  })
}

const example_day: [u8] = embed "../example/day.csv"
const example_pipes: [u8] = embed "../example/pipes.csv"
const readme: [u8] = embed "../README.md"

test "the example prints what the README shows" with scenarios {
  with_files(from_rows(""), () => {
    write_file("day", example_day)
    write_file("example/pipes.csv", example_pipes)
    result = run_command("day example/pipes.csv --empty-load 27 --day-starts 06:00")
    expect readme.contains("```\n{result.stdout}```")
  })
}

const example_trip = embed "../example/trip/"

test "the example with two lists prints the tables that the README shows" with scenarios {
  with_files(from_rows(""), () => {
    for (name, bytes) in example_trip { write_file(name, bytes) }
    result = run_command("day.csv first.csv second.csv --empty-load 27")
    tables = result.stdout.split_text("\n\n").list()
    expect readme.contains("```\n{tables[3]}\n\n{tables[6]}```")
  })
}

test "a bit that's picked up 3 m above where it was let go has its true depth" with scenarios {
  rows = """
    00:00,40,2,0,0,8
    00:10,40,2,0,0,8
    00:20,40,10,0,0,0
    00:30,40,10,0,0,0
    00:40,20,10,0,0,0
    00:50,20,10,0,0,0
    01:00,20,13,0,0,0
    01:10,20,13,0,0,0
    01:20,40,13,0,0,0
    01:30,40,13,0,0,0
    01:40,40,2,0,0,8
    01:50,40,2,0,0,8
    02:00,20,2,0,0,8
    02:10,20,2,0,0,8
    02:20,20,12,0,0,8
    02:30,20,12,0,0,8
    02:40,40,12,0,0,8
    02:50,40,12,0,0,8
    """
  connections = """
    from,to,duration,activity,bit,in_hole,pipe
    2027-01-08 00:02:00,2027-01-08 00:02:40,40,adding pipe,8.00,2,P2

    """
  expect rigday(from_rows(rows), "--in-hole 1 --csv connections") == printed(connections)
}

test "drilling at less than the empty load is still drilling" with scenarios {
  rows = """
    00:00,40,12,100,2000,18
    00:10,25,11,100,2000,19
    00:20,25,10,100,2000,20
    00:30,25,9,100,2000,21
    00:40,25,8,100,2000,22
    00:50,25,7,100,2000,23
    01:00,25,6,100,2000,24
    01:10,25,5,100,2000,25
    01:20,25,4,100,2000,26
    01:30,25,3,100,2000,27
    01:40,40,2,100,2000,28
    """
  log = """
    from,to,duration,activity,bit_from,bit_to,hole
    2027-01-08 00:00:00,2027-01-08 00:01:40,100,drilling,18.00,28.00,28.00
    2027-01-08 00:01:40,2027-01-09 00:00:00,86300,unknown,28.00,,

    """
  expect rigday(from_rows(rows), "--in-hole 3 --csv activities") == printed(log)
}

test "a minute between readings, which can hide a connection, is unknown" with scenarios {
  rows = """
    00:00,40,1,0,0,29
    00:30,40,1,0,0,29
    01:30,40,11,0,0,29
    02:00,40,11,0,0,29
    """
  log = """
    from,to,duration,activity,bit_from,bit_to,hole
    2027-01-08 00:00:00,2027-01-08 00:00:30,30,idle,29.00,29.00,29.00
    2027-01-08 00:00:30,2027-01-08 00:01:30,60,unknown,29.00,29.00,29.00
    2027-01-08 00:01:30,2027-01-08 00:02:00,30,idle,29.00,29.00,29.00
    2027-01-08 00:02:00,2027-01-09 00:00:00,86280,unknown,29.00,,

    """
  expect rigday(from_rows(rows), "--in-hole 3 --csv activities") == printed(log)
}

test "records that are mostly gaps get a warning, and a report" (is_gap: List<Bool>)
    with scenarios {
  intervals = is_gap.first_items(100)
  var rows = "00:00,40,1,0,0,29\n", seconds = 0
  for is_long in intervals {
    seconds += if is_long { 31 } else { 30 }
    rows.add("{(seconds / 60).zero_pad(2)}:{(seconds % 60).zero_pad(2)},40,1,0,0,29\n")
  }

  gaps = intervals.count(is_long => is_long)
  warning = "rigday: {gaps} of {intervals.size} intervals between readings are longer than "
    + "--max-gap (30s), and are logged as unknown\n"
  options = each("", "--csv totals")
  result = rigday(from_rows(rows), options)
  expect result.exit_code == 0 and result.stdout.contains("unknown")
  expect result.stderr == if gaps > intervals.size - gaps { warning } else { "" }
  expect rigday(from_rows(rows), "--max-gap 31s").stderr == ""
}

test "a listed sub that's shorter than the tolerance is counted" with scenarios {
  rows = """
    00:00,40,2,0,0,28
    00:10,40,2,0,0,28
    00:20,20,2,0,0,28
    00:30,20,2,0,0,28
    00:40,20,2.8,0,0,28
    00:50,20,2.8,0,0,28
    01:00,40,2.8,0,0,28
    01:10,40,2.8,0,0,28
    """
  connections = """
    from,to,duration,activity,bit,in_hole,pipe
    2027-01-08 00:00:20,2027-01-08 00:01:00,40,adding pipe,28.00,4,SUB

    """
  pipes = ListFile { rows: "P1,10\nP2,10\nP3,10\nSUB,0.8\nP4,10\n" }
  expect rigday(from_rows(rows, [pipes]), "--in-hole 3 --csv connections") == printed(connections)
}

test "heights of -9999 don't deepen the hole" with scenarios {
  rows = """
    00:00,40,100.01,100,2000,18
    00:10,40,11,100,2000,19
    00:20,40,10,100,2000,20
    00:30,40,9,100,2000,21
    00:40,40,-9999,100,2000,22
    00:50,40,-9999,100,2000,23
    01:00,40,6,100,2000,24
    01:10,40,5,100,2000,25
    01:20,40,4,100,2000,26
    """
  output = """
    Day            2027-01-08 00:00:00 to 2027-01-09 00:00:00
    Readings       6 used, 3 skipped
    Depth checked  at 6 of 6 readings
    Hole depth     19.00 m to 26.00 m
    Bit depth      19.00 m to 26.00 m
    Pipes in hole  3 to 3

    Activity log
    from      to        duration  activity  bit from  bit to   hole
    00:00:00  00:00:10   0:00:10  unknown              19.00  19.00
    00:00:10  00:01:20   0:01:10  drilling     19.00   26.00  26.00
    00:01:20  00:00:00  23:58:40  unknown      26.00

    Time by activity
    activity  duration
    drilling   0:01:10
    unknown   23:58:50

    Bit runs
    from      to        duration  hole from  hole to  deepest  drilled  slid  drilling    rate  list
    00:00:10  00:01:20   0:01:10      19.00    26.00    26.00     7.00  0.00   0:01:10  360.00  pipes.csv

    Connections
    none

    Recorded depth and pipe count disagree
    none

    Pipe changes to check
    none

    """
  expect rigday(from_rows(rows), "--in-hole 3") == printed(output)
}

table Reach   | metres: Metres | is_believed: Bool {
  near        | 2              | true
  at_limit    | 100            | true
  just_beyond | 100.01         | false
  far         | 9999           | false
  absurd      | 1_000_000_000  | false
}

test "a height more than 100 m from the floor is the same as a blank, in any row" (
  floor_cm: i16,
  heights: List<(Reach, Bool)>,
) with scenarios {
  floor = Metres.units(floor_cm)
  var rows = "", with_blanks = "", skipped = 0
  for second, (reach, is_above) in heights.first_items(60) {
    height = if is_above { floor + reach.metres } else { floor - reach.metres }
    cell = if reach.is_believed { "{height}" } else { "" }
    rows.add("00:{second.zero_pad(2)},40,{height},100,2000,20\n")
    with_blanks.add("00:{second.zero_pad(2)},40,{cell},100,2000,20\n")
    if not reach.is_believed { skipped += 1 }
  }

  options = "--in-hole 3 --floor-height {floor}"
  is_none_left = 0 < skipped == rows.lines().size
  expect rigday(from_rows(rows), options)
    == if is_none_left {
      refusal(1, all_out_of_reach)
    } else {
      rigday(from_rows(with_blanks), options)
    }

  // These heights leap about, which would have more rows skipped.
  result = rigday(from_rows(rows), "{options} --max-spike 0s")
  if skipped < rows.lines().size { expect result.stdout.contains(" used, {skipped} skipped") }
}

test "an earlier gap doesn't make a recorder's restart believable" with scenarios {
  rows = """
    00:00,40,10,0,0,50
    00:10,40,10,0,0,50
    10:10,40,10,0,0,50
    10:20,40,10,0,0,50
    11:30,40,10,0,0,0
    11:40,40,10,0,0,0
    """
  expect rigday(from_rows(rows), "--in-hole 6 --csv pipes") == printed("time,pipe,listed,move\n")
}

test "two stands that are added around a short gap are both counted" with scenarios {
  rows = """
    00:00,40,1,0,0,29
    00:10,40,1,0,0,29
    00:20,20,1,0,0,29
    00:30,20,16,0,0,29
    00:40,20,31,0,0,29
    01:20,20,1,0,0,59
    01:30,20,16,0,0,59
    01:40,20,31,0,0,59
    01:50,40,31,0,0,59
    02:00,40,31,0,0,59
    """
  doubts = """
    time,measured,listed,reason,pipe
    2027-01-08 00:01:50,,60.00,"counted from the recorded depth, across a gap","P4, P5, P6, P7, P8, P9"

    """
  expect rigday(from_rows(rows), "--in-hole 3 --max-gap 30s --csv doubts") == printed(doubts)
}

test "drilling at a negative rotation isn't slide drilling" with scenarios {
  rows = """
    00:00,40,12,-100,2000,18
    00:10,40,11,-100,2000,19
    00:20,40,10,-100,2000,20
    00:30,40,9,-100,2000,21
    00:40,40,8,-100,2000,22
    00:50,40,7,-100,2000,23
    01:00,40,6,-100,2000,24
    """
  expect rigday(from_rows(rows), "--in-hole 3 --csv totals")
    == printed("activity,duration\ndrilling,60\nunknown,86340\n")
}

const list_a = ListFile { name: "a.csv", rows: "A1,10\nP1,10\nP2,10\nP3,10\n" }
const list_b = ListFile { name: "b.csv", rows: "B1,14\nP2,10\nP1,10\nP3,10\n" }
const list_c = ListFile { name: "c.csv", rows: "C1,12\nP1,10\n" }

const two_strings = """
  00:00,40,4,100,2000,16
  00:10,40,3,100,2000,17
  00:20,40,2,100,2000,18
  00:30,40,2,0,0,18
  00:40,40,2,0,0,18
  00:50,40,11,0,0,9
  01:00,40,11,0,0,9
  01:10,20,11,0,0,9
  01:20,20,11,0,0,9
  01:30,20,1,0,0,9
  01:40,20,1,0,0,9
  01:50,40,1,0,0,9
  02:00,40,1,0,0,9
  02:10,40,10,0,0,0
  02:20,40,10,0,0,0
  02:30,20,10,0,0,0
  02:40,20,10,0,0,0
  02:50,20,14,0,0,0
  03:00,20,14,0,0,0
  03:10,40,14,0,0,0
  03:20,40,14,0,0,0
  03:30,40,1,0,0,13
  03:40,40,1,0,0,13
  03:50,20,1,0,0,13
  04:00,20,1,0,0,13
  04:10,20,11,0,0,13
  04:20,20,11,0,0,13
  04:30,40,11,0,0,13
  04:40,40,11,0,0,13
  04:50,40,6,0,0,18
  05:00,40,6,0,0,18
  05:10,40,6,100,2000,18
  05:20,40,5,100,2000,19
  05:30,40,4,100,2000,20
  05:40,40,3,100,2000,21
  """

test "the next list takes over after a bit trip" with scenarios {
  moves = """
    time,pipe,listed,move
    2027-01-08 00:01:50,P1,10.00,left
    2027-01-08 00:02:30,A1,10.00,left
    2027-01-08 00:03:10,B1,14.00,entered
    2027-01-08 00:04:30,P2,10.00,entered

    """
  expect rigday(from_rows(two_strings, [list_a, list_b]), "--csv pipes") == printed(moves)
}

const standing_still = "00:00,40,2,0,0,18\n00:10,40,2,0,0,18"

test "every list is read and checked, even if it's never reached" with scenarios {
  repeating = ListFile { ..list_b, rows: "B1,14\nP1,10\nP1,10\n" }
  expect rigday(from_rows(standing_still, [list_a, repeating]))
    == refusal(1, "b.csv: line 4: P1 is listed twice")
  with_files(from_rows(standing_still, [list_a, list_b]), () => {
    expect run_command("day a.csv b.csv x --empty-load 27")
      == refusal(2, "\"x\": no such file or folder")
  })

  expect rigday(from_rows(standing_still, [])).exit_code == 2
}

test "the report has a row for each bit run" with scenarios {
  output = """
    Day            2027-01-08 00:00:00 to 2027-01-09 00:00:00
    Readings       35 used, 0 skipped
    Depth checked  at 35 of 35 readings
    Hole depth     16.00 m to 21.00 m
    Bit depth      16.00 m to 21.00 m
    Pipes in hole  2 to 2

    Activity log
    from      to        duration  activity     bit from  bit to   hole
    00:00:00  00:00:40   0:00:40  drilling        16.00   18.00  18.00
    00:00:40  00:02:30   0:01:50  pulling out     18.00    0.00  18.00
    00:02:30  00:03:10   0:00:40  out of hole      0.00    0.00  18.00
    00:03:10  00:05:10   0:02:00  running in       0.00   18.00  18.00
    00:05:10  00:05:40   0:00:30  drilling        18.00   21.00  21.00
    00:05:40  00:00:00  23:54:20  unknown         21.00

    Time by activity
    activity     duration
    drilling      0:01:10
    pulling out   0:01:50
    running in    0:02:00
    out of hole   0:00:40
    unknown      23:54:20

    Bit runs
    from      to        duration  hole from  hole to  deepest  drilled  slid  drilling    rate  list
    00:00:00  00:02:30   0:02:30      16.00    18.00    18.00     2.00  0.00   0:00:40  180.00  a.csv
    00:03:10  00:05:40   0:02:30      18.00    21.00    21.00     3.00  0.00   0:00:30  360.00  b.csv

    Connections
    from      to        duration  activity         bit  in hole  pipe
    00:01:10  00:01:50   0:00:40  removing pipe   9.00        1  P1
    00:03:50  00:04:30   0:00:40  adding pipe    13.00        2  P2

    Recorded depth and pipe count disagree
    none

    Pipe changes to check
    none

    """
  expect rigday(from_rows(two_strings, [list_a, list_b]), "--in-hole 2") == printed(output)
}

test "hole that's found while running in wasn't drilled, and half a rate rounds up" with scenarios {
  rows = """
    00:00,40,10,0,0,20
    00:10,40,7.5,0,0,22.5
    00:20,40,5,100,2000,25
    00:30,40,4.75,100,2000,25.25
    00:40,40,4.5,100,2000,25.5
    00:50,40,4.25,100,2000,25.75
    01:00,40,4,100,2000,26
    01:10,40,3.75,100,2000,26.25
    01:20,40,3.5,100,2000,26.5
    01:30,40,3.25,100,2000,26.75
    01:40,40,3,100,2000,27
    01:50,40,2.75,100,2000,27.25
    02:00,40,2.5,0,2000,27.5
    02:10,40,2.25,0,2000,27.75
    02:20,40,2,0,2000,28
    02:30,40,1.75,0,2000,28.25
    02:40,40,1.5,0,2000,28.5
    02:50,40,1.25,0,2000,28.75
    03:00,40,0.99,0,2000,29.01
    """
  runs = """
    from,to,duration,hole_from,hole_to,deepest,drilled,slid,drilling,rate,list
    2027-01-08 00:00:00,2027-01-08 00:03:00,180,20.00,29.01,29.01,4.01,1.51,160,90.23,a.csv

    """
  expect rigday(from_rows(rows, [list_a]), "--csv runs") == printed(runs)
}

test "a dip within the tolerance uses up no list, and the last list goes on" with scenarios {
  rows = """
    00:00,40,2,0,0,8
    00:10,40,2,0,0,8
    00:20,40,10,0,0,0
    00:30,40,10,0,0,0
    00:40,20,10,0,0,0
    00:50,20,10,0,0,0
    01:00,20,14,0,0,0
    01:10,20,14,0,0,0
    01:20,40,14,0,0,0
    01:30,40,14,0,0,0
    01:40,40,13,0,0,1
    01:50,40,13,0,0,1
    02:00,40,14,0,0,0
    02:10,40,14,0,0,0
    02:20,20,14,0,0,0
    02:30,20,14,0,0,0
    02:40,20,14,0,0,0
    02:50,20,14,0,0,0
    03:00,40,14,0,0,0
    03:10,40,14,0,0,0
    03:20,40,3,0,0,11
    03:30,40,3,0,0,11
    03:40,40,14,0,0,0
    03:50,40,14,0,0,0
    04:00,20,14,0,0,0
    04:10,20,14,0,0,0
    04:20,20,12,0,0,0
    04:30,20,12,0,0,0
    04:40,40,12,0,0,0
    04:50,40,12,0,0,0
    05:00,40,5,0,0,7
    05:10,40,5,0,0,7
    05:20,40,12,0,0,0
    05:30,40,12,0,0,0
    05:40,20,12,0,0,0
    05:50,20,12,0,0,0
    06:00,20,12,0,0,0
    06:10,20,12,0,0,0
    06:20,40,12,0,0,0
    06:30,40,12,0,0,0
    06:40,40,2,0,0,10
    06:50,40,2,0,0,10
    """
  runs = """
    from,to,duration,hole_from,hole_to,deepest,drilled,slid,drilling,rate,list
    2027-01-08 00:00:00,2027-01-08 00:00:40,40,50.00,50.00,8.00,0.00,0.00,0,,a.csv
    2027-01-08 00:03:00,2027-01-08 00:04:00,60,50.00,50.00,11.00,0.00,0.00,0,,b.csv
    2027-01-08 00:04:40,2027-01-08 00:05:40,60,50.00,50.00,7.00,0.00,0.00,0,,c.csv
    2027-01-08 00:06:20,2027-01-08 00:06:50,30,50.00,50.00,10.00,0.00,0.00,0,,c.csv

    """
  expect rigday(from_rows(rows, [list_a, list_b, list_c]), "--hole-depth 50 --csv runs")
    == printed(runs)
}

test "hole that's found after a gap wasn't drilled, and an unknown depth is blank" with scenarios {
  rows = """
    00:00,20,8,0,0,2
    01:00,40,8,100,2000,2
    01:10,40,7,100,2000,3
    05:00,40,3,100,2000,7
    05:10,40,2,0,0,8
    05:20,40,10,0,0,0
    09:00,20,10,0,0,0
    """
  expect rigday(from_rows(rows, [list_a]), "--csv runs").stdout.lines()[1..]
    == ["2027-01-08 00:00:00,2027-01-08 00:09:00,540,,,8.00,2.00,0.00,20,360.00,a.csv"]
}

test "a short trip keeps its list, and the one that's left over gets a warning" with scenarios {
  rows = """
    00:00,40,2,0,0,18
    00:10,40,2,0,0,18
    00:20,40,11,0,0,9
    00:30,40,11,0,0,9
    00:40,20,11,0,0,9
    00:50,20,11,0,0,9
    01:00,20,1,0,0,9
    01:10,20,1,0,0,9
    01:20,40,1,0,0,9
    01:30,40,1,0,0,9
    01:40,40,5,0,0,5
    01:50,40,5,0,0,5
    02:00,40,1,0,0,9
    02:10,40,1,0,0,9
    02:20,20,1,0,0,9
    02:30,20,1,0,0,9
    02:40,20,11,0,0,9
    02:50,20,11,0,0,9
    03:00,40,11,0,0,9
    03:10,40,11,0,0,9
    03:20,40,2,0,0,18
    03:30,40,2,0,0,18
    """
  stdout = """
    from,to,duration,activity,bit,in_hole,pipe
    2027-01-08 00:00:40,2027-01-08 00:01:20,40,removing pipe,9.00,1,P1
    2027-01-08 00:02:20,2027-01-08 00:03:00,40,adding pipe,9.00,2,P1

    """
  expect rigday(from_rows(rows, [list_a, list_b]), "--csv connections")
    == printed(stdout, "rigday: b.csv: no bit run used list 2\n")
}

test "a list that has taken over is unused until the bit goes in" with scenarios {
  // The day ends with the second string at the floor. From 02:10 on, it has no bit run at all.
  rows = two_strings.lines()[each(0, 13)..21].join("\n")
  result = rigday(from_rows(rows, [list_a, list_b, list_a]))
  expect result.exit_code == 0 and result.stdout.contains("Bit runs")
  expect result.stderr.lines()
    == ["rigday: b.csv: no bit run used list 2", "rigday: a.csv: no bit run used list 3"]
}

test "a new length that enters in a gap is listed after the gap" with scenarios {
  rows = """
    00:00,40,2,0,0,8
    00:10,40,2,0,0,8
    00:20,40,10,0,0,0
    00:30,40,10,0,0,0
    00:40,20,10,0,0,0
    00:50,20,10,0,0,0
    01:00,20,10,0,0,0
    01:10,20,10,0,0,0
    11:20,40,4,0,0,30.09
    11:30,40,4,0,0,30.09
    11:40,40,2,0,0,32.09
    11:50,40,2,0,0,32.09
    """
  doubts = """
    time,measured,listed,reason,pipe
    2027-01-08 00:11:20,,34.09,"counted from the recorded depth, across a gap","B1, P2, P1"
    2027-01-08 00:11:20,,10.09,listed before as 10.00,P1

    """
  second = ListFile { ..list_b, rows: "B1,14\nP2,10\nP1,10.09\nP3,10\n" }
  expect rigday(from_rows(rows, [list_a, second]), "--csv doubts") == printed(doubts)
}

test "a new length is listed once, and only if the pipe enters" with scenarios {
  rows = """
    00:00,40,2,0,0,8
    00:10,40,2,0,0,8
    00:20,40,10,0,0,0
    00:30,40,10,0,0,0
    00:40,20,10,0,0,0
    00:50,20,10,0,0,0
    01:00,20,14,0,0,0
    01:10,20,14,0,0,0
    01:20,40,14,0,0,0
    01:30,40,14,0,0,0
    01:40,40,1,0,0,13
    01:50,40,1,0,0,13
    02:00,20,1,0,0,13
    02:10,20,1,0,0,13
    02:20,20,10.91,0,0,13
    02:30,20,10.91,0,0,13
    02:40,40,10.91,0,0,13
    02:50,40,10.91,0,0,13
    03:00,20,10.91,0,0,13
    03:10,20,10.91,0,0,13
    03:20,20,1,0,0,13
    03:30,20,1,0,0,13
    03:40,40,1,0,0,13
    03:50,40,1,0,0,13
    04:00,20,1,0,0,13
    04:10,20,1,0,0,13
    04:20,20,20.91,0,0,13
    04:30,20,20.91,0,0,13
    04:40,40,20.91,0,0,13
    04:50,40,20.91,0,0,13
    """
  doubts = """
    time,measured,listed,reason,pipe
    2027-01-08 00:02:40,,9.91,listed before as 10.00,P2

    """
  second = ListFile { ..list_b, rows: "B1,14\nP2,9.91\nP1,10\nP3,9.5\n" }
  expect rigday(from_rows(rows, [list_a, second]), "--csv doubts") == printed(doubts)
}

const four_pipes = ListFile { rows: "BHA,10\nDP1,10\nDP2,10\nDP3,10\n" }

// A day that starts with three pipes in the hole, and has these entries from the driller's book.
fn with_entries(rows: Str, entries: [Str]) -> Input {
  var input = from_rows(rows, [four_pipes])
  input.options.add(" --in-hole 3")
  for entry in entries { input.options.add(" --hole-at '{entry}'") }
  input
}

const drilled_in_gap = """
  00:00,40,14,100,2000,16
  00:10,40,13,100,2000,17
  00:20,40,12,100,2000,18
  10:20,40,12,100,2000,18
  10:30,40,10,100,2000,20
  10:40,40,8,100,2000,22
  10:50,40,6,100,2000,24
  11:00,40,5,100,2000,25
  11:10,40,4,100,2000,26
  11:20,40,3,100,2000,27
  """

test "going down to an entry's depth is circulating" with scenarios {
  log = """
    from,to,duration,activity,bit_from,bit_to,hole
    2027-01-08 00:00:00,2027-01-08 00:00:20,20,drilling,16.00,18.00,18.00
    2027-01-08 00:00:20,2027-01-08 00:10:20,600,unknown,18.00,18.00,24.00
    2027-01-08 00:10:20,2027-01-08 00:10:50,30,circulating,18.00,24.00,24.00
    2027-01-08 00:10:50,2027-01-08 00:11:20,30,drilling,24.00,27.00,27.00
    2027-01-08 00:11:20,2027-01-09 00:00:00,85720,unknown,27.00,,

    """
  input = with_entries(drilled_in_gap, ["2027-01-08 00:08:00=24"])
  expect rigday(input, "--csv activities") == printed(log)
}

const off_bottom = """
  00:00,40,14,100,2000,16
  00:10,40,13,100,2000,17
  00:20,40,12,100,2000,18
  00:30,40,14,100,2000,16
  00:40,40,14,100,2000,16
  00:50,40,14,100,2000,16
  01:00,40,14,100,2000,16
  01:10,40,14,100,2000,16
  01:20,40,12,100,2000,18
  01:30,40,10,100,2000,20
  """

test "an entry gets no line in the log, and splits none" with scenarios {
  log = """
    from,to,duration,activity,bit_from,bit_to,hole
    2027-01-08 00:00:00,2027-01-08 00:00:20,20,drilling,16.00,18.00,18.00
    2027-01-08 00:00:20,2027-01-08 00:01:30,70,circulating,18.00,20.00,22.50
    2027-01-08 00:01:30,2027-01-09 00:00:00,86310,unknown,20.00,,

    """
  input = with_entries(off_bottom, ["2027-01-08 00:00:50=22.5"])
  expect rigday(input, "--csv activities") == printed(log)
}

test "an entry at the last reading sets hole_to, but not deepest" with scenarios {
  runs = """
    from,to,duration,hole_from,hole_to,deepest,drilled,slid,drilling,rate,list
    2027-01-08 00:00:00,2027-01-08 00:01:30,90,20.00,22.50,20.00,0.00,0.00,0,,pipes.csv

    """
  input = with_entries(off_bottom, ["2027-01-08 00:01:30=22.5"])
  expect rigday(input, "--hole-depth 20 --csv runs") == printed(runs)
}

test "entries come in any order, and their hole isn't in the rate" with scenarios {
  rows = """
    00:00,40,18,100,2000,12
    00:10,40,17,100,2000,13
    00:20,40,16,100,2000,14
    10:20,40,16,100,2000,14
    10:30,40,14,100,2000,16
    10:40,40,12,100,2000,18
    10:50,40,11,100,2000,19
    11:00,40,10,100,2000,20
    21:00,40,10,100,2000,20
    21:10,40,7,100,2000,23
    21:20,40,4.5,100,2000,25.5
    21:30,40,4,100,2000,26
    21:40,40,3,100,2000,27
    """
  runs = """
    from,to,duration,hole_from,hole_to,deepest,drilled,slid,drilling,rate,list
    2027-01-08 00:00:00,2027-01-08 00:21:40,1300,12.00,27.00,27.00,5.50,0.00,60,330.00,pipes.csv

    """
  input = with_entries(rows, ["2027-01-08 00:15:00=25.50", "2027-01-08 00:05:00=18"])
  expect rigday(input, "--csv runs") == printed(runs)
}

test "an entry that matches a wrong recorded depth hides no disagreement" with scenarios {
  rows = """
    00:00,40,14,100,2000,16
    00:10,40,13,100,2000,17
    00:20,40,12,100,2000,18
    10:20,40,12,100,2000,18
    10:30,40,10,100,2000,26
    10:40,40,8,100,2000,28
    10:50,40,6,100,2000,30
    11:00,40,5,100,2000,25
    11:10,40,4,100,2000,26
    11:20,40,3,100,2000,27
    """
  found = """
    from,to,recorded,counted,in_hole,largest
    2027-01-08 00:10:30,2027-01-08 00:10:50,26.00,20.00,3,6.00

    """
  input = with_entries(rows, ["2027-01-08 00:10:30=26"])
  expect rigday(input, "--csv disagreements") == printed(found)
}

test "an entry before the records is used, and one after them gets a warning" with scenarios {
  rows = """
    00:00,40,14,0,2000,16
    00:10,40,12,0,2000,18
    00:20,40,10,0,2000,20
    00:30,40,9,0,2000,21
    00:40,40,8,0,2000,22
    00:50,40,7,0,2000,23
    """
  stdout = """
    from,to,duration,hole_from,hole_to,deepest,drilled,slid,drilling,rate,list
    2027-01-08 00:00:00,2027-01-08 00:00:50,50,20.00,23.00,23.00,3.00,3.00,30,360.00,pipes.csv

    """
  stderr = "rigday: --hole-at 2027-01-08 00:20:00=40.00 is left out: it's after the last reading\n"
  input = with_entries(rows, ["2027-01-07 23:30:00=20", "2027-01-08 00:20:00=40"])
  expect rigday(input, "--csv runs") == printed(stdout, stderr)
}

test "an entry that's shallower than the hole gets a warning, and changes nothing" with scenarios {
  (options, hole) = each(("", "18.00"), ("--hole-depth 20", "20.00"))
  stderr = "rigday: --hole-at 2027-01-08 00:08:00.250=17.50 is left out: "
    + "the hole is already {hole} m deep at its reading\n"
  expect rigday(with_entries(drilled_in_gap, ["2027-01-08 00:08:00.250=17.5"]), options)
    == CommandResult { ..rigday(with_entries(drilled_in_gap, []), options), stderr }
}

test "an entry goes by the report's clock if the records have an offset" with scenarios {
  with_offset = drilled_in_gap.replace(",40,", "+02:00,40,")
  expect rigday(with_entries(with_offset, ["2027-01-08 00:08:00=24"]))
    == rigday(with_entries(drilled_in_gap, ["2027-01-08 00:08:00=24"]))
}

test "an entry in the wrong form is a wrong option" with scenarios {
  wrong: List<Str> = [
    "00:08=24",
    "2027-01-08=24",
    "2027-01-08 00:08=24",
    "2027-01-08T00:08:00=24",
    "2027-01-08 00:08:00Z=24",
    "2027-01-08 00:08:00+02:00=24",
    "2027-1-8 00:08:00=24",
    "2027-02-30 00:08:00=24",
    "9999-12-31 23:59:60=24",
    "2027-01-08 00:08:00.0001=24",
    "2027-01-08 00:08:00",
    "2027-01-08 00:08:00=",
    "2027-01-08 00:08:00=-1",
    "2027-01-08 00:08:00=24.123",
    "2027-01-08 00:08:00=100000.01",
    "2027-01-08 00:08:00=24=25",
    "",
  ]
  for entry in wrong {
    result = rigday(with_entries(drilled_in_gap, [entry]))
    expect result.exit_code == 2 and result.stdout == "" and result.stderr.contains("--hole-at")
  }
}

test "and so are two for the same time" with scenarios {
  again = each("2027-01-08 00:08:00=24", "2027-01-08 00:08:00.000=25")
  expect rigday(with_entries(drilled_in_gap, ["2027-01-08 00:08:00=24", again]))
    == refusal(2, "--hole-at: was given twice for the same time (see --help)")
}

test "a leap in height just before the slips is skipped" with scenarios {
  rows = """
    00:00,40,13,0,0,17
    00:05,40,10,0,0,20
    00:10,40,7,0,0,23
    00:15,40,4,0,0,26
    00:20,40,80,0,0,29
    00:25,20,1,0,0,29
    00:30,20,1,0,0,29
    00:35,20,11,0,0,29
    00:40,20,11,0,0,29
    00:45,40,11,0,0,29
    00:50,40,11,100,2000,29
    01:00,40,10,100,2000,30
    01:10,40,9,100,2000,31
    """
  output = """
    Day            2027-01-08 00:00:00 to 2027-01-09 00:00:00
    Readings       12 used, 1 skipped
    Depth checked  at 12 of 12 readings
    Hole depth     29.00 m to 31.00 m
    Bit depth      17.00 m to 31.00 m
    Pipes in hole  3 to 4

    Activity log
    from      to        duration  activity     bit from  bit to   hole
    00:00:00  00:00:25   0:00:25  running in      17.00   29.00  29.00
    00:00:25  00:00:45   0:00:20  adding pipe     29.00   29.00  29.00
    00:00:45  00:01:10   0:00:25  drilling        29.00   31.00  31.00
    00:01:10  00:00:00  23:58:50  unknown         31.00

    Time by activity
    activity     duration
    drilling      0:00:25
    running in    0:00:25
    adding pipe   0:00:20
    unknown      23:58:50

    Bit runs
    from      to        duration  hole from  hole to  deepest  drilled  slid  drilling    rate  list
    00:00:00  00:01:10   0:01:10      29.00    31.00    31.00     2.00  0.00   0:00:25  288.00  pipes.csv

    Connections
    from      to        duration  activity       bit  in hole  pipe
    00:00:25  00:00:45   0:00:20  adding pipe  29.00        4  DP3

    Recorded depth and pipe count disagree
    none

    Pipe changes to check
    none

    """
  expect rigday(from_rows(rows, [six_pipes]), "--in-hole 3 --hole-depth 29") == printed(output)
}

// Puts these cells in place of the crew's own, by the reading's position.
fn with_cells(crew: Crew, column: Size, cells: Map<Int, Text>) -> Input {
  var text = ""
  for line, row in crew.records_file().lines() {
    var values = row.split(',').map(value => Text(value))
    if cells.get(line - 1) is some(cell) { values[column] = cell }
    text.add("{values.join(",")}\n")
  }

  Input { ..from_crew(crew), records: text.into_bytes() }
}

const load_column = 1
const height_column = 2

fn busy_crew(pace: Pace, seed: u8) -> Crew {
  var crew = Crew(pace, seed: seed)
  crew.drill_down(0.2)
  crew.hoist_to("pulling out", 29.75)
  crew.connect(-3)
  crew.connect(3)
  crew.hoist_to("running in", 1)
  crew.connect(1)
  crew.drill_down(0.2)
  crew
}

test "heights that leap away and back are the same as blanks, whatever the crew is doing" (
  pace: Pace,
  seed: u8,
) with scenarios {
  var crew = busy_crew(pace, seed)
  var leaps = Map<Int, Text>(), blanks = Map<Int, Text>(), first = crew.rng.between(1, 10)
  while first < crew.readings.size - 10 {
    end = first + crew.rng.between(1, 10 / pace)
    leap: Metres = if crew.rng.below(2) == 0 { 60 } else { -60 }
    for i in first..end {
      leaps[i] = "{crew.readings[i].hoist_height + leap}"
      blanks[i] = ""
    }

    first = end + crew.rng.between(1, 10)
  }

  result = rigday(with_cells(crew, height_column, leaps))
  expect result == rigday(with_cells(crew, height_column, blanks))
  expect result.stdout.contains(" used, {leaps.size} skipped")
}

test "a hook load of 0 while pulling out is skipped" with scenarios {
  rows = """
    00:00,40,1,0,0,29
    00:10,40,4,0,0,26
    00:20,0,8,0,0,22
    00:30,0,12,0,0,18
    00:40,40,16,0,0,14
    00:50,40,20,0,0,10
    01:00,40,21,0,0,9
    """
  output = """
    Day            2027-01-08 00:00:00 to 2027-01-09 00:00:00
    Readings       5 used, 2 skipped
    Depth checked  at 5 of 5 readings
    Hole depth     29.00 m to 29.00 m
    Bit depth      29.00 m to 9.00 m
    Pipes in hole  3 to 3

    Activity log
    from      to        duration  activity     bit from  bit to   hole
    00:00:00  00:01:00   0:01:00  pulling out     29.00    9.00  29.00
    00:01:00  00:00:00  23:59:00  unknown          9.00

    Time by activity
    activity     duration
    pulling out   0:01:00
    unknown      23:59:00

    Bit runs
    from      to        duration  hole from  hole to  deepest  drilled  slid  drilling  rate  list
    00:00:00  00:01:00   0:01:00      29.00    29.00    29.00     0.00  0.00   0:00:00        pipes.csv

    Connections
    none

    Recorded depth and pipe count disagree
    none

    Pipe changes to check
    none

    """
  expect rigday(from_rows(rows, [six_pipes]), "--in-hole 3") == printed(output)
}

test "a hook load that drops out is the same as a blank, whatever the crew is doing" (
  pace: Pace,
  seed: u8,
) with scenarios {
  var crew = busy_crew(pace, seed)
  var dropouts = Map<Int, Text>(), blanks = Map<Int, Text>()
  for _ in 0..3 {
    first = crew.rng.below(crew.readings.size)
    for i in first..min(first + crew.rng.between(1, 60 / pace), crew.readings.size) {
      dropouts[i] = "{[0.0, -0.01, -9999.0][crew.rng.below(3)]}"
      blanks[i] = ""
    }
  }

  result = rigday(with_cells(crew, load_column, dropouts))
  expect result == rigday(with_cells(crew, load_column, blanks))
  expect result.stdout.contains(" used, {dropouts.size} skipped")
}

test "a hook load is missing at or below --min-load, which may be negative" with scenarios {
  (option, lowest_kept, highest_missing) =
    each(("", "0.01", "0"), ("--min-load -5", "-4.99", "-5"), ("--min-load 26.5", "26.51", "26.5"))
  rows = "00:00,40,2,0,0,28\n00:10,{lowest_kept},2,0,0,28\n00:20,{highest_missing},2,0,0,28"
  expect rigday(from_rows(rows), option).stdout.contains(" 2 used, 1 skipped\n")
}

test "--min-load has to be below --empty-load, even by default" with scenarios {
  loads = each("--empty-load 30 --min-load 30", "--empty-load 30 --min-load 31", "--empty-load 0")
  expect rigday(Input { ..short_day(), options: loads })
    == refusal(2, "--min-load must be below --empty-load (see --help)")
  expect rigday(Input { ..short_day(), options: "--empty-load -1 --min-load -2" }).exit_code == 0
}

test "a depth of 0 for a bit above the floor doesn't spoil the count across a gap" with scenarios {
  rows = """
    00:00,40,5,0,0,5
    00:10,40,16,0,0,0
    00:20,40,16,0,0,0
    10:20,40,8,100,2000,42
    10:30,40,6,100,2000,44
    10:40,40,5,100,2000,45
    10:50,40,4,100,2000,46
    11:00,40,3,100,2000,47
    21:00,40,16,0,0,0
    21:10,40,16,0,0,0
    """
  output = """
    Day            2027-01-08 00:00:00 to 2027-01-09 00:00:00
    Readings       10 used, 0 skipped
    Depth checked  at 10 of 10 readings
    Hole depth     44.00 m to 47.00 m
    Bit depth      5.00 m to -6.00 m
    Pipes in hole  1 to 1

    Activity log
    from      to        duration  activity     bit from  bit to   hole
    00:00:00  00:00:20   0:00:20  pulling out      5.00   -6.00  44.00
    00:00:20  00:10:20   0:10:00  unknown         -6.00   42.00  44.00
    00:10:20  00:11:00   0:00:40  drilling        42.00   47.00  47.00
    00:11:00  00:21:00   0:10:00  unknown         47.00   -6.00  47.00
    00:21:00  00:21:10   0:00:10  idle            -6.00   -6.00  47.00
    00:21:10  00:00:00  23:38:50  unknown         -6.00

    Time by activity
    activity     duration
    drilling      0:00:40
    pulling out   0:00:20
    idle          0:00:10
    unknown      23:58:50

    Bit runs
    from      to        duration  hole from  hole to  deepest  drilled  slid  drilling    rate  list
    00:00:00  00:21:10   0:21:10      44.00    47.00    47.00     3.00  0.00   0:00:40  270.00  pipes.csv

    Connections
    none

    Recorded depth and pipe count disagree
    none

    Pipe changes to check
    time      measured  listed  reason                                         pipe
    00:10:20             40.00  counted from the recorded depth, across a gap  DP1, DP2, DP3, DP4
    00:21:00            -40.00  counted from the recorded depth, across a gap  DP4, DP3, DP2, DP1

    """
  expect rigday(from_rows(rows, [six_pipes]), "--in-hole 1 --hole-depth 44") == printed(output)
}

test "a string that bobs is circulating until the real lift begins" with scenarios {
  bobbing = List.filled_by(61, i => {
    (height, depth) = if i % 2 == 0 { ("3", "27") } else { ("3.2", "26.8") }
    "{(i / 6).zero_pad(2)}:{i % 6}0,40,{height},60,2000,{depth}\n"
  })

  lift = """
    10:20,40,11,60,2000,19
    10:30,20,11,0,0,19
    10:40,20,11,0,0,19
    10:50,20,1,0,0,19
    11:00,20,1,0,0,19
    11:10,40,1,0,0,19
    11:20,40,1,0,0,19
    """
  log = """
    from,to,duration,activity,bit_from,bit_to,hole
    2027-01-08 00:00:00,2027-01-08 00:10:00,600,circulating,27.00,27.00,29.00
    2027-01-08 00:10:00,2027-01-08 00:10:30,30,pulling out,27.00,19.00,29.00
    2027-01-08 00:10:30,2027-01-08 00:11:10,40,removing pipe,19.00,19.00,29.00
    2027-01-08 00:11:10,2027-01-08 00:11:20,10,idle,19.00,19.00,29.00
    2027-01-08 00:11:20,2027-01-09 00:00:00,85720,unknown,19.00,,

    """
  options = "--in-hole 3 --hole-depth 29 --csv activities"
  rows = bobbing.join("") + lift
  expect rigday(from_rows(rows, [six_pipes]), options) == printed(log)
}

test "a connection between two spells of drilling is adding pipe" with scenarios {
  rows = """
    00:00,40,2,100,2000,28
    00:30,40,1,100,2000,29
    01:00,40,3,0,0,27
    01:30,40,2,0,0,28
    01:40,20,2,0,0,28
    02:10,20,2,0,0,28
    02:40,20,12,0,0,28
    03:10,20,12,0,0,28
    03:40,40,12,0,0,28
    03:50,40,11.4,100,2000,28.6
    04:20,40,10,100,2000,30
    """
  log = """
    from,to,duration,activity,bit_from,bit_to,hole
    2027-01-08 00:00:00,2027-01-08 00:00:30,30,drilling,28.00,29.00,29.00
    2027-01-08 00:00:30,2027-01-08 00:01:00,30,circulating,29.00,27.00,29.00
    2027-01-08 00:01:00,2027-01-08 00:01:40,40,running in,27.00,28.00,29.00
    2027-01-08 00:01:40,2027-01-08 00:03:40,120,adding pipe,28.00,28.00,29.00
    2027-01-08 00:03:40,2027-01-08 00:03:50,10,running in,28.00,28.60,29.00
    2027-01-08 00:03:50,2027-01-08 00:04:20,30,drilling,28.60,30.00,30.00
    2027-01-08 00:04:20,2027-01-09 00:00:00,86140,unknown,30.00,,

    """
  expect rigday(from_rows(rows, [six_pipes]), "--in-hole 3 --csv activities") == printed(log)
}

test "a lift that frees the slips is part of the trip" with scenarios {
  rows = """
    00:00,40,11,0,0,9
    00:30,40,1,0,0,19
    00:40,20,1,0,0,19
    01:10,20,1,0,0,19
    01:40,20,11,0,0,19
    02:10,20,11,0,0,19
    02:20,40,11,0,0,19
    02:30,40,11.5,0,0,18.5
    03:00,40,1,0,0,29
    """
  log = """
    from,to,duration,activity,bit_from,bit_to,hole
    2027-01-08 00:00:00,2027-01-08 00:03:00,180,running in,9.00,29.00,80.00
    2027-01-08 00:03:00,2027-01-09 00:00:00,86220,unknown,29.00,,

    """
  expect rigday(from_rows(rows, [six_pipes]), "--in-hole 2 --hole-depth 80 --csv activities")
    == printed(log)
}

const no_depth_checked =
  "rigday: no depth was checked, since no reading has both a recorded and a " + "counted one\n"

test "an empty table of disagreements doesn't pass for a clean check" with scenarios {
  stdout = "from,to,recorded,counted,in_hole,largest\n"
  expect rigday(from_rows("00:00,40,2,0,0,\n00:10,40,2,0,0,"), "--in-hole 3 --csv disagreements")
    == printed(stdout, no_depth_checked)
}

test "--csv disagreements warns just when the summary says that no depth was checked" (
  readings: List<(Bool, Bool)>,
) with scenarios {
  var rows = "00:00,20,2,0,0,\n"
  for i, (is_loaded, has_depth) in readings.first_items(5) {
    rows.add(
      "00:{i + 1}0,{if is_loaded { 40 } else { 20 }},2,0,0,{if has_depth { "28" } else { "" }}\n"
    )
  }

  whole = rigday(from_rows(rows), "--in-hole 3")
  is_unchecked = whole.stdout.contains("Depth checked  at 0 of")
  result = rigday(from_rows(rows), "--in-hole 3 --csv disagreements")
  expect result.exit_code == 0 and result.stderr == if is_unchecked { no_depth_checked } else { "" }
  expect whole.stderr == "" and rigday(from_rows(rows), "--in-hole 3 --csv totals").stderr == ""
}

const all_out_of_reach = "day: line 1: no row is left, and --floor-height ruled out a hoist_height "
  + "that's more than 100 m from it"

test "a refusal names --floor-height if that left no row" with scenarios {
  expect rigday(from_rows("00:00,40,2,0,0,28\n00:10,40,2,0,0,28"), "--floor-height 500")
    == refusal(1, all_out_of_reach)
}

table Cell  | load: Str | height: Str {
  good      | "40"      | "2"
  blank     | ""        | ""
  null      | "-999.25" | "-999.25"
  ruled_out | "0"       | "100.01"
  absurd    | "-1e12"   | "1e12"
}

test "if no row is left, the refusal names just the options that ruled out a value" (
  cells: List<(Cell, Cell)>,
) with scenarios {
  spoiled = cells.filter(row => row != (:good, :good))
  rows = spoiled.map(row => "00:00,{row.0.load},{row.1.height},0,0,28\n").join("")
  result = rigday(from_rows(rows))
  expect result.exit_code == 1 and result.stdout == ""
  by_load = spoiled.any(row => row.0 is :ruled_out | :absurd)
  by_height = spoiled.any(row => row.1 is :ruled_out | :absurd)
  expect result.stderr.contains("--min-load") == by_load
  expect result.stderr.contains("--floor-height") == by_height
  expect result.stderr.contains("no row has both") == not (by_load or by_height)
}
