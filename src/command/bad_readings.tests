// Heights and hook loads that are ruled out, and the refusal when that leaves no row.
import server/scenarios
import ../crew { Crew, Pace }
import ../units { Metres }
import ./runner { Input, from_crew, from_rows, printed, refusal, rigday, six_pipes }

// Puts these cells in place of the crew's own, by the reading's position.
fn with_cells(crew: Crew, column: Size, cells: Map<Int, Text>) -> Input {
  var text = ""
  for line, row in crew.records_file().lines() {
    var values = row.split(',').map(value => Text(value))
    if cells.get(line - 1) is some(cell) { values[column] = cell }
    text.add("{values.join(",")}\n")
  }

  Input { ..from_crew(crew), records: text.into_bytes() }
}

const load_column = 1
const height_column = 2

fn busy_crew(pace: Pace, seed: u8) -> Crew {
  var crew = Crew(pace, seed: seed)
  crew.drill_down(0.2)
  crew.hoist_to("pulling out", 29.75)
  crew.connect(-3)
  crew.connect(3)
  crew.hoist_to("running in", 1)
  crew.connect(1)
  crew.drill_down(0.2)
  crew
}

test "a hook load of 0 while pulling out is skipped" with scenarios {
  rows = """
    00:00,40,1,0,0,29
    00:10,40,4,0,0,26
    00:20,0,8,0,0,22
    00:30,0,12,0,0,18
    00:40,40,16,0,0,14
    00:50,40,20,0,0,10
    01:00,40,21,0,0,9
    """
  output = """
    Day            2027-01-08 00:00:00 to 2027-01-09 00:00:00
    Readings       5 used, 2 skipped
    Depth checked  at 5 of 5 readings
    Hole depth     29.00 m to 29.00 m
    Bit depth      29.00 m to 9.00 m
    Pipes in hole  3 to 3

    Activity log
    from      to        duration  activity     bit from  bit to   hole
    00:00:00  00:01:00   0:01:00  pulling out     29.00    9.00  29.00
    00:01:00  00:00:00  23:59:00  unknown          9.00

    Time by activity
    activity     duration
    pulling out   0:01:00
    unknown      23:59:00

    Bit runs
    from      to        duration  hole from  hole to  deepest  drilled  slid  drilling  rate  list
    00:00:00  00:01:00   0:01:00      29.00    29.00    29.00     0.00  0.00   0:00:00        pipes.csv

    Connections
    none

    Recorded depth and pipe count disagree
    none

    Pipe changes to check
    none

    """
  expect rigday(from_rows(rows, [six_pipes]), "--in-hole 3") == printed(output)
}

test "a hook load that drops out is the same as a blank, whatever the crew is doing" (
  pace: Pace,
  seed: u8,
) with scenarios {
  var crew = busy_crew(pace, seed)
  var dropouts = Map<Int, Text>(), blanks = Map<Int, Text>()
  for _ in 0..3 {
    first = crew.rng.below(crew.readings.size)
    for i in first..min(first + crew.rng.between(1, 60 / pace), crew.readings.size) {
      dropouts[i] = "{[0.0, -0.01, -9999.0][crew.rng.below(3)]}"
      blanks[i] = ""
    }
  }

  result = rigday(with_cells(crew, load_column, dropouts))
  expect result == rigday(with_cells(crew, load_column, blanks))
  expect result.stdout.contains(" used, {dropouts.size} skipped")
}

test "a hook load is missing at or below --min-load, which may be negative" with scenarios {
  (option, lowest_kept, highest_missing) =
    each(("", "0.01", "0"), ("--min-load -5", "-4.99", "-5"), ("--min-load 26.5", "26.51", "26.5"))
  rows = "00:00,40,2,0,0,28\n00:10,{lowest_kept},2,0,0,28\n00:20,{highest_missing},2,0,0,28"
  expect rigday(from_rows(rows), option).stdout.contains(" 2 used, 1 skipped\n")
}

test "a sensor that's zeroed on the empty hoist still shows a connection" with scenarios {
  rows = """
    00:00,20,2,0,0,28
    00:10,20,2,0,0,28
    00:20,-5,2,0,0,28
    00:30,0,2,0,0,28
    00:40,-0.2,2,0,0,28
    00:50,0.1,12,0,0,28
    01:00,-4.99,12,0,0,28
    01:10,20,12,0,0,28
    01:20,20,12,0,0,28
    """
  connections = """
    from,to,duration,activity,bit,in_hole,pipe
    2027-01-08 00:00:30,2027-01-08 00:01:10,40,adding pipe,28.00,4,DP3

    """
  input = Input { ..from_rows(rows, [six_pipes]), options: "--empty-load 7 --min-load -5" }
  expect rigday(input, "--in-hole 3 --csv connections") == printed(connections)
}

const all_out_of_reach = "day: line 1: no row is left, and --floor-height ruled out a hoist_height "
  + "that's more than 100 m from it"

test "heights of -9999 don't deepen the hole" with scenarios {
  rows = """
    00:00,40,100.01,100,2000,18
    00:10,40,11,100,2000,19
    00:20,40,10,100,2000,20
    00:30,40,9,100,2000,21
    00:40,40,-9999,100,2000,22
    00:50,40,-9999,100,2000,23
    01:00,40,6,100,2000,24
    01:10,40,5,100,2000,25
    01:20,40,4,100,2000,26
    """
  output = """
    Day            2027-01-08 00:00:00 to 2027-01-09 00:00:00
    Readings       6 used, 3 skipped
    Depth checked  at 6 of 6 readings
    Hole depth     19.00 m to 26.00 m
    Bit depth      19.00 m to 26.00 m
    Pipes in hole  3 to 3

    Activity log
    from      to        duration  activity  bit from  bit to   hole
    00:00:00  00:00:10   0:00:10  unknown              19.00  19.00
    00:00:10  00:01:20   0:01:10  drilling     19.00   26.00  26.00
    00:01:20  00:00:00  23:58:40  unknown      26.00

    Time by activity
    activity  duration
    drilling   0:01:10
    unknown   23:58:50

    Bit runs
    from      to        duration  hole from  hole to  deepest  drilled  slid  drilling    rate  list
    00:00:10  00:01:20   0:01:10      19.00    26.00    26.00     7.00  0.00   0:01:10  360.00  pipes.csv

    Connections
    none

    Recorded depth and pipe count disagree
    none

    Pipe changes to check
    none

    """
  expect rigday(from_rows(rows), "--in-hole 3") == printed(output)
}

table Reach   | metres: Metres | is_believed: Bool {
  near        | 2              | true
  at_limit    | 100            | true
  just_beyond | 100.01         | false
  far         | 9999           | false
  absurd      | 1_000_000_000  | false
}

test "a height more than 100 m from the floor is the same as a blank, in any row" (
  floor_cm: i16,
  heights: List<(Reach, Bool)>,
) with scenarios {
  floor = Metres.units(floor_cm)
  var rows = "", with_blanks = "", skipped = 0
  for second, (reach, is_above) in heights.first_items(60) {
    height = if is_above { floor + reach.metres } else { floor - reach.metres }
    cell = if reach.is_believed { "{height}" } else { "" }
    rows.add("00:{second.zero_pad(2)},40,{height},100,2000,20\n")
    with_blanks.add("00:{second.zero_pad(2)},40,{cell},100,2000,20\n")
    if not reach.is_believed { skipped += 1 }
  }

  options = "--in-hole 3 --floor-height {floor}"
  is_none_left = 0 < skipped == rows.lines().size
  expect rigday(from_rows(rows), options)
    == if is_none_left {
      refusal(1, all_out_of_reach)
    } else {
      rigday(from_rows(with_blanks), options)
    }

  // These heights leap about, which would have more rows skipped.
  result = rigday(from_rows(rows), "{options} --max-spike 0s")
  if skipped < rows.lines().size { expect result.stdout.contains(" used, {skipped} skipped") }
}

test "a leap in height just before the slips is skipped" with scenarios {
  rows = """
    00:00,40,13,0,0,17
    00:05,40,10,0,0,20
    00:10,40,7,0,0,23
    00:15,40,4,0,0,26
    00:20,40,80,0,0,29
    00:25,20,1,0,0,29
    00:30,20,1,0,0,29
    00:35,20,11,0,0,29
    00:40,20,11,0,0,29
    00:45,40,11,0,0,29
    00:50,40,11,100,2000,29
    01:00,40,10,100,2000,30
    01:10,40,9,100,2000,31
    """
  output = """
    Day            2027-01-08 00:00:00 to 2027-01-09 00:00:00
    Readings       12 used, 1 skipped
    Depth checked  at 12 of 12 readings
    Hole depth     29.00 m to 31.00 m
    Bit depth      17.00 m to 31.00 m
    Pipes in hole  3 to 4

    Activity log
    from      to        duration  activity     bit from  bit to   hole
    00:00:00  00:00:25   0:00:25  running in      17.00   29.00  29.00
    00:00:25  00:00:45   0:00:20  adding pipe     29.00   29.00  29.00
    00:00:45  00:01:10   0:00:25  drilling        29.00   31.00  31.00
    00:01:10  00:00:00  23:58:50  unknown         31.00

    Time by activity
    activity     duration
    drilling      0:00:25
    running in    0:00:25
    adding pipe   0:00:20
    unknown      23:58:50

    Bit runs
    from      to        duration  hole from  hole to  deepest  drilled  slid  drilling    rate  list
    00:00:00  00:01:10   0:01:10      29.00    31.00    31.00     2.00  0.00   0:00:25  288.00  pipes.csv

    Connections
    from      to        duration  activity       bit  in hole  pipe
    00:00:25  00:00:45   0:00:20  adding pipe  29.00        4  DP3

    Recorded depth and pipe count disagree
    none

    Pipe changes to check
    none

    """
  expect rigday(from_rows(rows, [six_pipes]), "--in-hole 3 --hole-depth 29") == printed(output)
}

test "heights that leap away and back are the same as blanks, whatever the crew is doing" (
  pace: Pace,
  seed: u8,
) with scenarios {
  var crew = busy_crew(pace, seed)
  var leaps = Map<Int, Text>(), blanks = Map<Int, Text>(), first = crew.rng.between(1, 10)
  while first < crew.readings.size - 10 {
    end = first + crew.rng.between(1, 10 / pace)
    leap: Metres = if crew.rng.below(2) == 0 { 60 } else { -60 }
    for i in first..end {
      leaps[i] = "{crew.readings[i].hoist_height + leap}"
      blanks[i] = ""
    }

    first = end + crew.rng.between(1, 10)
  }

  result = rigday(with_cells(crew, height_column, leaps))
  expect result == rigday(with_cells(crew, height_column, blanks))
  expect result.stdout.contains(" used, {leaps.size} skipped")
}

test "a refusal names --floor-height if that left no row" with scenarios {
  expect rigday(from_rows("00:00,40,2,0,0,28\n00:10,40,2,0,0,28"), "--floor-height 500")
    == refusal(1, all_out_of_reach)
}

table Cell  | load: Str | height: Str {
  good      | "40"      | "2"
  blank     | ""        | ""
  null      | "-999.25" | "-999.25"
  ruled_out | "0"       | "100.01"
  absurd    | "-1e12"   | "1e12"
}

test "if no row is left, the refusal names just the options that ruled out a value" (
  cells: List<(Cell, Cell)>,
) with scenarios {
  spoiled = cells.filter(row => row != (:good, :good))
  rows = spoiled.map(row => "00:00,{row.0.load},{row.1.height},0,0,28\n").join("")
  result = rigday(from_rows(rows))
  expect result.exit_code == 1 and result.stdout == ""
  by_load = spoiled.any(row => row.0 is :ruled_out | :absurd)
  by_height = spoiled.any(row => row.1 is :ruled_out | :absurd)
  expect result.stderr.contains("--min-load") == by_load
  expect result.stderr.contains("--floor-height") == by_height
  expect result.stderr.contains("no row has both") == not (by_load or by_height)
}
