// Gaps in the records, and counting pipe across them.
import server/scenarios
import ./runner { from_rows, printed, rigday, six_pipes }

test "a minute between readings, which can hide a connection, is unknown" with scenarios {
  rows = """
    00:00,40,1,0,0,29
    00:30,40,1,0,0,29
    01:30,40,11,0,0,29
    02:00,40,11,0,0,29
    """
  log = """
    from,to,duration,activity,bit_from,bit_to,hole
    2027-01-08 00:00:00,2027-01-08 00:00:30,30,idle,29.00,29.00,29.00
    2027-01-08 00:00:30,2027-01-08 00:01:30,60,unknown,29.00,29.00,29.00
    2027-01-08 00:01:30,2027-01-08 00:02:00,30,idle,29.00,29.00,29.00
    2027-01-08 00:02:00,2027-01-09 00:00:00,86280,unknown,29.00,,

    """
  expect rigday(from_rows(rows), "--in-hole 3 --csv activities") == printed(log)
}

test "records that are mostly gaps get a warning, and a report" (is_gap: List<Bool>)
    with scenarios {
  intervals = is_gap.first_items(100)
  var rows = "00:00,40,1,0,0,29\n", seconds = 0
  for is_long in intervals {
    seconds += if is_long { 31 } else { 30 }
    rows.add("{(seconds / 60).zero_pad(2)}:{(seconds % 60).zero_pad(2)},40,1,0,0,29\n")
  }

  gaps = intervals.count(is_long => is_long)
  warning = "rigday: {gaps} of {intervals.size} intervals between readings are longer than "
    + "--max-gap (30s), and are logged as unknown\n"
  options = each("", "--csv totals")
  result = rigday(from_rows(rows), options)
  expect result.exit_code == 0 and result.stdout.contains("unknown")
  expect result.stderr == if gaps > intervals.size - gaps { warning } else { "" }
  expect rigday(from_rows(rows), "--max-gap 31s").stderr == ""
}

test "an earlier gap doesn't make a recorder's restart believable" with scenarios {
  rows = """
    00:00,40,10,0,0,50
    00:10,40,10,0,0,50
    10:10,40,10,0,0,50
    10:20,40,10,0,0,50
    11:30,40,10,0,0,0
    11:40,40,10,0,0,0
    """
  expect rigday(from_rows(rows), "--in-hole 6 --csv pipes") == printed("time,pipe,listed,move\n")
}

test "two stands that are added around a short gap are both counted" with scenarios {
  rows = """
    00:00,40,1,0,0,29
    00:10,40,1,0,0,29
    00:20,20,1,0,0,29
    00:30,20,16,0,0,29
    00:40,20,31,0,0,29
    01:20,20,1,0,0,59
    01:30,20,16,0,0,59
    01:40,20,31,0,0,59
    01:50,40,31,0,0,59
    02:00,40,31,0,0,59
    """
  doubts = """
    time,measured,listed,reason,pipe
    2027-01-08 00:01:50,,60.00,"counted from the recorded depth, across a gap","P4, P5, P6, P7, P8, P9"

    """
  expect rigday(from_rows(rows), "--in-hole 3 --max-gap 30s --csv doubts") == printed(doubts)
}

test "a depth of 0 for a bit above the floor doesn't spoil the count across a gap" with scenarios {
  rows = """
    00:00,40,5,0,0,5
    00:10,40,16,0,0,0
    00:20,40,16,0,0,0
    10:20,40,8,100,2000,42
    10:30,40,6,100,2000,44
    10:40,40,5,100,2000,45
    10:50,40,4,100,2000,46
    11:00,40,3,100,2000,47
    21:00,40,16,0,0,0
    21:10,40,16,0,0,0
    """
  output = """
    Day            2027-01-08 00:00:00 to 2027-01-09 00:00:00
    Readings       10 used, 0 skipped
    Depth checked  at 10 of 10 readings
    Hole depth     44.00 m to 47.00 m
    Bit depth      5.00 m to -6.00 m
    Pipes in hole  1 to 1

    Activity log
    from      to        duration  activity     bit from  bit to   hole
    00:00:00  00:00:20   0:00:20  pulling out      5.00   -6.00  44.00
    00:00:20  00:10:20   0:10:00  unknown         -6.00   42.00  44.00
    00:10:20  00:11:00   0:00:40  drilling        42.00   47.00  47.00
    00:11:00  00:21:00   0:10:00  unknown         47.00   -6.00  47.00
    00:21:00  00:21:10   0:00:10  idle            -6.00   -6.00  47.00
    00:21:10  00:00:00  23:38:50  unknown         -6.00

    Time by activity
    activity     duration
    drilling      0:00:40
    pulling out   0:00:20
    idle          0:00:10
    unknown      23:58:50

    Bit runs
    from      to        duration  hole from  hole to  deepest  drilled  slid  drilling    rate  list
    00:00:00  00:21:10   0:21:10      44.00    47.00    47.00     3.00  0.00   0:00:40  270.00  pipes.csv

    Connections
    none

    Recorded depth and pipe count disagree
    none

    Pipe changes to check
    time      measured  listed  reason                                         pipe
    00:10:20             40.00  counted from the recorded depth, across a gap  DP1, DP2, DP3, DP4
    00:21:00            -40.00  counted from the recorded depth, across a gap  DP4, DP3, DP2, DP1

    """
  expect rigday(from_rows(rows, [six_pipes]), "--in-hole 1 --hole-depth 44") == printed(output)
}

test "a depth of 0 on both sides of a gap is counted by the hoist's height" with scenarios {
  rows = """
    00:00,40,36,0,0,0
    00:10,40,36,0,0,0
    10:10,40,26,0,0,0
    10:20,40,26,0,0,0
    """
  doubts = """
    time,measured,listed,reason,pipe
    "2027-01-08 00:10:10","","-10.00","counted from the recorded depth, across a gap","DP2"

    """
  expect rigday(from_rows(rows, [six_pipes]), "--in-hole 3 --csv doubts") == printed(doubts)
}
