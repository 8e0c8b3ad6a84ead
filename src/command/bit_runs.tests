// Bit runs, and the lists that take over from one to the next.
import server/scenarios { run_command }
import ./runner { ListFile, from_rows, printed, refusal, rigday, with_files }

const list_a = ListFile { name: "a.csv", rows: "A1,10\nP1,10\nP2,10\nP3,10\n" }
const list_b = ListFile { name: "b.csv", rows: "B1,14\nP2,10\nP1,10\nP3,10\n" }
const list_c = ListFile { name: "c.csv", rows: "C1,12\nP1,10\n" }

const two_strings = """
  00:00,40,4,100,2000,16
  00:10,40,3,100,2000,17
  00:20,40,2,100,2000,18
  00:30,40,2,0,0,18
  00:40,40,2,0,0,18
  00:50,40,11,0,0,9
  01:00,40,11,0,0,9
  01:10,20,11,0,0,9
  01:20,20,11,0,0,9
  01:30,20,1,0,0,9
  01:40,20,1,0,0,9
  01:50,40,1,0,0,9
  02:00,40,1,0,0,9
  02:10,40,10,0,0,0
  02:20,40,10,0,0,0
  02:30,20,10,0,0,0
  02:40,20,10,0,0,0
  02:50,20,14,0,0,0
  03:00,20,14,0,0,0
  03:10,40,14,0,0,0
  03:20,40,14,0,0,0
  03:30,40,1,0,0,13
  03:40,40,1,0,0,13
  03:50,20,1,0,0,13
  04:00,20,1,0,0,13
  04:10,20,11,0,0,13
  04:20,20,11,0,0,13
  04:30,40,11,0,0,13
  04:40,40,11,0,0,13
  04:50,40,6,0,0,18
  05:00,40,6,0,0,18
  05:10,40,6,100,2000,18
  05:20,40,5,100,2000,19
  05:30,40,4,100,2000,20
  05:40,40,3,100,2000,21
  """

test "the report has a row for each bit run" with scenarios {
  output = """
    Day            2027-01-08 00:00:00 to 2027-01-09 00:00:00
    Readings       35 used, 0 skipped
    Depth checked  at 35 of 35 readings
    Hole depth     16.00 m to 21.00 m
    Bit depth      16.00 m to 21.00 m
    Pipes in hole  2 to 2

    Activity log
    from      to        duration  activity     bit from  bit to   hole
    00:00:00  00:00:40   0:00:40  drilling        16.00   18.00  18.00
    00:00:40  00:02:30   0:01:50  pulling out     18.00    0.00  18.00
    00:02:30  00:03:10   0:00:40  out of hole      0.00    0.00  18.00
    00:03:10  00:05:10   0:02:00  running in       0.00   18.00  18.00
    00:05:10  00:05:40   0:00:30  drilling        18.00   21.00  21.00
    00:05:40  00:00:00  23:54:20  unknown         21.00

    Time by activity
    activity     duration
    drilling      0:01:10
    pulling out   0:01:50
    running in    0:02:00
    out of hole   0:00:40
    unknown      23:54:20

    Bit runs
    from      to        duration  hole from  hole to  deepest  drilled  slid  drilling    rate  list
    00:00:00  00:02:30   0:02:30      16.00    18.00    18.00     2.00  0.00   0:00:40  180.00  a.csv
    00:03:10  00:05:40   0:02:30      18.00    21.00    21.00     3.00  0.00   0:00:30  360.00  b.csv

    Connections
    from      to        duration  activity         bit  in hole  pipe
    00:01:10  00:01:50   0:00:40  removing pipe   9.00        1  P1
    00:03:50  00:04:30   0:00:40  adding pipe    13.00        2  P2

    Recorded depth and pipe count disagree
    none

    Pipe changes to check
    none

    """
  expect rigday(from_rows(two_strings, [list_a, list_b]), "--in-hole 2") == printed(output)
}

test "hole that's found while running in wasn't drilled, and half a rate rounds up" with scenarios {
  rows = """
    00:00,40,10,0,0,20
    00:10,40,7.5,0,0,22.5
    00:20,40,5,100,2000,25
    00:30,40,4.75,100,2000,25.25
    00:40,40,4.5,100,2000,25.5
    00:50,40,4.25,100,2000,25.75
    01:00,40,4,100,2000,26
    01:10,40,3.75,100,2000,26.25
    01:20,40,3.5,100,2000,26.5
    01:30,40,3.25,100,2000,26.75
    01:40,40,3,100,2000,27
    01:50,40,2.75,100,2000,27.25
    02:00,40,2.5,0,2000,27.5
    02:10,40,2.25,0,2000,27.75
    02:20,40,2,0,2000,28
    02:30,40,1.75,0,2000,28.25
    02:40,40,1.5,0,2000,28.5
    02:50,40,1.25,0,2000,28.75
    03:00,40,0.99,0,2000,29.01
    """
  runs = """
    from,to,duration,hole_from,hole_to,deepest,drilled,slid,drilling,rate,list
    2027-01-08 00:00:00,2027-01-08 00:03:00,180,20.00,29.01,29.01,4.01,1.51,160,90.23,a.csv

    """
  expect rigday(from_rows(rows, [list_a]), "--csv runs") == printed(runs)
}

test "hole that's found after a gap wasn't drilled, and an unknown depth is blank" with scenarios {
  rows = """
    00:00,20,8,0,0,2
    01:00,40,8,100,2000,2
    01:10,40,7,100,2000,3
    05:00,40,3,100,2000,7
    05:10,40,2,0,0,8
    05:20,40,10,0,0,0
    09:00,20,10,0,0,0
    """
  expect rigday(from_rows(rows, [list_a]), "--csv runs").stdout.lines()[1..]
    == ["2027-01-08 00:00:00,2027-01-08 00:09:00,540,,,8.00,2.00,0.00,20,360.00,a.csv"]
}

test "the next list takes over after a bit trip" with scenarios {
  moves = """
    time,pipe,listed,move
    2027-01-08 00:01:50,P1,10.00,left
    2027-01-08 00:02:30,A1,10.00,left
    2027-01-08 00:03:10,B1,14.00,entered
    2027-01-08 00:04:30,P2,10.00,entered

    """
  expect rigday(from_rows(two_strings, [list_a, list_b]), "--csv pipes") == printed(moves)
}

test "a dip within the tolerance uses up no list, and the last list goes on" with scenarios {
  rows = """
    00:00,40,2,0,0,8
    00:10,40,2,0,0,8
    00:20,40,10,0,0,0
    00:30,40,10,0,0,0
    00:40,20,10,0,0,0
    00:50,20,10,0,0,0
    01:00,20,14,0,0,0
    01:10,20,14,0,0,0
    01:20,40,14,0,0,0
    01:30,40,14,0,0,0
    01:40,40,13,0,0,1
    01:50,40,13,0,0,1
    02:00,40,14,0,0,0
    02:10,40,14,0,0,0
    02:20,20,14,0,0,0
    02:30,20,14,0,0,0
    02:40,20,14,0,0,0
    02:50,20,14,0,0,0
    03:00,40,14,0,0,0
    03:10,40,14,0,0,0
    03:20,40,3,0,0,11
    03:30,40,3,0,0,11
    03:40,40,14,0,0,0
    03:50,40,14,0,0,0
    04:00,20,14,0,0,0
    04:10,20,14,0,0,0
    04:20,20,12,0,0,0
    04:30,20,12,0,0,0
    04:40,40,12,0,0,0
    04:50,40,12,0,0,0
    05:00,40,5,0,0,7
    05:10,40,5,0,0,7
    05:20,40,12,0,0,0
    05:30,40,12,0,0,0
    05:40,20,12,0,0,0
    05:50,20,12,0,0,0
    06:00,20,12,0,0,0
    06:10,20,12,0,0,0
    06:20,40,12,0,0,0
    06:30,40,12,0,0,0
    06:40,40,2,0,0,10
    06:50,40,2,0,0,10
    """
  runs = """
    from,to,duration,hole_from,hole_to,deepest,drilled,slid,drilling,rate,list
    2027-01-08 00:00:00,2027-01-08 00:00:40,40,50.00,50.00,8.00,0.00,0.00,0,,a.csv
    2027-01-08 00:03:00,2027-01-08 00:04:00,60,50.00,50.00,11.00,0.00,0.00,0,,b.csv
    2027-01-08 00:04:40,2027-01-08 00:05:40,60,50.00,50.00,7.00,0.00,0.00,0,,c.csv
    2027-01-08 00:06:20,2027-01-08 00:06:50,30,50.00,50.00,10.00,0.00,0.00,0,,c.csv

    """
  expect rigday(from_rows(rows, [list_a, list_b, list_c]), "--hole-depth 50 --csv runs")
    == printed(runs)
}

test "a short trip keeps its list, and the one that's left over gets a warning" with scenarios {
  rows = """
    00:00,40,2,0,0,18
    00:10,40,2,0,0,18
    00:20,40,11,0,0,9
    00:30,40,11,0,0,9
    00:40,20,11,0,0,9
    00:50,20,11,0,0,9
    01:00,20,1,0,0,9
    01:10,20,1,0,0,9
    01:20,40,1,0,0,9
    01:30,40,1,0,0,9
    01:40,40,5,0,0,5
    01:50,40,5,0,0,5
    02:00,40,1,0,0,9
    02:10,40,1,0,0,9
    02:20,20,1,0,0,9
    02:30,20,1,0,0,9
    02:40,20,11,0,0,9
    02:50,20,11,0,0,9
    03:00,40,11,0,0,9
    03:10,40,11,0,0,9
    03:20,40,2,0,0,18
    03:30,40,2,0,0,18
    """
  stdout = """
    from,to,duration,activity,bit,in_hole,pipe
    2027-01-08 00:00:40,2027-01-08 00:01:20,40,removing pipe,9.00,1,P1
    2027-01-08 00:02:20,2027-01-08 00:03:00,40,adding pipe,9.00,2,P1

    """
  expect rigday(from_rows(rows, [list_a, list_b]), "--csv connections")
    == printed(stdout, "rigday: b.csv: no bit run used list 2\n")
}

test "a list that has taken over is unused until the bit goes in" with scenarios {
  // The day ends with the second string at the floor. From 02:10 on, it has no bit run at all.
  rows = two_strings.lines()[each(0, 13)..21].join("\n")
  result = rigday(from_rows(rows, [list_a, list_b, list_a]))
  expect result.exit_code == 0 and result.stdout.contains("Bit runs")
  expect result.stderr.lines()
    == ["rigday: b.csv: no bit run used list 2", "rigday: a.csv: no bit run used list 3"]
}

const standing_still = "00:00,40,2,0,0,18\n00:10,40,2,0,0,18"

test "every list is read and checked, even if it's never reached" with scenarios {
  repeating = ListFile { ..list_b, rows: "B1,14\nP1,10\nP1,10\n" }
  expect rigday(from_rows(standing_still, [list_a, repeating]))
    == refusal(1, "b.csv: line 4: P1 is listed twice")
  with_files(from_rows(standing_still, [list_a, list_b]), () => {
    expect run_command("day a.csv b.csv x --empty-load 27")
      == refusal(2, "\"x\": no such file or folder")
  })

  expect rigday(from_rows(standing_still, [])).exit_code == 2
}

test "a new length that enters in a gap is listed after the gap" with scenarios {
  rows = """
    00:00,40,2,0,0,8
    00:10,40,2,0,0,8
    00:20,40,10,0,0,0
    00:30,40,10,0,0,0
    00:40,20,10,0,0,0
    00:50,20,10,0,0,0
    01:00,20,10,0,0,0
    01:10,20,10,0,0,0
    11:20,40,4,0,0,30.09
    11:30,40,4,0,0,30.09
    11:40,40,2,0,0,32.09
    11:50,40,2,0,0,32.09
    """
  doubts = """
    time,measured,listed,reason,pipe
    2027-01-08 00:11:20,,34.09,"counted from the recorded depth, across a gap","B1, P2, P1"
    2027-01-08 00:11:20,,10.09,listed before as 10.00,P1

    """
  second = ListFile { ..list_b, rows: "B1,14\nP2,10\nP1,10.09\nP3,10\n" }
  expect rigday(from_rows(rows, [list_a, second]), "--csv doubts") == printed(doubts)
}

test "a new length is listed once, and only if the pipe enters" with scenarios {
  rows = """
    00:00,40,2,0,0,8
    00:10,40,2,0,0,8
    00:20,40,10,0,0,0
    00:30,40,10,0,0,0
    00:40,20,10,0,0,0
    00:50,20,10,0,0,0
    01:00,20,14,0,0,0
    01:10,20,14,0,0,0
    01:20,40,14,0,0,0
    01:30,40,14,0,0,0
    01:40,40,1,0,0,13
    01:50,40,1,0,0,13
    02:00,20,1,0,0,13
    02:10,20,1,0,0,13
    02:20,20,10.91,0,0,13
    02:30,20,10.91,0,0,13
    02:40,40,10.91,0,0,13
    02:50,40,10.91,0,0,13
    03:00,20,10.91,0,0,13
    03:10,20,10.91,0,0,13
    03:20,20,1,0,0,13
    03:30,20,1,0,0,13
    03:40,40,1,0,0,13
    03:50,40,1,0,0,13
    04:00,20,1,0,0,13
    04:10,20,1,0,0,13
    04:20,20,20.91,0,0,13
    04:30,20,20.91,0,0,13
    04:40,40,20.91,0,0,13
    04:50,40,20.91,0,0,13
    """
  doubts = """
    time,measured,listed,reason,pipe
    2027-01-08 00:02:40,,9.91,listed before as 10.00,P2

    """
  second = ListFile { ..list_b, rows: "B1,14\nP2,9.91\nP1,10\nP3,9.5\n" }
  expect rigday(from_rows(rows, [list_a, second]), "--csv doubts") == printed(doubts)
}
