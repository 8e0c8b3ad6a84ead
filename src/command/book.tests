// Entries from the driller's book, which --hole-at gives.
import server/scenarios { CommandResult }
import ./runner { Input, ListFile, from_rows, printed, refusal, rigday }

const four_pipes = ListFile { rows: "BHA,10\nDP1,10\nDP2,10\nDP3,10\n" }

// A day that starts with three pipes in the hole, and has these entries from the driller's book.
fn with_entries(rows: Str, entries: [Str]) -> Input {
  var input = from_rows(rows, [four_pipes])
  input.options.add(" --in-hole 3")
  for entry in entries { input.options.add(" --hole-at '{entry}'") }
  input
}

const drilled_in_gap = """
  00:00,40,14,100,2000,16
  00:10,40,13,100,2000,17
  00:20,40,12,100,2000,18
  10:20,40,12,100,2000,18
  10:30,40,10,100,2000,20
  10:40,40,8,100,2000,22
  10:50,40,6,100,2000,24
  11:00,40,5,100,2000,25
  11:10,40,4,100,2000,26
  11:20,40,3,100,2000,27
  """

test "going down to an entry's depth is circulating" with scenarios {
  log = """
    from,to,duration,activity,bit_from,bit_to,hole
    2027-01-08 00:00:00,2027-01-08 00:00:20,20,drilling,16.00,18.00,18.00
    2027-01-08 00:00:20,2027-01-08 00:10:20,600,unknown,18.00,18.00,24.00
    2027-01-08 00:10:20,2027-01-08 00:10:50,30,circulating,18.00,24.00,24.00
    2027-01-08 00:10:50,2027-01-08 00:11:20,30,drilling,24.00,27.00,27.00
    2027-01-08 00:11:20,2027-01-09 00:00:00,85720,unknown,27.00,,

    """
  input = with_entries(drilled_in_gap, ["2027-01-08 00:08:00=24"])
  expect rigday(input, "--csv activities") == printed(log)
}

const off_bottom = """
  00:00,40,14,100,2000,16
  00:10,40,13,100,2000,17
  00:20,40,12,100,2000,18
  00:30,40,14,100,2000,16
  00:40,40,14,100,2000,16
  00:50,40,14,100,2000,16
  01:00,40,14,100,2000,16
  01:10,40,14,100,2000,16
  01:20,40,12,100,2000,18
  01:30,40,10,100,2000,20
  """

test "an entry gets no line in the log, and splits none" with scenarios {
  log = """
    from,to,duration,activity,bit_from,bit_to,hole
    2027-01-08 00:00:00,2027-01-08 00:00:20,20,drilling,16.00,18.00,18.00
    2027-01-08 00:00:20,2027-01-08 00:01:30,70,circulating,18.00,20.00,22.50
    2027-01-08 00:01:30,2027-01-09 00:00:00,86310,unknown,20.00,,

    """
  input = with_entries(off_bottom, ["2027-01-08 00:00:50=22.5"])
  expect rigday(input, "--csv activities") == printed(log)
}

test "an entry at the last reading sets hole_to, but not deepest" with scenarios {
  runs = """
    from,to,duration,hole_from,hole_to,deepest,drilled,slid,drilling,rate,list
    2027-01-08 00:00:00,2027-01-08 00:01:30,90,20.00,22.50,20.00,0.00,0.00,0,,pipes.csv

    """
  input = with_entries(off_bottom, ["2027-01-08 00:01:30=22.5"])
  expect rigday(input, "--hole-depth 20 --csv runs") == printed(runs)
}

test "entries come in any order, and their hole isn't in the rate" with scenarios {
  rows = """
    00:00,40,18,100,2000,12
    00:10,40,17,100,2000,13
    00:20,40,16,100,2000,14
    10:20,40,16,100,2000,14
    10:30,40,14,100,2000,16
    10:40,40,12,100,2000,18
    10:50,40,11,100,2000,19
    11:00,40,10,100,2000,20
    21:00,40,10,100,2000,20
    21:10,40,7,100,2000,23
    21:20,40,4.5,100,2000,25.5
    21:30,40,4,100,2000,26
    21:40,40,3,100,2000,27
    """
  runs = """
    from,to,duration,hole_from,hole_to,deepest,drilled,slid,drilling,rate,list
    2027-01-08 00:00:00,2027-01-08 00:21:40,1300,12.00,27.00,27.00,5.50,0.00,60,330.00,pipes.csv

    """
  input = with_entries(rows, ["2027-01-08 00:15:00=25.50", "2027-01-08 00:05:00=18"])
  expect rigday(input, "--csv runs") == printed(runs)
}

test "an entry that matches a wrong recorded depth hides no disagreement" with scenarios {
  rows = """
    00:00,40,14,100,2000,16
    00:10,40,13,100,2000,17
    00:20,40,12,100,2000,18
    10:20,40,12,100,2000,18
    10:30,40,10,100,2000,26
    10:40,40,8,100,2000,28
    10:50,40,6,100,2000,30
    11:00,40,5,100,2000,25
    11:10,40,4,100,2000,26
    11:20,40,3,100,2000,27
    """
  found = """
    from,to,recorded,counted,in_hole,largest
    2027-01-08 00:10:30,2027-01-08 00:10:50,26.00,20.00,3,6.00

    """
  input = with_entries(rows, ["2027-01-08 00:10:30=26"])
  expect rigday(input, "--csv disagreements") == printed(found)
}

test "an entry before the records is used, and one after them gets a warning" with scenarios {
  rows = """
    00:00,40,14,0,2000,16
    00:10,40,12,0,2000,18
    00:20,40,10,0,2000,20
    00:30,40,9,0,2000,21
    00:40,40,8,0,2000,22
    00:50,40,7,0,2000,23
    """
  stdout = """
    from,to,duration,hole_from,hole_to,deepest,drilled,slid,drilling,rate,list
    2027-01-08 00:00:00,2027-01-08 00:00:50,50,20.00,23.00,23.00,3.00,3.00,30,360.00,pipes.csv

    """
  stderr = "rigday: --hole-at 2027-01-08 00:20:00=40.00 is left out: it's after the last reading\n"
  input = with_entries(rows, ["2027-01-07 23:30:00=20", "2027-01-08 00:20:00=40"])
  expect rigday(input, "--csv runs") == printed(stdout, stderr)
}

test "an entry that's shallower than the hole gets a warning, and changes nothing" with scenarios {
  (options, hole) = each(("", "18.00"), ("--hole-depth 20", "20.00"))
  stderr = "rigday: --hole-at 2027-01-08 00:08:00.250=17.50 is left out: "
    + "the hole is already {hole} m deep at its reading\n"
  expect rigday(with_entries(drilled_in_gap, ["2027-01-08 00:08:00.250=17.5"]), options)
    == CommandResult { ..rigday(with_entries(drilled_in_gap, []), options), stderr }
}

test "an entry that the bit passes on its way to that reading takes no drilling away"
    with scenarios {
  rows = """
    00:00,40,14,100,2000,16
    00:10,40,13,100,2000,17
    00:20,40,12,100,2000,18
    00:30,40,11,100,2000,19
    00:40,40,10,100,2000,20
    """
  runs = """
    from,to,duration,hole_from,hole_to,deepest,drilled,slid,drilling,rate,list
    2027-01-08 00:00:00,2027-01-08 00:00:40,40,16.00,20.00,20.00,4.00,0.00,40,360.00,pipes.csv

    """
  stderr = "rigday: --hole-at 2027-01-08 00:00:20=17.50 is left out: "
    + "the hole is already 18.00 m deep at its reading\n"
  input = with_entries(rows, ["2027-01-08 00:00:20=17.5"])
  expect rigday(input, "--csv runs") == printed(runs, stderr)
}

test "an entry goes by the report's clock if the records have an offset" with scenarios {
  with_offset = drilled_in_gap.replace(",40,", "+02:00,40,")
  expect rigday(with_entries(with_offset, ["2027-01-08 00:08:00=24"]))
    == rigday(with_entries(drilled_in_gap, ["2027-01-08 00:08:00=24"]))
}

test "an entry in the wrong form is a wrong option" with scenarios {
  wrong: List<Str> = [
    "00:08=24",
    "2027-01-08=24",
    "2027-01-08 00:08=24",
    "2027-01-08T00:08:00=24",
    "2027-01-08 00:08:00Z=24",
    "2027-01-08 00:08:00+02:00=24",
    "2027-1-8 00:08:00=24",
    "2027-02-30 00:08:00=24",
    "9999-12-31 23:59:60=24",
    "2027-01-08 00:08:00.0001=24",
    "2027-01-08 00:08:00",
    "2027-01-08 00:08:00=",
    "2027-01-08 00:08:00=-1",
    "2027-01-08 00:08:00=24.123",
    "2027-01-08 00:08:00=100000.01",
    "2027-01-08 00:08:00=24=25",
    "",
  ]
  for entry in wrong {
    result = rigday(with_entries(drilled_in_gap, [entry]))
    expect result.exit_code == 2 and result.stdout == "" and result.stderr.contains("--hole-at")
  }
}

test "two entries for the same time are a wrong option" with scenarios {
  again = each("2027-01-08 00:08:00=24", "2027-01-08 00:08:00.000=25")
  expect rigday(with_entries(drilled_in_gap, ["2027-01-08 00:08:00=24", again]))
    == refusal(2, "--hole-at: was given twice for the same time (see --help)")
}
