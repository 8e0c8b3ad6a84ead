// Which activity the log shows, and which stops are part of a trip.
import server/scenarios
import ./runner { from_rows, printed, rigday, six_pipes }

test "drilling at less than the empty load is still drilling" with scenarios {
  rows = """
    00:00,40,12,100,2000,18
    00:10,25,11,100,2000,19
    00:20,25,10,100,2000,20
    00:30,25,9,100,2000,21
    00:40,25,8,100,2000,22
    00:50,25,7,100,2000,23
    01:00,25,6,100,2000,24
    01:10,25,5,100,2000,25
    01:20,25,4,100,2000,26
    01:30,25,3,100,2000,27
    01:40,40,2,100,2000,28
    """
  log = """
    from,to,duration,activity,bit_from,bit_to,hole
    2027-01-08 00:00:00,2027-01-08 00:01:40,100,drilling,18.00,28.00,28.00
    2027-01-08 00:01:40,2027-01-09 00:00:00,86300,unknown,28.00,,

    """
  expect rigday(from_rows(rows), "--in-hole 3 --csv activities") == printed(log)
}

test "drilling at a negative rotation isn't slide drilling" with scenarios {
  rows = """
    00:00,40,12,-100,2000,18
    00:10,40,11,-100,2000,19
    00:20,40,10,-100,2000,20
    00:30,40,9,-100,2000,21
    00:40,40,8,-100,2000,22
    00:50,40,7,-100,2000,23
    01:00,40,6,-100,2000,24
    """
  expect rigday(from_rows(rows), "--in-hole 3 --csv totals")
    == printed("activity,duration\ndrilling,60\nunknown,86340\n")
}

test "a string that bobs is circulating until the real lift begins" with scenarios {
  bobbing = List.filled_by(61, i => {
    (height, depth) = if i % 2 == 0 { ("3", "27") } else { ("3.2", "26.8") }
    "{(i / 6).zero_pad(2)}:{i % 6}0,40,{height},60,2000,{depth}\n"
  })

  lift = """
    10:20,40,11,60,2000,19
    10:30,20,11,0,0,19
    10:40,20,11,0,0,19
    10:50,20,1,0,0,19
    11:00,20,1,0,0,19
    11:10,40,1,0,0,19
    11:20,40,1,0,0,19
    """
  log = """
    from,to,duration,activity,bit_from,bit_to,hole
    2027-01-08 00:00:00,2027-01-08 00:10:00,600,circulating,27.00,27.00,29.00
    2027-01-08 00:10:00,2027-01-08 00:10:30,30,pulling out,27.00,19.00,29.00
    2027-01-08 00:10:30,2027-01-08 00:11:10,40,removing pipe,19.00,19.00,29.00
    2027-01-08 00:11:10,2027-01-08 00:11:20,10,idle,19.00,19.00,29.00
    2027-01-08 00:11:20,2027-01-09 00:00:00,85720,unknown,19.00,,

    """
  options = "--in-hole 3 --hole-depth 29 --csv activities"
  rows = bobbing.join("") + lift
  expect rigday(from_rows(rows, [six_pipes]), options) == printed(log)
}

test "a connection between two spells of drilling is adding pipe" with scenarios {
  rows = """
    00:00,40,2,100,2000,28
    00:30,40,1,100,2000,29
    01:00,40,3,0,0,27
    01:30,40,2,0,0,28
    01:40,20,2,0,0,28
    02:10,20,2,0,0,28
    02:40,20,12,0,0,28
    03:10,20,12,0,0,28
    03:40,40,12,0,0,28
    03:50,40,11.4,100,2000,28.6
    04:20,40,10,100,2000,30
    """
  log = """
    from,to,duration,activity,bit_from,bit_to,hole
    2027-01-08 00:00:00,2027-01-08 00:00:30,30,drilling,28.00,29.00,29.00
    2027-01-08 00:00:30,2027-01-08 00:01:00,30,circulating,29.00,27.00,29.00
    2027-01-08 00:01:00,2027-01-08 00:01:40,40,running in,27.00,28.00,29.00
    2027-01-08 00:01:40,2027-01-08 00:03:40,120,adding pipe,28.00,28.00,29.00
    2027-01-08 00:03:40,2027-01-08 00:03:50,10,running in,28.00,28.60,29.00
    2027-01-08 00:03:50,2027-01-08 00:04:20,30,drilling,28.60,30.00,30.00
    2027-01-08 00:04:20,2027-01-09 00:00:00,86140,unknown,30.00,,

    """
  expect rigday(from_rows(rows, [six_pipes]), "--in-hole 3 --csv activities") == printed(log)
}

const lift_to_free_slips = """
  00:00,40,11,0,0,9
  00:30,40,1,0,0,19
  00:40,20,1,0,0,19
  01:10,20,1,0,0,19
  01:40,20,11,0,0,19
  02:10,20,11,0,0,19
  02:20,40,11,0,0,19
  02:30,40,11.5,0,0,18.5
  03:00,40,1,0,0,29
  """

test "a lift that frees the slips is part of the trip" with scenarios {
  log = """
    from,to,duration,activity,bit_from,bit_to,hole
    2027-01-08 00:00:00,2027-01-08 00:03:00,180,running in,9.00,29.00,80.00
    2027-01-08 00:03:00,2027-01-09 00:00:00,86220,unknown,29.00,,

    """
  input = from_rows(lift_to_free_slips, [six_pipes])
  expect rigday(input, "--in-hole 2 --hole-depth 80 --csv activities") == printed(log)
}

test "--each-stand gives a trip's connection and its small moves their own lines" with scenarios {
  log = """
    from,to,duration,activity,bit_from,bit_to,hole
    2027-01-08 00:00:00,2027-01-08 00:00:40,40,running in,9.00,19.00,80.00
    2027-01-08 00:00:40,2027-01-08 00:02:20,100,adding pipe,19.00,19.00,80.00
    2027-01-08 00:02:20,2027-01-08 00:02:30,10,pulling out,19.00,18.50,80.00
    2027-01-08 00:02:30,2027-01-08 00:03:00,30,running in,18.50,29.00,80.00
    2027-01-08 00:03:00,2027-01-09 00:00:00,86220,unknown,29.00,,

    """
  input = from_rows(lift_to_free_slips, [six_pipes])
  expect rigday(input, "--in-hole 2 --hole-depth 80 --each-stand --csv activities") == printed(log)
}

test "a stop of more than 10 minutes isn't part of the trip" with scenarios {
  var rows = "00:00,40,11,0,0,9\n00:30,40,1,0,0,19\n"
  for seconds in 40..=640 by 30 {
    height = if seconds < 310 { 1 } else { 11 }
    rows.add("{(seconds / 60).zero_pad(2)}:{(seconds % 60).zero_pad(2)},20,{height},0,0,19\n")
  }

  rows.add("10:50,40,11,0,0,19\n11:20,40,1,0,0,29\n")
  expect rigday(from_rows(rows, [six_pipes]), "--in-hole 2 --hole-depth 80 --csv totals")
    == printed("activity,duration\nrunning in,70\nadding pipe,610\nunknown,85720\n")
}
