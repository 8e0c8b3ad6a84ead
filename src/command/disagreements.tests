// Comparing the recorded depth with the pipe count.
import server/scenarios
import ./runner { from_rows, printed, rigday, six_pipes }

test "a disagreement outlasts a dip within the tolerance, and a jump starts another"
    with scenarios {
  rows = """
    00:00,40,2,0,0,28
    00:10,40,2,0,0,30
    00:20,40,2,0,0,30.5
    00:30,40,2,0,0,29.5
    00:40,40,2,0,0,30.4
    00:50,40,2,0,0,29
    01:00,40,2,0,0,38
    01:10,40,2,0,0,38
    01:20,40,2,0,0,48
    01:30,40,2,0,0,48
    """
  found = """
    from,to,recorded,counted,in_hole,largest
    2027-01-08 00:00:20,2027-01-08 00:00:40,30.50,28.00,3,2.50
    2027-01-08 00:01:00,2027-01-08 00:01:10,38.00,28.00,3,10.00
    2027-01-08 00:01:20,2027-01-08 00:01:30,48.00,28.00,3,20.00

    """
  expect rigday(from_rows(rows, [six_pipes]), "--in-hole 3 --depth-tolerance 2 --csv disagreements")
    == printed(found)
}

const no_depth_checked =
  "rigday: no depth was checked, since no reading has both a recorded and a counted one\n"

test "an empty table of disagreements doesn't pass for a clean check" with scenarios {
  stdout = "from,to,recorded,counted,in_hole,largest\n"
  expect rigday(from_rows("00:00,40,2,0,0,\n00:10,40,2,0,0,"), "--in-hole 3 --csv disagreements")
    == printed(stdout, no_depth_checked)
}

test "--csv disagreements warns just when the summary says that no depth was checked" (
  readings: List<(Bool, Bool)>,
) with scenarios {
  var rows = "00:00,20,2,0,0,\n"
  for i, (is_loaded, has_depth) in readings.first_items(5) {
    rows.add(
      "00:{i + 1}0,{if is_loaded { 40 } else { 20 }},2,0,0,{if has_depth { "28" } else { "" }}\n"
    )
  }

  whole = rigday(from_rows(rows), "--in-hole 3")
  is_unchecked = whole.stdout.contains("Depth checked  at 0 of")
  result = rigday(from_rows(rows), "--in-hole 3 --csv disagreements")
  expect result.exit_code == 0 and result.stderr == if is_unchecked { no_depth_checked } else { "" }
  expect whole.stderr == "" and rigday(from_rows(rows), "--in-hole 3 --csv totals").stderr == ""
}
