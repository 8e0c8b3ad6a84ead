// Counting pipe in and out.
import server/scenarios
import ./runner { ListFile, from_rows, printed, rigday, six_pipes }

test "a bit that's picked up 3 m above where it was let go has its true depth" with scenarios {
  rows = """
    00:00,40,2,0,0,8
    00:10,40,2,0,0,8
    00:20,40,10,0,0,0
    00:30,40,10,0,0,0
    00:40,20,10,0,0,0
    00:50,20,10,0,0,0
    01:00,20,13,0,0,0
    01:10,20,13,0,0,0
    01:20,40,13,0,0,0
    01:30,40,13,0,0,0
    01:40,40,2,0,0,8
    01:50,40,2,0,0,8
    02:00,20,2,0,0,8
    02:10,20,2,0,0,8
    02:20,20,12,0,0,8
    02:30,20,12,0,0,8
    02:40,40,12,0,0,8
    02:50,40,12,0,0,8
    """
  connections = """
    from,to,duration,activity,bit,in_hole,pipe
    2027-01-08 00:02:00,2027-01-08 00:02:40,40,adding pipe,8.00,2,P2

    """
  expect rigday(from_rows(rows), "--in-hole 1 --csv connections") == printed(connections)
}

test "a listed sub that's shorter than the tolerance is counted" with scenarios {
  rows = """
    00:00,40,2,0,0,28
    00:10,40,2,0,0,28
    00:20,20,2,0,0,28
    00:30,20,2,0,0,28
    00:40,20,2.8,0,0,28
    00:50,20,2.8,0,0,28
    01:00,40,2.8,0,0,28
    01:10,40,2.8,0,0,28
    """
  connections = """
    from,to,duration,activity,bit,in_hole,pipe
    2027-01-08 00:00:20,2027-01-08 00:01:00,40,adding pipe,28.00,4,SUB

    """
  pipes = ListFile { rows: "P1,10\nP2,10\nP3,10\nSUB,0.8\nP4,10\n" }
  expect rigday(from_rows(rows, [pipes]), "--in-hole 3 --csv connections") == printed(connections)
}

test "a piece that isn't listed is a change to check" with scenarios {
  rows = """
    00:00,40,2,0,0,28
    00:10,40,2,0,0,28
    00:20,20,2,0,0,28
    00:30,20,2,0,0,28
    00:40,20,5,0,0,28
    00:50,20,5,0,0,28
    01:00,40,5,0,0,28
    01:10,40,5,0,0,28
    """
  doubts = """
    time,measured,listed,reason,pipe
    "2027-01-08 00:01:00","3.00","0.00","the hoist's travel doesn't fit the list","(not on the list)"

    """
  expect rigday(from_rows(rows, [six_pipes]), "--in-hole 3 --csv doubts") == printed(doubts)
}
