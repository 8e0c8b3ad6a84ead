const noon = Moment.epoch() + 12h

fn tally_of(count: Size) -> Tally {
  lengths: List<units.PipeLength> = [100, 9.5, 9.6, 9.7, 9.4]
  Tally(lengths.map(length => Pipe { id: "{length}", length }), count)
}

test "a length that fits the list is counted as listed" {
  var tally = tally_of(1)
  expect tally.recount(noon, 9.8, 1)
    == Recount { count_before: 1, count_after: 2, measured: 9.8, listed: 9.5, fits_list: true }
  expect tally.length() == 109.5
}

test "pipe that went in singly comes out as a stand, last in first" {
  var tally = tally_of(1)
  for _ in 0..3 { _ = tally.recount(noon, 9.6, 1) }
  expect tally.recount(noon, -28.5, 1).fits_list
  expect tally.moves.map(move => "{move.pipe} {move.way.name}")
    == ["1 entered", "2 entered", "3 entered", "3 left", "2 left", "1 left"]
}

test "the tolerance is the largest error that fits" {
  var within = tally_of(1), beyond = tally_of(1)
  expect within.recount(noon, 10.5, 1).fits_list
  expect not beyond.recount(noon, 10.51, 1).fits_list
  expect beyond.count == 2 and beyond.length() == 110.51
}

test "a short pipe that isn't listed doesn't upset the count of those above it" {
  var tally = tally_of(1)
  expect not tally.recount(noon, 4.5, 1).fits_list
  expect tally.recount(noon, 9.9, 1).fits_list
  expect tally.count == 2 and tally.listed_length() == 109.5 and tally.length() == 114
  expect tally.recount(noon, -14, 1).fits_list
  expect tally.count == 1 and tally.length() == 100
}

test "pipe beyond the end of the list comes out before any that's listed" {
  var tally = tally_of(5)
  for _ in 0..2 { expect not tally.recount(noon, 9.5, 1).fits_list }
  for _ in 0..2 { _ = tally.recount(noon, -9.4, 1) }
  expect tally.moves.is_empty() and tally.length() == 138.2
  expect tally.recount(noon, -9.4, 1).count_after == 4
}

test "a long item that's listed whole can go in by parts" {
  var tally = tally_of(0)
  for _ in 0..3 { _ = tally.recount(noon, 28.8, 1) }
  expect tally.recount(noon, 13.5, 1).fits_list
  expect tally.count == 1 and tally.length() == 100
}

test "nothing is left in a hole that's cleared" {
  var tally = tally_of(2)
  _ = tally.recount(noon, 3, 1)
  tally.clear(noon)
  expect tally.length() == 0 and tally.moves.map(move => move.pipe) == [1, 0]
}

type Change = Int where -30 <= it <= 30

test "pipe never moves against the change in length" (changes: List<Change>) {
  var tally = tally_of(2)
  for change in changes {
    recount = tally.recount(noon, Metres(change), 1)
    expect (recount.count_after - recount.count_before) * change >= 0
  }
}

test "a string that grows isn't made to fit the list by taking a pipe out" {
  var tally = tally_of(2)
  for change in [-23, 2, 28] { _ = tally.recount(noon, Metres(change), 1) }
  expect tally.recount(noon, 2, 1)
    is Recount { count_before: 4, count_after: 4, fits_list: false, .. }
}

test "the list settles an uncertain change, but only within what the readings allow" {
  tally = tally_of(1)
  expect tally.best_fit(each(6, 9), 6, 11, 1) == 9.5
  expect tally.best_fit(6, 4, 8, 1) == 6
}

test "an uncertain change may still be the short pipe that isn't listed, coming out" {
  var tally = tally_of(2)
  _ = tally.recount(noon, 4.5, 1)
  expect tally.best_fit(-4.5, -10, -4.5, 1) == -4.5
}
