import ./pipe_list

const noon = Moment.epoch() + 12h

// The first pipe hangs from the hoist, 10 m up.
fn new_well() -> Well {
  Well(Tally(pipe_list.parse("id,length\na,25\nb,9.5"), 1), 1, true, 15, 20)
}

test "the bit follows the loaded hoist, and the hole keeps its greatest depth" {
  var well = new_well()
  well.move_hoist(7)
  expect well.bit == 18 and well.hole == 20
  well.move_hoist(1)
  well.move_hoist(3)
  expect well.bit == 22 and well.hole == 24
}

test "a connection lengthens the string and leaves the bit where it was" {
  var well = new_well()
  well.set_down(noon, 2)
  well.move_hoist(each(-5, 0, 30))
  expect well.bit == 23 and well.hole == 23
  expect well.pick_up(noon, 11.5).count_after == 2
  well.move_hoist(11.5)
  expect well.bit == 23
}

test "pipe that isn't listed doesn't move the bit" {
  var well = new_well()
  well.set_down(noon, 2)
  expect not well.pick_up(noon, 6).fits_list
  well.move_hoist(6)
  expect well.bit == 23
}

test "the last pipe leaves when the bit reaches the floor, and can go back in" {
  var well = new_well()
  well.set_down(noon, 25.3)
  expect well.tally.count == 0
  expect well.pick_up(noon, 25).count_after == 1
}

test "growth during a gap is rounded to whole pipes" {
  var well = new_well()
  expect well.resume(noon, 7).fits_list
  expect well.tally.length() == 34.5
}

test "half of a short sub is no change, however it's measured" {
  pipes = pipe_list.parse("id,length\na,25\nb,0.8\nc,0.8")
  (cm, subs) = each((-41, -1), (-40, 0), (40, 0), (41, 1))
  change = Metres.units(cm)
  var well = Well(Tally(pipes, 2), 1, false, 23.8, 30)
  expect well.tally.best_fit(change, -2, 2, 1).units == 80 * subs
  recount = if each(false, true) {
    well.resume(noon, change)
  } else {
    well.pick_up(noon, change + 2)
  }

  expect recount.count_after == 2 + subs and recount.listed.units == 80 * subs
}
