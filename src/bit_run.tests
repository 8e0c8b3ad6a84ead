import ./crew { Crew }
import ./rebuilt { track_of }

// Lowers the bit to this depth, and brings it back.
fn dip(edit crew: Crew, depth: Metres) {
  crew.spend("idle", 20)
  crew.hoist_to("running in", 28.75 - depth)
  crew.hoist_to("pulling out", 28.75)
  crew.spend("idle", 20)
}

fn let_go(edit crew: Crew) {
  crew.is_carried = false
  crew.spend("in slips", 20)
  crew.is_carried = true
}

test "a bit run lasts from the first loaded reading to the first empty one at the surface" {
  var crew = Crew.at_surface()
  let_go(edit crew)
  dip(edit crew, 20)
  last = crew.readings.size
  crew.now += each(0s, 1h)
  let_go(edit crew)
  expect track_of(crew).bit_runs == [BitRun { first: 20, last, deepest: 20 }]
}

test "the bit has to get deeper than the tolerance" {
  (cm, runs) = each((100, 0), (101, 1))
  var crew = Crew.at_surface()
  dip(edit crew, Metres.units(cm))
  if each(false, true) { let_go(edit crew) }
  expect track_of(crew).bit_runs.size == runs
}

test "a bit that comes to the surface and isn't let go is still on its run" {
  var crew = Crew.at_surface()
  dip(edit crew, 20)
  dip(edit crew, 10)
  expect track_of(crew).bit_runs == [BitRun { first: 0, last: crew.readings.size - 1, deepest: 20 }]
}

test "a string that's in the slips at both ends of the records is on its run throughout" {
  var crew = Crew()
  let_go(edit crew)
  crew.now += each(0s, 1h)
  crew.spend("idle", each(0, 20))
  let_go(edit crew)
  expect track_of(crew).bit_runs
    == [BitRun { first: 0, last: crew.readings.size - 1, deepest: 105 }]
}

test "a string that comes out in a gap ends no bit run" {
  var crew = Crew()
  crew.spend("idle", 20)
  crew = Crew { ..crew, now: crew.now + 1h, count: 3, bit: 0, height: 28.75 }
  let_go(edit crew)
  dip(edit crew, 20)
  expect track_of(crew).bit_runs
    == [BitRun { first: 0, last: crew.readings.size - 1, deepest: 105 }]
}
