import ./crew { Crew, FewPipes, Pace, Shift, rough_shift, test_rig }
import ./rebuilt { end_of, track_of }

test "the bit and the count are where the crew really had them" (shift: Shift) {
  check_track(shift.work())
}

test "the bit is followed on a rough rig too" (pace: Pace, seed: u8) {
  check_track(rough_shift(pace, seed).work())
}

fn check_track(crew: Crew) {
  track = track_of(crew)
  for i, position in track.positions {
    if not crew.truths[i].is_passing { expect position.pipes == crew.truths[i].pipes }
    expect units.apart(position.bit, crew.truths[i].bit).units <= crew.noise_cm + 20
  }

  expect track.changes.all(change => change.recount.fits_list)
}

test "a day that begins in the slips has the bit where the hoist later finds it" {
  var crew = Crew()
  crew.connect(0)
  crew.drill_down()
  expect track_of(crew).positions[0].bit == 105
}

test "a day that's all in the slips has no depth to check" {
  var crew = Crew()
  crew.connect(0)
  expect end_of(track_of(crew)) is Position { bit: 105, counted_depth: none, .. }
}

test "a day that begins in the slips, with a gap before the pick-up, starts with no depth" {
  var crew = Crew()
  crew.connect(0)
  crew.now += 1h
  crew.drill_down()
  crew.spend("idle", 1)
  track = track_of(crew)
  expect track.positions[0].counted_depth is none and end_of(track).counted_depth == 114
}

test "a count that's given is believed over the recorded depth" {
  var crew = Crew()
  crew.recorder_error = 9.6
  crew.spend("idle", 5)
  expect end_of(track_of(crew)).pipes == 13
  expect end_of(track_of(crew, Rig { ..test_rig, pipes_in_hole: 12 })).bit == 105
  expect track_of(crew, Rig { ..test_rig, pipes_in_hole: 61 }) fails :count_beyond_list
}

test "the starting count isn't guessed from a depth that's recorded after a connection" {
  var crew = Crew()
  crew.drill_down()
  for edit reading in crew.readings { reading.recorded_depth = none }
  crew.connect(1)
  crew.drill_down()
  expect track_of(crew) fails :count_unknown
}

test "the starting count isn't guessed from a depth that's recorded after a gap" {
  var crew = Crew()
  crew.spend("idle", 5)
  for edit reading in crew.readings { reading.recorded_depth = none }
  crew.now += 1h
  crew.spend("idle", 5)
  expect track_of(crew) fails :count_unknown
}

test "heights are taken from the rig floor" {
  var crew = Crew()
  crew.spend("idle", 5)
  for edit reading in crew.readings { reading.hoist_height += 7 }
  expect end_of(track_of(crew, Rig { ..test_rig, floor_height: 7 })).bit == 105
}

test "a day that begins with the bit at the floor has no pipe in the hole" {
  var crew = Crew { ..Crew.at_surface(), is_carried: false }
  crew.spend("out of hole", 60)
  crew.is_carried = true
  crew.hoist_to("running in", 1)
  track = track_of(crew, Rig { ..test_rig, pipes_in_hole: 3 })
  expect track.positions[0].pipes == 0 and end_of(track).pipes == 3
  expect track.tally.moves.map(move => move.pipe) == [0, 1, 2]
}

test "a crew that latches on between two readings doesn't throw the count out" {
  var crew = Crew { ..Crew(10), count: 57, height: 1, seconds_to_latch: 1 }
  crew.bit = crew.pipes[..57].sum(pipe => pipe.length) - crew.height
  for _ in 0..18 {
    crew.hoist_to("pulling out", 29.75, 0.6)
    crew.connect(-3)
  }

  crew.hoist_to("pulling out", 10)
  crew.spend("idle", 30)
  expect end_of(track_of(crew)) is Position { pipes: 3, bit: 18.75, .. }
}

type Pause = Int where 0 <= it <= 12
type Speed = Int where 20 <= it <= 80

// Breaking out or making up a pipe takes a while, but the other end of a connection may not.
test "the bit and the count survive a trip, however quickly the crew works the latch" (
  pace: Pace,
  pause: Pause,
  cm_per_second: Speed,
) {
  var crew = Crew(pace)
  crew.drill_down(0.1)
  crew.spend("idle", each(0..10))
  speed = Metres.units(cm_per_second)
  long_pause = each(12, 25)
  crew.seconds_to_unlatch = long_pause
  crew.seconds_to_latch = pause
  for _ in 0..3 {
    crew.hoist_to("pulling out", 29.75, speed)
    crew.connect(-3)
  }

  crew.hoist_to("pulling out", 29, speed)
  crew.hoist_to("running in", 1, speed)
  crew.seconds_to_unlatch = pause
  crew.seconds_to_latch = long_pause
  for _ in 0..3 {
    crew.connect(3)
    crew.hoist_to("running in", 1, speed)
  }

  track = track_of(crew)
  expect track.changes.all(change => change.recount.fits_list)
  for i, position in track.positions {
    expect position.pipes == crew.truths[i].pipes
    expect position.bit == crew.truths[i].bit
  }
}

// The last stand is let go with the bit at one depth, and some pipes are picked up at another.
fn bit_trip(let_go: Metres, picked_up: Metres, pipes: Int = 3, pace: Pace = 1) -> Crew {
  var crew = Crew.on_last_stand(pace)
  crew.hoist_to("pulling out", 28.75 - let_go)
  crew.change_bit(pipes, picked_up)

  // Any faster, and a single pipe may be on the hoist for a lone reading, which is a spike.
  crew.hoist_to("running in", 1, 0.3)
  crew.connect(1)
  crew.spend("idle", 30)
  crew
}

type PickUp = Int where -500 <= it <= 100
type UnderHalfAPipe = Int where -470 <= it <= 470

test "the depth is right after a bit trip, wherever near the floor the bit is picked up" (
  picked_up_cm: PickUp,
  moved_cm: UnderHalfAPipe,
  pipes: FewPipes,
  pace: Pace,
) {
  let_go = min(Metres.units(picked_up_cm - moved_cm), 1)
  crew = bit_trip(let_go, Metres.units(picked_up_cm), pipes, pace)

  // A single pipe is too light for the test rig's usual empty load.
  track = track_of(crew, Rig { ..test_rig, empty_load: 27.0 })
  for i, position in track.positions { expect position.bit == crew.truths[i].bit }
  expect end_of(track).pipes == crew.count
  expect track.changes.all(change => change.recount.fits_list)
}

test "a bit that's picked up farther from the floor is taken to be where it was left" {
  (let_go, picked_up) = each((-300, -501), (-100, 101))
  crew = bit_trip(Metres.units(let_go), Metres.units(picked_up))
  track = track_of(crew)
  expect track.changes[0].recount is Recount { count_after: 3, fits_list: false, .. }
  expect end_of(track).bit == crew.bit + Metres.units(let_go - picked_up)
}

type LightLoad = Int where 0 <= it <= 35

test "the bit and the count are followed however light the hook load is while drilling" (
  shift: Shift,
  load: LightLoad,
) {
  var crew = shift.work()

  // The weight comes onto the bit once the hoist has had the string for longer than a spike.
  lead = 20 / shift.seconds_per_reading
  for i in lead..crew.readings.size {
    if crew.truths[i - lead..=i].all(truth => truth.doing == "drilling") {
      crew.readings[i].hook_load = F64(load + crew.rng.between(-5, 5))
    }
  }

  check_track(crew)
}

type SubLength = Int where 1 <= it <= 100
type Subs = List<SubLength> where 1 <= it.size <= 4

test "short subs are counted in and out, and don't move the bit" (subs_cm: Subs, pace: Pace) {
  var crew = Crew(pace)
  for i, cm in subs_cm { crew.pipes[crew.count + i].length = Metres.units(cm) }
  crew.spend("idle", 30)
  for change in List.filled(subs_cm.size, 1) + [-subs_cm.size] {
    crew.connect(change)
    crew.spend("idle", 30)
  }

  if each(false, true) {
    crew.lose_records(crew.connections[0].from - 5s, crew.connections[0].to)
  }

  track = track_of(crew)
  expect track.changes.all(change => change.recount.fits_list)
  for i, position in track.positions {
    expect position.pipes == crew.truths[i].pipes and position.bit == 105
  }
}

test "each string is followed by its own list" (pace: Pace, seed: u8) {
  var crew = Crew(pace, seed: seed)
  for _ in 0..2 {
    crew.change_string()
    crew.drill_down(0.1)
  }

  check_track(crew)
}

test "pipe that's run in a gap is counted by the new list" (pace: Pace, seed: u8) {
  var crew = Crew(pace, seed: seed)
  crew.change_string()
  out = crew.truths.find_last_where(truth => truth.doing == "out of hole") else panic("it came out")
  crew.lose_records(crew.readings[out].at, crew.now - 30s)
  check_track(crew)
}

test "--in-hole counts in the first list" {
  var crew = Crew()
  crew.spend("idle", 5)
  crew.earlier_strings.push(copy crew.pipes[..12])
  expect track_of(crew, Rig { ..test_rig, pipes_in_hole: 13 }) fails :count_beyond_list
}

test "a day that begins out of the hole makes its first bit run with the first list" {
  var crew = Crew { ..Crew.at_surface(), is_carried: false }
  crew.spend("out of hole", 60)
  crew.is_carried = true
  crew.hoist_to("running in", 1)
  crew.restack()
  rig = Rig { ..test_rig, pipes_in_hole: each(none, some(3)) }
  expect end_of(track_of(crew, rig)) is Position { list: 0, pipes: 3, .. }
}
