import ./crew { Crew, Pace, Shift, rough_shift, test_rig }
import ./rebuilt { track_of }

fn Track.end(self) -> Position { @positions[@positions.size - 1] }

test "the bit and the count are where the crew really had them" (shift: Shift) {
  check_track(shift.work())
}

test "the bit is followed on a rough rig too" (pace: Pace, seed: u8) {
  check_track(rough_shift(pace, seed).work())
}

fn check_track(crew: Crew) {
  track = track_of(crew)
  for i, position in track.positions {
    if not crew.truths[i].is_passing { expect position.pipes == crew.truths[i].pipes }
    expect units.apart(position.bit, crew.truths[i].bit).units <= crew.noise_cm + 20
  }

  expect track.changes.all(change => change.recount.fits_list)
}

test "a day that begins in the slips has the bit where the hoist later finds it" {
  var crew = Crew()
  crew.connect(0)
  crew.drill_down()
  expect track_of(crew).positions[0].bit == 105
}

test "a day that's all in the slips has no depth to check" {
  var crew = Crew()
  crew.connect(0)
  expect track_of(crew).end() is Position { bit: 105, counted_depth: none, .. }
}

test "a day that begins in the slips, with a gap before the pick-up, starts with no depth" {
  var crew = Crew()
  crew.connect(0)
  crew.now += 1h
  crew.drill_down()
  crew.spend("idle", 1)
  track = track_of(crew)
  expect track.positions[0].counted_depth is none and track.end().counted_depth == 114
}

test "a count that's given is believed over the recorded depth" {
  var crew = Crew()
  crew.recorder_error = 9.6
  crew.spend("idle", 5)
  expect track_of(crew).end().pipes == 13
  expect track_of(crew, Rig { ..test_rig, pipes_in_hole: 12 }).end().bit == 105
  expect track_of(crew, Rig { ..test_rig, pipes_in_hole: 61 }) fails :count_beyond_list
}

test "the starting count isn't guessed from a depth that's recorded after a connection" {
  var crew = Crew()
  crew.drill_down()
  for edit reading in crew.readings { reading.recorded_depth = none }
  crew.connect(1)
  crew.drill_down()
  expect track_of(crew) fails :count_unknown
}

test "the starting count isn't guessed from a depth that's recorded after a gap" {
  var crew = Crew()
  crew.spend("idle", 5)
  for edit reading in crew.readings { reading.recorded_depth = none }
  crew.now += 1h
  crew.spend("idle", 5)
  expect track_of(crew) fails :count_unknown
}

test "heights are taken from the rig floor" {
  var crew = Crew()
  crew.spend("idle", 5)
  for edit reading in crew.readings { reading.hoist_height += 7 }
  expect track_of(crew, Rig { ..test_rig, floor_height: 7 }).end().bit == 105
}

test "pipe that's added in a gap is counted, without taking on the recorder's earlier error" {
  var crew = Crew()
  crew.spend("idle", 5)
  crew.recorder_error = each(0, 9.6, -20)
  crew.drill_down()
  crew.is_recording = false
  crew.connect(1)
  crew.drill_down()
  crew.is_recording = true
  if each(false, true) { crew.connect(1) }
  crew.spend("idle", 20)

  track = track_of(crew)
  expect track.end().pipes == crew.count and track.end().bit == crew.bit
  expect track.changes is [PipeChange { evidence: :depth_across_gap, .. }]
}

test "pipe that's added in a gap is counted, even if the depth is slow to come back" {
  var crew = Crew()
  crew.drill_down()
  crew.is_recording = false
  crew.connect(1)
  crew.now += 1m
  crew.is_recording = true
  resumed = crew.readings.size
  crew.drill_down()
  crew.spend("idle", 1)
  for edit reading in crew.readings[resumed..resumed + 5] { reading.recorded_depth = none }
  expect track_of(crew).end() is Position { bit: 123.6, pipes: 13, .. }
}

test "a recorder that restarts from 0 doesn't empty the hole" {
  var crew = Crew()
  crew.spend("idle", 5)
  crew.now += 2m
  crew.recorder_error = -105
  crew.spend("idle", 5)
  expect track_of(crew).end().pipes == 12
}

test "a day that begins with the bit at the floor has no pipe in the hole" {
  var crew = Crew { ..Crew.at_surface(), is_carried: false }
  crew.spend("out of hole", 60)
  crew.is_carried = true
  crew.hoist_to("running in", 1)
  track = track_of(crew, Rig { ..test_rig, pipes_in_hole: 3 })
  expect track.positions[0].pipes == 0 and track.end().pipes == 3
  expect track.tally.moves.map(move => move.pipe) == [0, 1, 2]
}

test "a short gap on a trip doesn't lose the stands that are removed on each side of it" {
  var crew = Crew()
  crew.drill_down()
  crew.round_trip(3)
  crew.spend("idle", 1)

  // From the end of the first connection to the start of the second.
  crew.lose_records(crew.connections[0].to - 5s, crew.connections[1].from + 5s)
  positions = track_of(crew).positions
  expect positions.map(position => position.pipes).min() == 3
}

test "an honest recorder brings the count through a gap, wherever it falls" (pace: Pace) {
  var crew = Crew(pace)
  crew.drill_down(0.1)
  crew.round_trip(3)
  crew.connect(1)
  crew.drill_down(0.1)

  from = crew.readings[0].at + 20s * each(0..55)
  crew.lose_records(from, from + each(61s, 80s, 200s))
  for i, position in track_of(crew).positions {
    if position.is_carried { expect position.pipes == crew.truths[i].pipes }
  }
}

test "a crew that latches on between two readings doesn't throw the count out" {
  var crew = Crew { ..Crew(10), count: 57, height: 1, seconds_to_latch: 1 }
  crew.bit = crew.pipes[..57].sum(pipe => pipe.length) - crew.height
  for _ in 0..18 {
    crew.hoist_to("pulling out", 29.75, 0.6)
    crew.connect(-3)
  }

  crew.hoist_to("pulling out", 10)
  crew.spend("idle", 30)
  expect track_of(crew).end() is Position { pipes: 3, bit: 18.75, .. }
}

type Pause = Int where 0 <= it <= 12
type Speed = Int where 20 <= it <= 80

// Breaking out or making up a pipe takes a while, but the other end of a connection may not.
test "the bit and the count survive a trip, however quickly the crew works the latch" (
  pace: Pace,
  pause: Pause,
  cm_per_second: Speed,
) {
  var crew = Crew(pace)
  crew.drill_down(0.1)
  crew.spend("idle", each(0..10))
  speed = Metres.units(cm_per_second)
  long_pause = each(12, 25)
  crew.seconds_to_unlatch = long_pause
  crew.seconds_to_latch = pause
  for _ in 0..3 {
    crew.hoist_to("pulling out", 29.75, speed)
    crew.connect(-3)
  }

  crew.hoist_to("pulling out", 29, speed)
  crew.hoist_to("running in", 1, speed)
  crew.seconds_to_unlatch = pause
  crew.seconds_to_latch = long_pause
  for _ in 0..3 {
    crew.connect(3)
    crew.hoist_to("running in", 1, speed)
  }

  track = track_of(crew)
  expect track.changes.all(change => change.recount.fits_list)
  for i, position in track.positions {
    expect position.pipes == crew.truths[i].pipes
    expect position.bit == crew.truths[i].bit
  }
}

// The last stand is let go with the bit at one depth, and some pipes are picked up at another.
fn bit_trip(let_go: Metres, picked_up: Metres, pipes: Int = 3, pace: Pace = 1) -> Crew {
  var crew = Crew.on_last_stand(pace)
  crew.hoist_to("pulling out", 28.75 - let_go)
  crew.change_bit(pipes, picked_up)

  // Any faster, and a single pipe may be on the hoist for a lone reading, which is a spike.
  crew.hoist_to("running in", 1, 0.3)
  crew.connect(1)
  crew.spend("idle", 30)
  crew
}

type PickUp = Int where -500 <= it <= 100
type UnderHalfAPipe = Int where -470 <= it <= 470
type FewPipes = Int where 1 <= it <= 3

test "the depth is right after a bit trip, wherever near the floor the bit is picked up" (
  picked_up_cm: PickUp,
  moved_cm: UnderHalfAPipe,
  pipes: FewPipes,
  pace: Pace,
) {
  let_go = min(Metres.units(picked_up_cm - moved_cm), 1)
  crew = bit_trip(let_go, Metres.units(picked_up_cm), pipes, pace)

  // A single pipe is too light for the test rig's usual empty load.
  track = track_of(crew, Rig { ..test_rig, empty_load: 27.0 })
  for i, position in track.positions { expect position.bit == crew.truths[i].bit }
  expect track.end().pipes == crew.count
  expect track.changes.all(change => change.recount.fits_list)
}

test "a bit that's picked up farther from the floor is taken to be where it was left" {
  (let_go, picked_up) = each((-300, -501), (-100, 101))
  crew = bit_trip(Metres.units(let_go), Metres.units(picked_up))
  track = track_of(crew)
  expect track.changes[0].recount is Recount { count_after: 3, fits_list: false, .. }
  expect track.end().bit == crew.bit + Metres.units(let_go - picked_up)
}

type LightLoad = Int where 0 <= it <= 35

test "the bit and the count are followed however light the hook load is while drilling" (
  shift: Shift,
  load: LightLoad,
) {
  var crew = shift.work()

  // The weight comes onto the bit once the hoist has had the string for longer than a spike.
  lead = 20 / shift.seconds_per_reading
  for i in lead..crew.readings.size {
    if crew.truths[i - lead..=i].all(truth => truth.doing == "drilling") {
      crew.readings[i].hook_load = F64(load + crew.rng.between(-5, 5))
    }
  }

  check_track(crew)
}

type SubLength = Int where 1 <= it <= 100
type Subs = List<SubLength> where 1 <= it.size <= 4

test "short subs are counted in and out, and don't move the bit" (subs_cm: Subs, pace: Pace) {
  var crew = Crew(pace)
  for i, cm in subs_cm { crew.pipes[crew.count + i].length = Metres.units(cm) }
  crew.spend("idle", 30)
  for change in List.filled(subs_cm.size, 1) + [-subs_cm.size] {
    crew.connect(change)
    crew.spend("idle", 30)
  }

  if each(false, true) {
    crew.lose_records(crew.connections[0].from - 5s, crew.connections[0].to)
  }

  track = track_of(crew)
  expect track.changes.all(change => change.recount.fits_list)
  for i, position in track.positions {
    expect position.pipes == crew.truths[i].pipes and position.bit == 105
  }
}

type GapSeconds = Int where 31 <= it <= 600
type Gaps = List<GapSeconds> where 1 <= it.size <= 3

test "gaps since the string was carried allow 0.5 m a second, and 30 m an end in the slips" (
  earlier_gap: GapSeconds,
  gaps: Gaps,
) {
  (begins_carried, ends_carried) = (each(false, true), each(false, true))

  // From this depth, no change that's tried leads to 0, which has a rule of its own.
  var crew = Crew { ..Crew(), bit: 105.25, height: 9.75 }
  crew.spend("idle", 20)
  crew.now += 1s * earlier_gap
  crew.spend("idle", 20)
  var allowed_cm = 0
  for i, seconds in gaps {
    crew.is_carried = i == 0 and begins_carried
    crew.spend("idle", 20)
    if not crew.is_carried { allowed_cm += 3000 }
    crew.now += 1s * (seconds - 1)
    allowed_cm += 50 * seconds
    crew.is_carried = i == gaps.size - 1 and ends_carried
    if not crew.is_carried {
      crew.spend("in slips", 20)
      allowed_cm += 3000
    }
  }

  excess_cm = each(0, 1)
  crew.recorder_error = Metres.units(each(1, -1) * (allowed_cm + excess_cm))
  crew.is_carried = true
  crew.spend("idle", 20)
  expect (track_of(crew).end().pipes == crew.count) == (excess_cm > 0)
}

test "each string is followed by its own list" (pace: Pace, seed: u8) {
  var crew = Crew(pace, seed: seed)
  for _ in 0..2 {
    crew.change_string()
    crew.drill_down(0.1)
  }

  check_track(crew)
}

test "pipe that's run in a gap is counted by the new list" (pace: Pace, seed: u8) {
  var crew = Crew(pace, seed: seed)
  crew.change_string()
  out = crew.truths.find_last_where(truth => truth.doing == "out of hole") else panic("it came out")
  crew.lose_records(crew.readings[out].at, crew.now - 30s)
  check_track(crew)
}

test "--in-hole counts in the first list" {
  var crew = Crew()
  crew.spend("idle", 5)
  crew.earlier_strings.push(copy crew.pipes[..12])
  expect track_of(crew, Rig { ..test_rig, pipes_in_hole: 13 }) fails :count_beyond_list
}

test "a day that begins out of the hole makes its first bit run with the first list" {
  var crew = Crew { ..Crew.at_surface(), is_carried: false }
  crew.spend("out of hole", 60)
  crew.is_carried = true
  crew.hoist_to("running in", 1)
  crew.restack()
  expect track_of(crew, Rig { ..test_rig, pipes_in_hole: each(none, some(3)) }).end()
    is Position { list: 0, pipes: 3, .. }
}

// Hangs this many pipes from the hoist with the bit at this depth, where the recorder stops at 0.
fn Crew.hang(edit self, pipes: Int, bit: Metres) {
  @count = pipes
  @bit = bit
  @height = @pipes[..pipes].sum(pipe => pipe.length) - bit
  @recorder_error = max(-bit, 0)
  @is_carried = true
  @spend("idle", 20)
}

// Any higher, and one more pipe might leave the bit within the tolerance of the floor too.
type AboveFloor = Int where 0 <= it <= 844
type InHole = Int where 1 <= it <= 20

test "a recorder that stops at 0 brings the count through a gap, with the bit on either side" (
  above_cm: AboveFloor,
  hanging: FewPipes,
  in_hole: InHole,
  pace: Pace,
) {
  at_surface = (Int(hanging), -Metres.units(above_cm))
  down_hole = (Int(in_hole), Crew().pipes[..in_hole].sum(pipe => pipe.length) - 2)
  (before, after) = each((at_surface, down_hole), (down_hole, at_surface))
  var crew = Crew(pace)
  crew.hang(before.0, before.1)
  crew.is_carried = each(true, false)
  crew.spend("idle", 20)
  crew.now += 10m
  crew.hang(after.0, after.1)

  // A single pipe is too light for the test rig's usual empty load.
  track = track_of(crew, Rig { ..test_rig, empty_load: 27.0, pipes_in_hole: before.0 })
  expect track.end().pipes == crew.count and track.end().bit == crew.bit
}

// The count after a gap of this length, from 3 pipes and then with the hoist at this height. The
// first pipes add up to 9.60, 19.05 and 28.75 m.
fn count_across(gap: Duration, bit: Metres, depths: (Metres, Metres), height: Metres) -> Int {
  var crew = Crew()
  crew.hang(3, bit)
  crew.now += gap - 1s
  crew.height = height
  crew.spend("idle", 20)
  for i, edit reading in crew.readings {
    reading.recorded_depth = if i < 20 { depths.0 } else { depths.1 }
  }

  track_of(crew, Rig { ..test_rig, pipes_in_hole: 3 }).end().pipes
}

test "a 0 after a gap counts the most pipes that leave the bit within the tolerance" {
  expect count_across(10m, 20, (20, 0), 18.05) == 2
  expect count_across(10m, 20, (20, 0), 18.04) == 1
  expect count_across(10m, 20, (20, 0), each(8.59, -2)) == 0
}

test "a 0 on both sides of a gap goes by the hoist's travel" {
  expect count_across(10m, -6, (0, 0), 34.75) == 3
  expect count_across(10m, -6, (0, 0), 25.05) == 2
  expect count_across(10m, 20, (0, 0), 8.75) == 3
}

test "a 0 before a gap is still the recorder's error if the bit was in the hole" {
  expect count_across(10m, 20, (0, 2), 6.75) == 3
}

test "a 0 on one side of a gap doesn't make an impossible change believable" {
  expect count_across(39s, 20, (20, 0), 16) == 1
  expect count_across(38s, 20, (20, 0), 16) == 3
  expect count_across(39s, -6, (0, 40), 7.8) == 5
  expect count_across(38s, -6, (0, 40), 7.8) == 3
}
