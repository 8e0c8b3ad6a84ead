import ./crew { Crew, FewPipes, Pace, test_rig }
import ./rebuilt { end_of, track_of }
import ./rig { Rig }
import ./tracking { PipeChange, Position }

test "pipe that's added in a gap is counted, without taking on the recorder's earlier error" {
  var crew = Crew()
  crew.spend("idle", 5)
  crew.recorder_error = each(0, 9.6, -20)
  crew.drill_down()
  crew.is_recording = false
  crew.connect(1)
  crew.drill_down()
  crew.is_recording = true
  if each(false, true) { crew.connect(1) }
  crew.spend("idle", 20)

  track = track_of(crew)
  expect end_of(track).pipes == crew.count and end_of(track).bit == crew.bit
  expect track.changes is [PipeChange { evidence: :depth_across_gap, .. }]
}

test "pipe that's added in a gap is counted, even if the depth is slow to come back" {
  var crew = Crew()
  crew.drill_down()
  crew.is_recording = false
  crew.connect(1)
  crew.now += 1m
  crew.is_recording = true
  resumed = crew.readings.size
  crew.drill_down()
  crew.spend("idle", 1)
  for edit reading in crew.readings[resumed..resumed + 5] { reading.recorded_depth = none }
  expect end_of(track_of(crew)) is Position { bit: 123.6, pipes: 13, .. }
}

test "a recorder that restarts from 0 doesn't empty the hole" {
  var crew = Crew()
  crew.spend("idle", 5)
  crew.now += 2m
  crew.recorder_error = -105
  crew.spend("idle", 5)
  expect end_of(track_of(crew)).pipes == 12
}

test "a short gap on a trip doesn't lose the stands that are removed on each side of it" {
  var crew = Crew()
  crew.drill_down()
  crew.round_trip(3)
  crew.spend("idle", 1)

  // From the end of the first connection to the start of the second.
  crew.lose_records(crew.connections[0].to - 5s, crew.connections[1].from + 5s)
  positions = track_of(crew).positions
  expect positions.map(position => position.pipes).min() == 3
}

test "an honest recorder brings the count through a gap, wherever it falls" (pace: Pace) {
  var crew = Crew(pace)
  crew.drill_down(0.1)
  crew.round_trip(3)
  crew.connect(1)
  crew.drill_down(0.1)

  from = crew.readings[0].at + 20s * each(0..55)
  crew.lose_records(from, from + each(61s, 80s, 200s))
  for i, position in track_of(crew).positions {
    if position.is_carried { expect position.pipes == crew.truths[i].pipes }
  }
}

type GapSeconds = Int where 31 <= it <= 600
type Gaps = List<GapSeconds> where 1 <= it.size <= 3

test "gaps since the string was carried allow 0.5 m a second, and 30 m an end in the slips" (
  earlier_gap: GapSeconds,
  gaps: Gaps,
) {
  (begins_carried, ends_carried) = (each(false, true), each(false, true))

  // From this depth, no change that's tried leads to 0, which has a rule of its own.
  var crew = Crew { ..Crew(), bit: 105.25, height: 9.75 }
  crew.spend("idle", 20)
  crew.now += 1s * earlier_gap
  crew.spend("idle", 20)
  var allowed_cm = 0
  for i, seconds in gaps {
    crew.is_carried = i == 0 and begins_carried
    crew.spend("idle", 20)
    if not crew.is_carried { allowed_cm += 3000 }
    crew.now += 1s * (seconds - 1)
    allowed_cm += 50 * seconds
    crew.is_carried = i == gaps.size - 1 and ends_carried
    if not crew.is_carried {
      crew.spend("in slips", 20)
      allowed_cm += 3000
    }
  }

  excess_cm = each(0, 1)
  crew.recorder_error = Metres.units(each(1, -1) * (allowed_cm + excess_cm))
  crew.is_carried = true
  crew.spend("idle", 20)
  expect (end_of(track_of(crew)).pipes == crew.count) == (excess_cm > 0)
}

// Hangs this many pipes from the hoist with the bit at this depth, where the recorder stops at 0.
fn Crew.hang(edit self, pipes: Int, bit: Metres) {
  @count = pipes
  @bit = bit
  @height = @pipes[..pipes].sum(pipe => pipe.length) - bit
  @recorder_error = max(-bit, 0)
  @is_carried = true
  @spend("idle", 20)
}

// Any higher, and one more pipe might leave the bit within the tolerance of the floor too.
type AboveFloor = Int where 0 <= it <= 844
type InHole = Int where 1 <= it <= 20

test "a recorder that stops at 0 brings the count through a gap, with the bit on either side" (
  above_cm: AboveFloor,
  hanging: FewPipes,
  in_hole: InHole,
  pace: Pace,
) {
  at_surface = (Int(hanging), -Metres.units(above_cm))
  down_hole = (Int(in_hole), Crew().pipes[..in_hole].sum(pipe => pipe.length) - 2)
  (before, after) = each((at_surface, down_hole), (down_hole, at_surface))
  var crew = Crew(pace)
  crew.hang(before.0, before.1)
  crew.is_carried = each(true, false)
  crew.spend("idle", 20)
  crew.now += 10m
  crew.hang(after.0, after.1)

  // A single pipe is too light for the test rig's usual empty load.
  track = track_of(crew, Rig { ..test_rig, empty_load: 27.0, pipes_in_hole: before.0 })
  expect end_of(track).pipes == crew.count and end_of(track).bit == crew.bit
}

// The count after a gap of this length, from 3 pipes and then with the hoist at this height. The
// first pipes add up to 9.60, 19.05 and 28.75 m.
fn count_across(gap: Duration, bit: Metres, depths: (Metres, Metres), height: Metres) -> Int {
  var crew = Crew()
  crew.hang(3, bit)
  crew.now += gap - 1s
  crew.height = height
  crew.spend("idle", 20)
  for i, edit reading in crew.readings {
    reading.recorded_depth = if i < 20 { depths.0 } else { depths.1 }
  }

  end_of(track_of(crew, Rig { ..test_rig, pipes_in_hole: 3 })).pipes
}

test "a 0 after a gap counts the most pipes that leave the bit within the tolerance" {
  expect count_across(10m, 20, (20, 0), 18.05) == 2
  expect count_across(10m, 20, (20, 0), 18.04) == 1
  expect count_across(10m, 20, (20, 0), each(8.59, -2)) == 0
}

test "a 0 on both sides of a gap goes by the hoist's travel" {
  expect count_across(10m, -6, (0, 0), 34.75) == 3
  expect count_across(10m, -6, (0, 0), 25.05) == 2
  expect count_across(10m, 20, (0, 0), 8.75) == 3
}

test "a 0 before a gap is still the recorder's error if the bit was in the hole" {
  expect count_across(10m, 20, (0, 2), 6.75) == 3
}

test "a 0 on one side of a gap doesn't make an impossible change believable" {
  expect count_across(39s, 20, (20, 0), 16) == 1
  expect count_across(38s, 20, (20, 0), 16) == 3
  expect count_across(39s, -6, (0, 40), 7.8) == 5
  expect count_across(38s, -6, (0, 40), 7.8) == 3
}
