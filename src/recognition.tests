import ./crew { Crew, Hook, Pace, Shift, Stands, rough_shift, test_rig }
import ./rebuilt { track_of }
import ./units { Metres }

fn activities_of(crew: Crew) -> List<Activity> {
  recognize(crew.readings, track_of(crew).positions, test_rig)
}

fn story(crew: Crew) -> Text {
  var activities = activities_of(crew)
  activities.dedup()
  activities.map(activity => activity.label).join(", ")
}

test "the activities are what the crew did, to within 20 s of each change" (shift: Shift) {
  check_activities(shift)
}

test "the activities are recognized on a rough rig too" (pace: Pace, seed: u8) {
  check_activities(rough_shift(pace, seed))
}

test "a load that flickers as it passes to the slips isn't a second spell in them" {
  check_activities(rough_shift(6, 177))
}

fn check_activities(shift: Shift) {
  crew = shift.work()
  reach = 20 / shift.seconds_per_reading
  for i, activity in activities_of(crew) {
    nearby = crew.truths[max(i - reach, 0)..min(i + reach + 1, crew.truths.size)]
    expect nearby.map(truth => truth.doing).has(activity.label)
  }
}

test "drilling at 2 m an hour with a noisy sensor is one activity" {
  var crew = Crew(noise_cm: 2, seed: each(0..10))
  crew.is_pumping = true
  crew.is_rotating = true
  for _ in 0..200 {
    crew.hoist_to("drilling", crew.height - 0.01)
    crew.spend("drilling", 17)
  }

  expect activities_of(crew)[120..3480].all(activity => activity == :drilling)
}

test "a noisy sensor alone neither drills nor trips" {
  var crew = Crew(noise_cm: 4, seed: each(0..10))
  crew.circulate(600)
  crew.spend("idle", 600)
  expect story(crew) == "circulating, idle"
}

test "lifting off the bottom and washing back down isn't drilling" {
  var crew = Crew()
  crew.is_pumping = true
  crew.hoist_to("slide drilling", 8, 0.02)
  crew.hoist_to("circulating", 11)
  crew.drill_down(0.1)
  expect story(crew) == "slide drilling, circulating, drilling"
}

test "a trip to the surface and back" {
  var crew = Crew()
  crew.drill_down()
  for stand in 0..4 {
    crew.hoist_to("pulling out", 29.75)
    crew.connect(if stand < 3 { -3 } else { 0 })
  }

  crew.hoist_to("running in", 1)
  expect story(crew).ends_with("removing pipe, pulling out, out of hole, running in")
}

test "a gap is unknown, and leaves the connection around it untimed" {
  var crew = Crew()
  crew.drill_down()
  crew.connect(0)
  crew.now += 5m
  crew.connect(1)
  crew.drill_down()
  expect story(crew) == "drilling, in slips, unknown, in slips, drilling"
}

test "without the pump's flow, only the empty hoist's work is known" {
  var crew = Crew()
  crew.drill_down()
  crew.connect(1)
  crew.drill_down()
  for edit reading in crew.readings { reading.pump_flow = none }
  expect story(crew) == "unknown, adding pipe, unknown"
}

test "noise leaves no slivers of other work at the end of drilling" {
  var crew = Crew(noise_cm: 1)
  crew.drill_down()
  crew.connect(1)
  crew.drill_down()
  crew.circulate(400)
  expect story(crew) == "drilling, adding pipe, drilling, circulating"
}

test "noise doesn't prolong a move" {
  shift = Shift { jobs: [:trip(2)], seconds_per_reading: 3, noise_cm: 2, hook: Hook {}, seed: 0 }
  crew = shift.work()
  expect activities_of(crew).last_items(64).all(activity => activity == :idle)
}

test "working the pipe is circulating, and pumping it out of the hole is pulling out" {
  var crew = Crew(each(1, 5))
  crew.drill_down()
  crew.is_pumping = true
  crew.hoist_to("circulating", 20)
  crew.hoist_to("circulating", 2)
  crew.hoist_to("pulling out", 29.75)
  crew.spend("pulling out", 15)
  crew.connect(-3)
  crew.circulate(100)
  expect story(crew) == "drilling, circulating, pulling out, removing pipe, circulating"
}

test "fluid can be circulated with the string in the slips" {
  var crew = Crew()
  crew.drill_down()
  crew.is_carried = false
  crew.spend("in slips", 100)
  crew.circulate(100)
  expect story(crew) == "drilling, in slips, circulating"
}

test "rotation that starts between two readings doesn't show as slide drilling" {
  var crew = Crew(10)
  crew.circulate(61)
  crew.drill_down()
  expect story(crew) == "circulating, drilling"
}

test "drilling without a record of rotation isn't called slide drilling" {
  var crew = Crew()
  crew.drill_down()
  for edit reading in crew.readings { reading.rotation = none }
  expect story(crew) == "drilling"
}

test "drilling is still drilling if the string turns in short bursts" {
  var crew = Crew()
  crew.is_pumping = true
  for burst in 0..20 {
    crew.is_rotating = burst % 2 == 0
    for _ in 0..5 {
      crew.hoist_to("drilling", crew.height - 0.01)
      crew.spend("drilling", 3)
    }
  }

  expect activities_of(crew)[60..340].all(activity => activity is :drilling | :sliding)
}

test "drilling is still drilling if the pump's flow drops out of a row now and then" {
  var crew = Crew()
  crew.drill_down(0.01)
  flow: F64? = each(none, 0.0)
  for i in 0..crew.readings.size by 8 { crew.readings[i].pump_flow = flow }
  expect not activities_of(crew)[60..840].has(:circulating)
}

type Seconds = Int where 1 <= it <= 30
type Dropout = no | blank | zero

// A stretch of drilling, which may begin with a reading that has lost the pump's flow.
data Stretch { seconds: Seconds, is_rotating: Bool, dropout: Dropout }

test "steady progress is drilling, however it's broken up" (
  stretches: List<Stretch>,
  seconds_per_cm: Pace,
) {
  pattern = stretches + [Stretch { seconds: 10, is_rotating: true, dropout: :no }]
  var crew = Crew()
  crew.is_pumping = true
  while crew.bit < 106 {
    for stretch in pattern.last_items(8) {
      crew.is_rotating = stretch.is_rotating
      first = crew.readings.size
      for _ in 0..stretch.seconds + 10 {
        crew.spend("drilling", 1)
        if crew.readings.size % seconds_per_cm == 0 {
          crew.height -= 0.01
          crew.bit += 0.01
        }
      }

      match stretch.dropout {
        :no => {}
        :blank => crew.readings[first].pump_flow = none
        :zero => crew.readings[first].pump_flow = 0.0
      }
    }
  }

  // At either end, it takes 0.1 m to tell drilling from noise, and a piece may be as long again.
  for i, activity in activities_of(crew) {
    if 105.2 <= crew.truths[i].bit <= crew.bit - 0.2 and crew.readings[i].pump_flow is not none {
      expect activity is :drilling | :sliding
    }
  }
}

test "the last stand is pulled out with the pumps on, as the others are" {
  var crew = Crew { ..Crew.on_last_stand(), is_pumping: true }
  crew.hoist_to("pulling out", 28.75)
  crew.connect(0)
  expect story(crew) == "pulling out, out of hole"
}

test "every lift on the way to the surface is pulling out" (
  stands: Stands,
  pace: Pace,
  is_pumping: [Bool; 4],
  blank_every: Pace?,
) {
  var crew = Crew { ..Crew(pace), count: 3 * (stands + 1), height: 1 }
  crew.bit = crew.pipes[..crew.count].sum(pipe => pipe.length) - crew.height
  crew.circulate(120)
  for stand in 0..=stands {
    crew.is_pumping = is_pumping[stand]
    crew.hoist_to("pulling out", if stand < stands { 29.75 } else { 28.75 }, 0.3)
    crew.is_pumping = false
    crew.connect(if stand < stands { -3 } else { 0 })
  }

  for i, edit reading in crew.readings {
    if blank_every is some(rows) and i % (rows + 1) == 0 { reading.pump_flow = none }
  }

  for i, activity in activities_of(crew) {
    if crew.readings[i].pump_flow is none { continue }
    if crew.truths[i].doing == "pulling out" { expect activity == :pulling_out }
    if i * pace < 100 { expect activity == :circulating }
  }
}

test "a string that went back in during a gap is no longer out of the hole" {
  var crew = Crew.on_last_stand()
  crew.hoist_to("pulling out", 28.75)
  crew.connect(0)
  crew.is_recording = false
  crew.hoist_to("running in", 1)
  crew.now += 1h
  crew.is_recording = true
  crew.is_carried = false
  crew.spend("in slips", 100)
  crew.circulate(100)
  for i in crew.readings.size - 150..crew.readings.size by 7 {
    crew.readings[i].recorded_depth = none
  }

  expect story(crew) == "pulling out, out of hole, unknown, in slips, circulating"
}

test "a string that stayed out during a gap is still out of the hole" {
  var crew = Crew.on_last_stand()
  crew.hoist_to("pulling out", 28.75)
  crew.connect(0)
  crew.now += 1h
  crew.connect(0)
  expect story(crew) == "pulling out, out of hole, unknown, out of hole"
}

test "a lift isn't idling if every other row lacks the pump's flow" {
  var crew = Crew()
  crew.hoist_to("pulling out", 29.75, 0.3)
  for i in 0..crew.readings.size by 2 { crew.readings[i].pump_flow = none }
  expect not activities_of(crew).has(:idle)
}

test "picking up the bit at another height doesn't hide the move that follows" {
  var crew = Crew.on_last_stand()
  crew.hoist_to("pulling out", 28.75)
  crew.change_bit(3, -3)
  crew.hoist_to("running in", 28.75)
  crew.spend("idle", 100)
  expect story(crew) == "pulling out, out of hole, running in, idle"
}

test "the sign of the rotation makes no difference" (shift: Shift) {
  var crew = shift.work()
  forward = activities_of(crew)
  for edit reading in crew.readings { reading.rotation = reading.rotation.map(rate => -rate) }
  expect activities_of(crew) == forward
}

// The string goes to this height above where it began, and waits there.
data Bob { cm: SlightMove, seconds: Seconds }
type SlightMove = Int where 0 <= it <= 49

test "slight moves before pumping out are circulating, however often they're repeated" (
  bobs: List<Bob>,
  pace: Pace,
  does_creep_up: Bool,
) {
  check_bobs(bobs, pace, does_creep_up)
}

test "creeping up by 0.5 m in steps too slight to show as moves is still circulating" {
  check_bobs([Bob { cm: 1, seconds: 20 }] + List.filled(7, Bob { cm: 7, seconds: 20 }), 1, true)
}

fn check_bobs(bobs: List<Bob>, pace: Pace, does_creep_up: Bool) {
  var crew = Crew { ..Crew(pace), is_pumping: true }
  crew.spend("circulating", 10)
  for _ in 0..3 {
    for bob in bobs.first_items(8) + [Bob { cm: 20, seconds: 20 }] {
      // Steps the same way are only separate moves if the readings show a stop between them.
      crew.hoist_to(
        "circulating",
        Metres.units(bob.cm) + if does_creep_up { crew.height } else { 10 },
      )
      crew.spend("circulating", if does_creep_up { max(bob.seconds, 20) } else { bob.seconds })
    }
  }

  lifted_at = crew.now
  crew.hoist_to("pulling out", 29.75)
  crew.connect(-3)
  crew.spend("circulating", 20)
  for i, activity in activities_of(crew) {
    if crew.readings[i].at < lifted_at - 10s { expect activity == :circulating }
    if crew.truths[i].doing == "pulling out" { expect activity == :pulling_out }
  }
}

test "slight moves into the slips don't end a lift, unless they last over 30 s" {
  var crew = Crew { ..Crew(10), is_pumping: true }
  crew.hoist_to("pulling out", 30)
  step: Metres = each(0.4, -0.4)
  for rise in [-0.4, 0, step] { crew.move_between_readings(rise) }
  is_long = each(false, true)
  if is_long { crew.move_between_readings(0) }
  crew.connect(-3)
  crew.spend("circulating", 20)
  expect activities_of(crew)[0] == if is_long { :circulating } else { :pulling_out }
}

fn Crew.move_between_readings(edit self, rise: Metres) {
  @spend("circulating", @seconds_per_reading)
  @height += rise
  @bit -= rise
}
