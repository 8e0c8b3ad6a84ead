import ./crew { Crew, Pace, Shift, Twitch, nonsense, rough_shift }
import ./drilling { Drilling }
import ./rebuilt { day_of, entry, first_run, story }
import ./units { Distance, Metres }

test "each connection is timed from slips to slips" (shift: Shift) { check_connections(shift) }

test "connections are timed on a rough rig too" (pace: Pace, seed: u8) {
  check_connections(rough_shift(pace, seed))
}

// A connection begins and ends while the weight is passing, so if that takes no time, it's exact.
fn check_connections(shift: Shift) {
  crew = shift.work()
  connections = day_of(crew).connections
  expect connections.size == crew.connections.size
  pace = 1s * shift.seconds_per_reading
  transfer = 1s * shift.hook.transfer_seconds
  for i, real in crew.connections {
    span = connections[i].span
    expect span.activity.label == real.doing
    expect real.from <= span.from < real.from + transfer + pace
    expect real.to - transfer <= span.to < real.to + pace
    expect connections[i].after.pipes == real.pipes
  }
}

test "the log's depths keep the rules, whatever the sensors say" (twitches: List<Twitch>) {
  day = day_of(nonsense(twitches))
  expect day.period.duration() >= 24h
  for span in day.log {
    start = day.depths_at(span.from) else continue
    end = day.depths_at(span.to) else continue
    expect start.hole <= end.hole and end.bit <= end.hole
    if span.activity.is_hoist_empty { expect start.bit == end.bit }
  }
}

test "after a gap, the log gives no depth until the hoist finds the string again" {
  var crew = Crew()
  crew.spend("idle", 60)
  crew.is_recording = false
  crew.drill_down()
  crew.is_recording = true
  crew.connect(1)
  crew.spend("idle", 60)
  day = day_of(crew)
  slips = day.log[3]
  expect slips.activity == :in_slips
  expect day.depths_at(slips.from) is none and day.depths_at(slips.to)?.bit == 114
}

test "the hole that an entry adds isn't drilling, and doesn't make noise into drilling" {
  var crew = Crew(noise_cm: each(0, 4))
  crew.circulate(60)
  day = day_of(crew, [entry(each(0..60), each(105.1, 120))])
  expect story(day) == "circulating" and first_run(day) == Drilling {}
}

test "the hole that an entry adds doesn't make up the least new hole that counts" {
  var crew = Crew { ..Crew(), is_pumping: true }
  crew.hoist_to("circulating", 9.88, 0.01)
  crew.circulate(60)
  expect story(day_of(crew, [entry(4, 105.06)])) == "slide drilling, circulating"
  expect story(day_of(crew, [entry(4, 105.07)])) == "circulating"
}

test "an entry just ahead of the bit splits no line, and isn't counted as drilled or slid" {
  var crew = Crew { ..Crew(), is_pumping: true, is_rotating: each(false, true) }
  crew.hoist_to("drilling", 5, 0.02)
  crew.spend("drilling", 1)
  day = day_of(crew, [entry(100, 107.4)])
  expect day.log == day_of(crew).log
  expect first_run(day)
    == Drilling { drilled: 4.6, slid: if crew.is_rotating { 0 } else { 4.6 }, time: 250s }
}

test "an entry at the end of a line of drilling leaves the bit what it made" {
  var crew = Crew()
  crew.drill_down()
  crew.circulate(60)
  day = day_of(crew, [entry(450, 130)])
  expect day.depths_at(day.log[1].to)?.hole == 130
  expect first_run(day) == Drilling { drilled: 9, time: 450s }
}

test "an entry as the hoist takes hold shows at that reading" {
  var crew = Crew()
  crew.drill_down()
  crew.connect(1)
  picked_up = crew.now
  crew.drill_down()
  crew.circulate(60)
  day = day_of(crew, [entry((picked_up - Crew().now).seconds(), 114.1)])
  expect story(day) == "drilling, adding pipe, drilling, circulating"
  expect day.depths_at(picked_up) == Depths { bit: 114, hole: 114.1, added: 0.1 }
  expect first_run(day).drilled == 18.5
}

test "an entry in the slips after a gap shows once the hoist finds the string" {
  var crew = Crew()
  crew.circulate(60)
  crew.now += 10m
  crew.connect(0)
  crew.drill_down()
  day = day_of(crew, [entry(300, 114)])
  expect story(day) == "circulating, unknown, in slips, circulating"
  expect day.depths_at(day.log[3].from) is none and day.depths_at(day.log[3].to)?.hole == 114
}

test "an entry that covers a slight slide doesn't turn the noise around it into drilling" {
  var crew = Crew { ..Crew(), is_pumping: true }
  for is_rotating in [true, false] {
    crew.is_rotating = is_rotating
    crew.hoist_to("circulating", crew.height - 0.03, 0.01)
    crew.spend("circulating", 40)
  }

  crew.drill_down()
  expect story(day_of(crew)) == "circulating, drilling"
  expect day_of(crew, [entry(20, 105.06)]).log == day_of(crew).log
}

// The bit creeps down by fits and starts, so that many of the limits on drilling are only just met.
fn creeping(seed: Int) -> Crew {
  var crew = Crew(5, seed: seed)
  for _ in 0..30 {
    crew.is_pumping = crew.rng.below(8) > 0
    crew.is_rotating = crew.rng.below(2) == 0
    crew.hoist_to("unknown", crew.height - Metres.units(crew.rng.between(-2, 8)), 0.01)
    crew.spend("unknown", if crew.rng.below(6) == 0 { 120 } else { crew.rng.between(1, 30) })
  }

  crew
}

test "entries only ever take drilling away" (seed: u16) {
  var crew = creeping(seed)
  entries = List.filled_by(6, _ => {
    index = crew.rng.below(crew.readings.size)
    entry(5 * index, Distance(crew.truths[index].bit + Metres.units(crew.rng.below(10))))
  })

  (plain, booked) = (day_of(crew), day_of(crew, entries))
  for span in booked.log.filter(span => span.activity is :drilling | :sliding) {
    for other in plain.log {
      if max(span.from, other.from) < min(span.to, other.to) {
        expect other.activity is :drilling | :sliding
      }
    }
  }

  expect first_run(booked).drilled <= first_run(plain).drilled
}
