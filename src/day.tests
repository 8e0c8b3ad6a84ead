import ./crew { Crew, Pace, Shift, Twitch, nonsense, rough_shift, test_rig }

fn day_of(crew: Crew, options: LogOptions = LogOptions {}) -> Day {
  rebuild(records.parse(crew.records_file()), crew.lists(), test_rig, options)
}

test "each connection is timed from slips to slips" (shift: Shift) { check_connections(shift) }

test "connections are timed on a rough rig too" (pace: Pace, seed: u8) {
  check_connections(rough_shift(pace, seed))
}

// A connection begins and ends while the weight is passing, so if that takes no time, it's exact.
fn check_connections(shift: Shift) {
  crew = shift.work()
  connections = day_of(crew).connections
  expect connections.size == crew.connections.size
  pace = 1s * shift.seconds_per_reading
  transfer = 1s * shift.hook.transfer_seconds
  for i, real in crew.connections {
    span = connections[i].span
    expect span.activity.label == real.doing
    expect real.from <= span.from < real.from + transfer + pace
    expect real.to - transfer <= span.to < real.to + pace
    expect connections[i].after.pipes == real.pipes
  }
}

test "a trip is one line each way, and its connections are still timed" {
  var crew = Crew()
  crew.drill_down()
  crew.round_trip(3)
  day = day_of(crew)
  expect day.log.map(span => span.activity.label).join(", ")
    == "unknown, drilling, pulling out, removing pipe, idle, adding pipe, running in, unknown"
  expect day.connections.size == 6
  expect day_of(crew, LogOptions { shows_each_stand: true }).log.size == 16
}

test "the log's depths keep the rules, whatever the sensors say" (twitches: List<Twitch>) {
  day = day_of(nonsense(twitches))
  expect day.period.duration() >= 24h
  for span in day.log {
    start = day.depths_at(span.from) else continue
    end = day.depths_at(span.to) else continue
    expect start.hole <= end.hole and end.bit <= end.hole
    if span.activity.is_hoist_empty { expect start.bit == end.bit }
  }
}

test "after a gap, the log gives no depth until the hoist finds the string again" {
  var crew = Crew()
  crew.spend("idle", 60)
  crew.is_recording = false
  crew.drill_down()
  crew.is_recording = true
  crew.connect(1)
  crew.spend("idle", 60)
  day = day_of(crew)
  slips = day.log[3]
  expect slips.activity == :in_slips
  expect day.depths_at(slips.from) is none and day.depths_at(slips.to)?.bit == 114
}
