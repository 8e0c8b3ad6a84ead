import ./crew { Crew, Shift, Twitch, nonsense, test_rig }

fn day_of(crew: Crew, options: LogOptions = LogOptions {}) -> Day {
  rebuild(records.parse(crew.records_file()), crew.pipes, test_rig, options)
}

test "each connection is timed from slips to slips" (shift: Shift) {
  crew = shift.work()
  expected = crew.truths
    .chunks_by(truth => (truth.doing[..], truth.pipes))
    .filter(spell => spell[0].doing.ends_with(" pipe"))
    .map(spell => "{spell[0].doing} {spell.size * shift.seconds_per_reading}")
  spans = day_of(crew).connections.map(connection => connection.span)
  expect spans.map(span => "{span.activity.label} {(span.to - span.from).seconds()}") == expected
}

test "a trip is one line each way, and its connections are still timed" {
  var crew = Crew()
  crew.drill_down()
  crew.round_trip(3)
  day = day_of(crew)
  expect day.log.map(span => span.activity.label).join(", ")
    == "unknown, drilling, pulling out, removing pipe, idle, adding pipe, running in, unknown"
  expect day.connections.size == 6
  expect day_of(crew, LogOptions { shows_each_stand: true }).log.size == 16
}

test "the log's depths keep the rules, whatever the sensors say" (twitches: List<Twitch>) {
  day = day_of(nonsense(twitches))
  expect day.period.duration() >= 24h
  for span in day.log {
    start = day.position_at(span.from) else continue
    end = day.position_at(span.to) else continue
    expect start.hole <= end.hole and end.bit <= end.hole
    if span.activity.is_hoist_empty { expect start.bit == end.bit }
  }
}

test "after a gap, the log gives no depth until the hoist finds the string again" {
  var crew = Crew()
  crew.spend("idle", 60)
  crew.is_recording = false
  crew.drill_down()
  crew.is_recording = true
  crew.connect(1)
  crew.spend("idle", 60)
  day = day_of(crew)
  slips = day.log[3]
  expect slips.activity == :in_slips
  expect day.position_at(slips.from) is none and day.position_at(slips.to)?.bit == 114
}
