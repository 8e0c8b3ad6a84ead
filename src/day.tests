import ./crew { Crew, Pace, Shift, Twitch, nonsense, rough_shift, test_rig }
import ./drilling { Drilling }
import ./units { Distance, Metres }

fn day_of(crew: Crew, options: LogOptions = LogOptions {}) -> Day {
  rebuild(records.parse(crew.records_file()), crew.lists(), test_rig, options)
}

test "each connection is timed from slips to slips" (shift: Shift) { check_connections(shift) }

test "connections are timed on a rough rig too" (pace: Pace, seed: u8) {
  check_connections(rough_shift(pace, seed))
}

// A connection begins and ends while the weight is passing, so if that takes no time, it's exact.
fn check_connections(shift: Shift) {
  crew = shift.work()
  connections = day_of(crew).connections
  expect connections.size == crew.connections.size
  pace = 1s * shift.seconds_per_reading
  transfer = 1s * shift.hook.transfer_seconds
  for i, real in crew.connections {
    span = connections[i].span
    expect span.activity.label == real.doing
    expect real.from <= span.from < real.from + transfer + pace
    expect real.to - transfer <= span.to < real.to + pace
    expect connections[i].after.pipes == real.pipes
  }
}

test "a trip is one line each way, and its connections are still timed" {
  var crew = Crew()
  crew.drill_down()
  crew.round_trip(3)
  day = day_of(crew)
  expect day.log.map(span => span.activity.label).join(", ")
    == "unknown, drilling, pulling out, removing pipe, idle, adding pipe, running in, unknown"
  expect day.connections.size == 6
  expect day_of(crew, each_stand).log.size == 16
}

test "the log's depths keep the rules, whatever the sensors say" (twitches: List<Twitch>) {
  day = day_of(nonsense(twitches))
  expect day.period.duration() >= 24h
  for span in day.log {
    start = day.depths_at(span.from) else continue
    end = day.depths_at(span.to) else continue
    expect start.hole <= end.hole and end.bit <= end.hole
    if span.activity.is_hoist_empty { expect start.bit == end.bit }
  }
}

test "after a gap, the log gives no depth until the hoist finds the string again" {
  var crew = Crew()
  crew.spend("idle", 60)
  crew.is_recording = false
  crew.drill_down()
  crew.is_recording = true
  crew.connect(1)
  crew.spend("idle", 60)
  day = day_of(crew)
  slips = day.log[3]
  expect slips.activity == :in_slips
  expect day.depths_at(slips.from) is none and day.depths_at(slips.to)?.bit == 114
}

// Each entry is the seconds since the crew began, and the hole's depth.
fn with_book(crew: Crew, entries: [(Int, Distance)]) -> Day {
  timed = entries.map(((seconds, depth)) => Entry { at: Crew().now + 1s * seconds, depth })
  rebuild(records.parse(crew.records_file()), crew.lists(), test_rig, LogOptions {}, timed)
}

fn Day.story(self) -> Text {
  @log[1..@log.size - 1].map(span => span.activity.label).join(", ")
}

fn Day.first_run(self) -> Drilling { drilling.during(@track.bit_runs[0], self) }

test "the hole that an entry adds isn't drilling, and doesn't make noise into drilling" {
  var crew = Crew(noise_cm: each(0, 4))
  crew.circulate(60)
  day = with_book(crew, [(each(0..60), each(105.1, 120))])
  expect day.story() == "circulating" and day.first_run() == Drilling {}
}

test "nor does it make up the least new hole that counts" {
  var crew = Crew { ..Crew(), is_pumping: true }
  crew.hoist_to("circulating", 9.88, 0.01)
  crew.circulate(60)
  expect with_book(crew, [(4, 105.06)]).story() == "slide drilling, circulating"
  expect with_book(crew, [(4, 105.07)]).story() == "circulating"
}

test "an entry just ahead of the bit splits no line, and isn't counted as drilled or slid" {
  var crew = Crew { ..Crew(), is_pumping: true, is_rotating: each(false, true) }
  crew.hoist_to("drilling", 5, 0.02)
  crew.spend("drilling", 1)
  day = with_book(crew, [(100, 107.4)])
  expect day.log == day_of(crew).log
  expect day.first_run()
    == Drilling { drilled: 4.6, slid: if crew.is_rotating { 0 } else { 4.6 }, time: 250s }
}

test "an entry at the end of a line of drilling leaves the bit what it made" {
  var crew = Crew()
  crew.drill_down()
  crew.circulate(60)
  day = with_book(crew, [(450, 130)])
  expect day.depths_at(day.log[1].to)?.hole == 130
  expect day.first_run() == Drilling { drilled: 9, time: 450s }
}

test "an entry as the hoist takes hold shows at that reading" {
  var crew = Crew()
  crew.drill_down()
  crew.connect(1)
  picked_up = crew.now
  crew.drill_down()
  crew.circulate(60)
  day = with_book(crew, [((picked_up - Crew().now).seconds(), 114.1)])
  expect day.story() == "drilling, adding pipe, drilling, circulating"
  expect day.depths_at(picked_up) == Depths { bit: 114, hole: 114.1, added: 0.1 }
  expect day.first_run().drilled == 18.5
}

test "an entry in the slips after a gap shows once the hoist finds the string" {
  var crew = Crew()
  crew.circulate(60)
  crew.now += 10m
  crew.connect(0)
  crew.drill_down()
  day = with_book(crew, [(300, 114)])
  expect day.story() == "circulating, unknown, in slips, circulating"
  expect day.depths_at(day.log[3].from) is none and day.depths_at(day.log[3].to)?.hole == 114
}

test "an entry that covers a slight slide doesn't turn the noise around it into drilling" {
  var crew = Crew { ..Crew(), is_pumping: true }
  for is_rotating in [true, false] {
    crew.is_rotating = is_rotating
    crew.hoist_to("circulating", crew.height - 0.03, 0.01)
    crew.spend("circulating", 40)
  }

  crew.drill_down()
  expect day_of(crew).story() == "circulating, drilling"
  expect with_book(crew, [(20, 105.06)]).log == day_of(crew).log
}

// The bit creeps down by fits and starts, so that many of the limits on drilling are only just met.
fn creeping(seed: Int) -> Crew {
  var crew = Crew(5, seed: seed)
  for _ in 0..30 {
    crew.is_pumping = crew.rng.below(8) > 0
    crew.is_rotating = crew.rng.below(2) == 0
    crew.hoist_to("unknown", crew.height - Metres.units(crew.rng.between(-2, 8)), 0.01)
    crew.spend("unknown", if crew.rng.below(6) == 0 { 120 } else { crew.rng.between(1, 30) })
  }

  crew
}

test "entries only ever take drilling away" (seed: u16) {
  var crew = creeping(seed)
  entries = List.filled_by(6, _ => {
    index = crew.rng.below(crew.readings.size)
    (5 * index, Distance(crew.truths[index].bit + Metres.units(crew.rng.below(10))))
  })

  (plain, booked) = (day_of(crew), with_book(crew, entries))
  for span in booked.log.filter(span => span.activity is :drilling | :sliding) {
    for other in plain.log {
      if max(span.from, other.from) < min(span.to, other.to) {
        expect other.activity is :drilling | :sliding
      }
    }
  }

  expect booked.first_run().drilled <= plain.first_run().drilled
}

type Side = lifting | lowering | pumping_down
type Stroke = Int where 300 <= it <= 900
type Nudge = Int where -299 <= it <= 299
type Nudges = List<Nudge> where it.size <= 3

// A connection, with small moves on each side of it, and a longer one beyond those.
data Stop {
  before: (Side, Stroke),
  to_set_slips: Nudges,
  is_adding: Bool,
  to_free_slips: Nudges,
  after: (Side, Stroke),
}

fn Stop.work(self, pace: Pace) -> Crew {
  var crew = Crew { ..Crew(pace), bit: 95, height: 20 }
  crew.stroke(@before.0, @before.1)
  crew.nudge(@to_set_slips)
  crew.connect(if @is_adding { 1 } else { -1 })
  crew.nudge(@to_free_slips)
  crew.stroke(@after.0, @after.1)
  crew.spend("idle", 20)
  crew
}

// It waits first, so that a reading shows where the move begins, and whether the pumps are on.
fn Crew.stroke(edit self, side: Side, cm: Stroke) {
  @is_pumping = side == :pumping_down
  @spend("idle", 10)
  @hoist_to(side.name, @height + Metres.units(if side == :lifting { cm } else { -cm }))
  @is_pumping = false
}

// The waits are long enough to keep each move apart from the next.
fn Crew.nudge(edit self, moves_cm: Nudges) {
  @spend("idle", 60)
  for cm in moves_cm {
    @hoist_to("working the slips", @height + Metres.units(cm))
    @spend("idle", 60)
  }
}

const each_stand = LogOptions { shows_each_stand: true }

test "a stop is part of a trip just if the bit goes the trip's way beyond its small moves" (
  stop: Stop,
  pace: Pace,
) {
  (way, trip) = if stop.is_adding {
    (Side.lowering, "running in")
  } else {
    (Side.lifting, "pulling out")
  }

  // Few of the stops that are drawn are on a trip.
  before = each(stop.before.0, way)
  after = each(stop.after.0, way)
  crew = Stop { ..stop, before: (before, stop.before.1), after: (after, stop.after.1) }.work(pace)
  if before == way and after == way {
    expect day_of(crew).story() == trip
  } else {
    expect day_of(crew).log == day_of(crew, each_stand).log
  }
}

test "the 10 minutes of a trip's stop include its small moves" {
  var crew = Crew()
  crew.hoist_to("running in", 2)
  stopped_at = crew.now
  crew.nudge([-100])
  crew.connect(1)
  crew.nudge([50])
  is_long = each(false, true)
  crew.spend("idle", (stopped_at + 10m - crew.now).seconds() + Int(is_long))
  crew.hoist_to("running in", 1)
  expect day_of(crew).story()
    == if is_long { day_of(crew, each_stand).story() } else { "running in" }
}

// Adds a pipe after running in 9 m. The hoist then has these heights, 10 s apart, from 10.6 m.
fn picking_up(heights: [Metres]) -> Crew {
  var crew = Crew(10)
  crew.hoist_to("running in", 1)
  crew.connect(1)
  for height in heights {
    crew.bit += crew.height - height
    crew.height = height
    crew.spend("running in", 10)
  }

  crew
}

test "a move is measured from the slips, or from the top of a slight lift" {
  expect day_of(picking_up([9.6, 8.6, 7.6])).story() == "running in"
  expect day_of(picking_up([9.6, 8.6, 7.61])).story() == "running in, adding pipe, running in"
  expect day_of(picking_up([10.6, 11, 8])).story() == "running in"
  expect day_of(picking_up([10.6, 11, 8.01])).story() == "running in, adding pipe, running in"
}

test "and across a reading that lacks the pump's flow" {
  var crew = picking_up([10.6, 8.6, 6.6, 4.6])
  crew.readings[crew.readings.size - 3].pump_flow = none
  expect day_of(crew).story() == "running in, unknown, running in"
}

fn Day.work_apart_from_trips(self) -> List<Span> {
  @log.filter(
    span => span.activity is :drilling | :sliding | :circulating | :unknown | :out_of_hole
  )
}

test "a trip's stops change no depth, count or connection, and hide no other work" (
  stop: Stop,
  pace: Pace,
  flows: List<(u8, Bool)>,
) {
  way: Side = if stop.is_adding { :lowering } else { :lifting }
  var crew = Stop { ..stop, before: (way, stop.before.1), after: (way, stop.after.1) }.work(pace)
  for (place, is_blank) in flows.first_items(3) {
    crew.readings[Int(place) * crew.readings.size / 256].pump_flow = if is_blank {
      none
    } else {
      2000.0
    }
  }

  (folded, plain) = (day_of(crew), day_of(crew, each_stand))
  expect folded.work_apart_from_trips() == plain.work_apart_from_trips()
  expect folded.track.positions == plain.track.positions and folded.connections == plain.connections
  expect folded.first_run() == plain.first_run()
}
