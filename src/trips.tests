import ./crew { Crew, Pace, test_rig }
import ./day { Day, LogOptions }
import ./rebuilt { day_of, first_run, story, track_of }
import ./rig { Rig }
import ./timeline { Span }
import ./units { Metres }

const each_stand = LogOptions { shows_each_stand: true }

test "a trip is one line each way, and its connections are still timed" {
  var crew = Crew()
  crew.drill_down()
  crew.round_trip(3)
  day = day_of(crew)
  expect day.log.map(span => span.activity.label).join(", ")
    == "unknown, drilling, pulling out, removing pipe, idle, adding pipe, running in, unknown"
  expect day.connections.size == 6
  expect day_of(crew, options: each_stand).log.size == 16
}

type Side = lifting | lowering | pumping_down
type Stroke = Int where 300 <= it <= 900
type Nudge = Int where -299 <= it <= 299
type Nudges = List<Nudge> where it.size <= 3

// A connection, with small moves on each side of it, and a longer one beyond those.
data Stop {
  before: (Side, Stroke),
  to_set_slips: Nudges,
  is_adding: Bool,
  to_free_slips: Nudges,
  after: (Side, Stroke),
}

fn Stop.work(self, pace: Pace) -> Crew {
  var crew = Crew { ..Crew(pace), bit: 95, height: 20 }
  crew.stroke(@before.0, @before.1)
  crew.nudge(@to_set_slips)
  crew.connect(if @is_adding { 1 } else { -1 })
  crew.nudge(@to_free_slips)
  crew.stroke(@after.0, @after.1)
  crew.spend("idle", 20)
  crew
}

// It waits first, so that a reading shows where the move begins, and whether the pumps are on.
fn Crew.stroke(edit self, side: Side, cm: Stroke) {
  @is_pumping = side == :pumping_down
  @spend("idle", 10)
  @hoist_to(side.name, @height + Metres.units(if side == :lifting { cm } else { -cm }))
  @is_pumping = false
}

// The waits are long enough to keep each move apart from the next.
fn Crew.nudge(edit self, moves_cm: Nudges) {
  @spend("idle", 60)
  for cm in moves_cm {
    @hoist_to("working the slips", @height + Metres.units(cm))
    @spend("idle", 60)
  }
}

test "a stop is part of a trip just if the bit goes the trip's way beyond its small moves" (
  stop: Stop,
  pace: Pace,
) {
  (way, trip) = if stop.is_adding {
    (Side.lowering, "running in")
  } else {
    (Side.lifting, "pulling out")
  }

  // Few of the stops that are drawn are on a trip.
  before = each(stop.before.0, way)
  after = each(stop.after.0, way)
  crew = Stop { ..stop, before: (before, stop.before.1), after: (after, stop.after.1) }.work(pace)
  if before == way and after == way {
    expect story(day_of(crew)) == trip
  } else {
    expect day_of(crew).log == day_of(crew, options: each_stand).log
  }
}

test "the 10 minutes of a trip's stop include its small moves" {
  var crew = Crew()
  crew.hoist_to("running in", 2)
  stopped_at = crew.now
  crew.nudge([-100])
  crew.connect(1)
  crew.nudge([50])
  is_long = each(false, true)
  crew.spend("idle", (stopped_at + 10m - crew.now).seconds() + Int(is_long))
  crew.hoist_to("running in", 1)
  expect story(day_of(crew))
    == if is_long { story(day_of(crew, options: each_stand)) } else { "running in" }
}

// Adds a pipe after running in 9 m. The hoist then has these heights, 10 s apart, from 10.6 m.
fn picking_up(heights: [Metres]) -> Crew {
  var crew = Crew(10)
  crew.hoist_to("running in", 1)
  crew.connect(1)
  for height in heights {
    crew.bit += crew.height - height
    crew.height = height
    crew.spend("running in", 10)
  }

  crew
}

test "a move is measured from the slips, or from the top of a slight lift" {
  expect story(day_of(picking_up([9.6, 8.6, 7.6]))) == "running in"
  expect story(day_of(picking_up([9.6, 8.6, 7.61]))) == "running in, adding pipe, running in"
  expect story(day_of(picking_up([10.6, 11, 8]))) == "running in"
  expect story(day_of(picking_up([10.6, 11, 8.01]))) == "running in, adding pipe, running in"
}

test "after circulating in the slips, a move is measured from its first loaded reading" {
  var crew = Crew(10)
  crew.is_carried = false
  crew.is_pumping = each(false, true)
  crew.spend("in slips", 60)
  was_circulating = replace(edit crew.is_pumping, false)

  // The string goes down 3 m, and the first of them is before any reading shows it on the hoist.
  crew.is_carried = true
  for _ in 0..3 {
    crew.height -= 1
    crew.bit += 1
    crew.spend("running in", 10)
  }

  crew.connect(1)
  crew.hoist_to("running in", 1)
  expect story(day_of(crew))
    == if was_circulating {
      "circulating, running in, adding pipe, running in"
    } else {
      "in slips, running in"
    }
}

test "a move is measured whole across a reading that lacks the pump's flow" {
  var crew = picking_up([10.6, 8.6, 6.6, 4.6])
  crew.readings[crew.readings.size - 3].pump_flow = none
  expect story(day_of(crew)) == "running in, unknown, running in"
}

fn Day.work_apart_from_trips(self) -> List<Span> {
  @log.filter(
    span => span.activity is :drilling | :sliding | :circulating | :unknown | :out_of_hole
  )
}

test "a trip's stops change no depth, count or connection, and hide no other work" (
  stop: Stop,
  pace: Pace,
  flows: List<(u8, Bool)>,
) {
  way: Side = if stop.is_adding { :lowering } else { :lifting }
  var crew = Stop { ..stop, before: (way, stop.before.1), after: (way, stop.after.1) }.work(pace)
  for (place, is_blank) in flows.first_items(3) {
    crew.readings[Int(place) * crew.readings.size / 256].pump_flow = if is_blank {
      none
    } else {
      2000.0
    }
  }

  (folded, plain) = (day_of(crew), day_of(crew, options: each_stand))
  expect folded.work_apart_from_trips() == plain.work_apart_from_trips()
  expect folded.track.positions == plain.track.positions and folded.connections == plain.connections
  expect first_run(folded) == first_run(plain)
}

// What becomes of a stop of this length, between two lifts of 5 m.
fn folded(stop: Activity, length: Duration) -> Activity {
  var crew = Crew()
  steps: List<(Duration, Metres)> = [(0s, 10), (1m, 15), (length, 15), (1m, 20)]
  for (wait, height) in steps {
    crew.now += wait
    crew.height = height
    crew.record("pulling out")
  }

  rig = Rig { ..test_rig, max_gap: 1h }
  positions = track_of(crew, rig).positions
  fold(Signals { readings: crew.readings, positions, rig }, [:pulling_out, stop, :pulling_out])[1]
}

test "a trip takes in its routine connections, and nothing else" {
  expect folded(:removing_pipe, 10m) == :pulling_out
  expect folded(:removing_pipe, 10m + 1s) == :removing_pipe
  other: Activity = each(:adding_pipe, :idle, :circulating, :unknown)
  expect folded(other, 1m) == other
}
