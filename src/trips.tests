import ./crew { Crew, test_rig }
import ./rig { Rig }
import ./tracking
import ./units { Metres }

// What becomes of a stop of this length, between two lifts of 5 m.
fn folded(stop: Activity, length: Duration) -> Activity {
  var crew = Crew()
  steps: List<(Duration, Metres)> = [(0s, 10), (1m, 15), (length, 15), (1m, 20)]
  for (wait, height) in steps {
    crew.now += wait
    crew.height = height
    crew.record("pulling out")
  }

  rig = Rig { ..test_rig, max_gap: 1h }
  positions = tracking.follow(crew.readings, crew.lists(), rig).positions
  fold(Signals { readings: crew.readings, positions, rig }, [:pulling_out, stop, :pulling_out])[1]
}

test "a trip takes in its routine connections, and nothing else" {
  expect folded(:removing_pipe, 10m) == :pulling_out
  expect folded(:removing_pipe, 10m + 1s) == :removing_pipe
  other: Activity = each(:adding_pipe, :idle, :circulating, :unknown)
  expect folded(other, 1m) == other
}
