import ./crew { Crew, Shift }
import ./rebuilt { track_of }

fn found_in(crew: Crew) -> List<Text> {
  positions = track_of(crew).positions
  find(crew.readings, positions, 1).map(found => "{found.first}-{found.last} by {found.largest}")
}

fn found_with(errors: [Metres?]) -> List<Text> {
  var crew = Crew()
  crew.spend("idle", errors.size)
  for i, error in errors {
    crew.readings[i].recorded_depth = error.map(by => crew.bit + by)
  }

  found_in(crew)
}

test "an honest recorder is never accused" (shift: Shift) { expect found_in(shift.work()) == [] }

test "a disagreement lasts until the depths are together again" {
  expect found_with([0, 1, -1, 0]) == []
  expect found_with([0, -9.6, none, -9.7, 0, 1.01]) == ["1-3 by -9.70", "5-5 by 1.01"]
}

test "an error that hovers around the tolerance is one disagreement" {
  expect found_with([0, 0.9, 1.1, 0.9, 1.2, 0.9, 0.5, 1.1]) == ["2-4 by 1.20", "7-7 by 1.10"]
}

test "a second miscount is a second disagreement, but a runaway depth is one" {
  expect found_with([0, 9.6, 9.6, 19.2, 19.2]) == ["1-2 by 9.60", "3-4 by 19.20"]
  expect found_with([0, 2, 4, 6, 6]) == ["1-4 by 6.00"]
}

test "a recorder that follows the empty hoist is caught" {
  var crew = Crew()
  crew.spend("idle", 5)
  crew.connect(0)
  for edit reading in crew.readings { reading.recorded_depth = 115 - reading.hoist_height }
  expect found_in(crew) == ["17-24 by -4.00"]
}

test "sliding so light that the hoist looks empty doesn't go unreported" {
  var crew = Crew()
  crew.spend("idle", 20)
  crew.drill_down()
  for edit reading in crew.readings[20..] {
    reading.hook_load = 25.0
    reading.rotation = 0.0
  }

  expect found_in(crew) == ["71-469 by 8.98"]
}

type Margin = Int where 1 <= it <= 20

test "an honest recorder isn't accused if over 30 s of lost records hide a connection" (
  before: Margin,
  after: Margin,
) {
  var crew = Crew { ..Crew(), seconds_to_unlatch: 5, seconds_to_latch: 5 }
  crew.spend("idle", 60)
  crew.connect(each(1, -1))
  crew.spend("idle", 60)
  from = crew.connections[0].from - 1s * before
  crew.lose_records(from, max(crew.connections[0].to, from + 30s) + 1s * after)
  expect found_in(crew) == []
}
