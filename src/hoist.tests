import ./crew { test_rig }

fn every_five_seconds(loads: [Int], heights: [Metres] = []) -> List<Reading> {
  List.filled_by(loads.size, i => Reading {
    at: Moment.epoch() + 5s * i,
    hook_load: F64(loads[i]),
    hoist_height: heights.get(i) else 0,
    rotation: none,
    pump_flow: none,
    recorded_depth: none,
  })
}

fn pattern(loads: [Int], rotation: F64? = none, pump_flow: F64? = none) -> Text {
  readings = every_five_seconds(loads).map(reading => Reading { ..reading, rotation, pump_flow })
  carrying(readings, test_rig).map(on => if on { "#" } else { "." }).join("")
}

test "the hoist is empty up to the given load" { expect pattern([31, 30, 30, 31]) == "#..#" }

test "a spike is ignored, in either direction" {
  expect pattern([90, 20, 90, 90, 20, 20, 90, 20]) == "####...."
  expect pattern([90, 20, 90, 20, 90, 20, 20]) == "#####.."
}

test "a lone reading is a spike, unless the records are farther apart than a spike lasts" {
  readings = every_five_seconds([90, 20, 90])
  expect carrying(readings, Rig { ..test_rig, max_spike: 5s }) == [true, true, true]
  expect carrying(readings, Rig { ..test_rig, max_spike: 4s }) == [true, false, true]
}

test "the hoist only keeps a light string that's recorded as turning with the pumps on" {
  loads = [90, 20, 20]
  expect pattern(loads, each(5.0, -5.0), 50.0) == "###"
  expect pattern(loads, each(4.9, -4.9, none), 50.0) == "#.."
  expect pattern(loads, 5.0, each(49.9, none)) == "#.."
}

test "turning and pumping don't load an empty hoist, even after a spike" {
  expect pattern([20, 20, 90, 20, 20, 20], 100.0, 2000.0) == "......"
}

test "a string that's lifted off the bottom for one reading is let go after that" {
  var readings = every_five_seconds([90, 20, 20, 20, 90, 20, 20, 20])
  for edit reading in readings[..4] {
    reading.rotation = 100.0
    reading.pump_flow = 2000.0
  }

  expect carrying(readings, test_rig).find(false) == 5
}

fn set_down_at(heights: [Metres]) -> Metres {
  readings = every_five_seconds([90, 90, 20], heights)
  handover(readings, [true, true, false], test_rig, 1, 2).likeliest
}

test "a hoist that was still moving lets go farther on" {
  expect set_down_at([7, 2, 1]) == 1
  expect set_down_at([27, 28, 35]) == 29
}

test "the empty hoist's own travel isn't taken for the string's" {
  expect set_down_at([1, 1, 10]) == 1
  expect set_down_at([4, 1, 3]) == 1
}

test "a hoist that's already moving took hold earlier" {
  readings = every_five_seconds([20, 90, 90], [1, 3, 8])
  expect handover(readings, [false, true, true], test_rig, 1, 0).likeliest == 1
}

test "only an empty hoist that stands still says just where it let go" {
  is_loaded = [true, true, false, false]
  expect handover(every_five_seconds([90, 90, 20, 20], [7, 3, 1, 1.1]), is_loaded, test_rig, 1, 2)
    == Handover { likeliest: 1, lowest: 1, highest: 1, empty_travel: 0 }
  expect handover(every_five_seconds([90, 90, 20, 20], [7, 3, 4, 9]), is_loaded, test_rig, 1, 2)
    == Handover { likeliest: 3, lowest: -1, highest: 3, empty_travel: 5 }
}
