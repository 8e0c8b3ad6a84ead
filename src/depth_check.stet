// Finds when the recorded depth and the pipe count disagree.
import ./reading { Reading }
import ./tracking { Position }
import ./units { Distance, Metres, apart }

// The readings from `first` to `last`. `largest` is positive if the recorded depth is the deeper.
pub data Disagreement { first: Size, last: Size, largest: Metres }

pub fn find(readings: [Reading], positions: [Position], tolerance: Distance) -> List<Disagreement> {
  require readings.size == positions.size

  // None is missed.
  claim every i in 0..readings.size {
    if differ(readings[i], positions[i], tolerance.units) == true { is_reported(result, i) }
  }

  claim every found in result { is_real(found, readings, positions, tolerance) }
  claim every found in result { shows_largest(found, readings, positions) }
  claim are_separate(result)

  var found = List<Disagreement>(), is_open = false, previous: Metres = 0, was_steady = false
  for index, reading in readings {
    invariant every each in found {
      each.last < index and is_real(each, readings, positions, tolerance)
    }

    invariant if is_open and found.last() is some(open) {
      open.largest.units.abs() > tolerance.units and every i in open.last + 1..index {
        differ(readings[i], positions[i], tolerance.units) != true
      }
    }

    invariant if is_open {
      found.size > 0
        and stays_apart(readings, positions, found[found.size - 1].first, index, tolerance)
    }

    error = difference(reading, positions[index]) else continue
    is_steady = apart(error, previous) <= tolerance

    // A second mistake on top of the first is a disagreement of its own. One that hovers around the
    // tolerance isn't ended until the depths are clearly together, or noise would make hundreds.
    if (was_steady and not is_steady) or error.abs() * 2 <= tolerance { is_open = false }
    previous = error
    was_steady = is_steady
    if error.abs() <= tolerance { continue }

    if is_open {
      edit open = found[found.size - 1]
      open.last = index
      if error.abs() > open.largest.abs() { open.largest = error }
    } else {
      found.push(Disagreement { first: index, last: index, largest: error })
      is_open = true
    }
  }

  found
}

// How many readings have both depths to compare.
pub fn count_checked(readings: [Reading], positions: [Position]) -> Int {
  require readings.size == positions.size

  var checked = 0
  for index, reading in readings {
    if difference(reading, positions[index]) is not none { checked += 1 }
  }

  checked
}

// A recorder shows 0 for a bit that's above the floor, so all such depths count as 0.
fn difference(reading: Reading, position: Position) -> Metres? {
  max(try reading.recorded_depth, 0) - max(try position.counted_depth, 0)
}

// Whether the two depths are more than this far apart, or none if either is missing.
pub spec fn differ(reading: Reading, position: Position, centimetres: Int) -> Bool? {
  recorded = max((try reading.recorded_depth).units, 0)
  counted = max((try position.counted_depth).units, 0)
  recorded > counted + centimetres or counted > recorded + centimetres
}

pub spec fn is_reported(found: [Disagreement], index: Int) -> Bool {
  any each in found { each.first <= index <= each.last }
}

// It begins and ends beyond the tolerance, and never comes within half of it.
pub spec fn is_real(
  found: Disagreement,
  readings: [Reading],
  positions: [Position],
  tolerance: Distance,
) -> Bool {
  found.first <= found.last < min(readings.size, positions.size)
    and differ(readings[found.first], positions[found.first], tolerance.units) == true
    and differ(readings[found.last], positions[found.last], tolerance.units) == true
    and stays_apart(readings, positions, found.first, found.last, tolerance)
}

// `largest` is the difference at one of its readings, and none of them has a larger one.
pub spec fn shows_largest(found: Disagreement, readings: [Reading], positions: [Position]) -> Bool {
  found.last < min(readings.size, positions.size)
    and (any i in found.first..=found.last {
      excess(readings[i], positions[i]) == some(found.largest.units)
    })
    and every i in found.first..=found.last {
      differ(readings[i], positions[i], found.largest.units.abs()) != true
    }
}

// How many centimetres deeper the recorded depth is.
pub spec fn excess(reading: Reading, position: Position) -> Int? {
  max((try reading.recorded_depth).units, 0) - max((try position.counted_depth).units, 0)
}

// They're in order of time, and no reading is in two of them.
pub spec fn are_separate(found: [Disagreement]) -> Bool {
  every i in 1..found.size { found[i - 1].last < found[i].first }
}

pub spec fn stays_apart(
  readings: [Reading],
  positions: [Position],
  first: Int,
  end: Int,
  tolerance: Distance,
) -> Bool {
  0 <= first and end <= min(readings.size, positions.size) and every i in first..end {
    differ(readings[i], positions[i], tolerance.units / 2) != false
  }
}
