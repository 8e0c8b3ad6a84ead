// What's claimed of the positions that tracking.stet works out, one for each reading. Nothing here
// runs, or calls the code that it judges. Lengths are in centimetres, and the readings are those
// that `hoist.without_glitches` returns.
import ./pipe_list { Pipe }
import ./records { Reading }
import ./rig { Rig }
import ./tracking { Position }

// All the rules below.
pub spec fn hold(readings: [Reading], pipes: [Pipe], rig: Rig, positions: [Position]) -> Bool {
  is_carried = positions.map(position => position.is_carried)
  positions.size == readings.size
    and keeps_rules(positions)
    and keeps_string(readings, rig, positions)
    and hands_over_in_place(readings, rig, is_carried, positions)
    and finds_bit_where_left(readings, rig, is_carried, positions)
    and counts_when_it_can(readings, rig, positions)
    and counts_by_the_list(readings, pipes, rig, positions)
}

// The bit is within the hole, the hole never gets shallower, and the empty hoist moves no bit.
pub spec fn keeps_rules(positions: [Position]) -> Bool {
  (every position in positions { position.bit <= position.hole }) and every i in 1..positions.size {
    before = positions[i - 1]
    after = positions[i]
    after.hole >= before.hole and (before.is_carried or after.is_carried or after.bit == before.bit)
  }
}

// The string only changes while it rests in the slips, or in a gap. When the hoist lets go of it at
// the surface, none is left in the hole.
pub spec fn keeps_string(readings: [Reading], rig: Rig, positions: [Position]) -> Bool {
  every i in 1..positions.size {
    before = positions[i - 1]
    after = positions[i]
    if before.is_carried and not after.is_carried and after.bit <= rig.pipe_tolerance {
      after.pipes == 0 and after.string_length == 0
    } else if not after.is_carried or (before.is_carried and not is_after_gap(readings, rig, i)) {
      after.pipes == before.pipes and after.string_length == before.string_length
    } else {
      true
    }
  }
}

// Where the weight changes hands between two readings, the bit may have gone on as the loaded hoist
// was going, but no farther than that went between its two nearest readings. Taking hold also
// matches the string to the list. How far the empty hoist went makes no difference to these limits.
pub spec fn hands_over_in_place(
  readings: [Reading],
  rig: Rig,
  is_carried: [Bool],
  positions: [Position],
) -> Bool {
  positions.size <= is_carried.size and every i in 1..positions.size {
    moved = positions[i].bit.units - positions[i - 1].bit.units
    is_followed = positions[i - 1].counted_depth is not none and not is_after_gap(readings, rig, i)
    if is_carried[i - 1] and not is_carried[i] {
      is_up_to(moved, loaded_descent(readings, rig, is_carried, i - 1), 0)
    } else if is_carried[i] and not is_carried[i - 1] and is_followed {
      is_up_to(moved, loaded_descent(readings, rig, is_carried, i + 1), rig.pipe_tolerance.units)
    } else {
      true
    }
  }
}

// However long the string rests in the slips, and wherever the hoist goes, the bit is found where
// it was left. `left` and `found` are the loaded readings on each side.
pub spec fn finds_bit_where_left(
  readings: [Reading],
  rig: Rig,
  is_carried: [Bool],
  positions: [Position],
) -> Bool {
  positions.size <= is_carried.size and every found in 0..positions.size {
    every left in 0..found - 1 {
      if is_carried[left]
          and is_carried[found]
          and (every i in left + 1..found { not is_carried[i] })
          and is_unbroken(readings, rig, left, found) {
        (positions[found].bit.units - positions[left].bit.units).abs()
          <= rig.pipe_tolerance.units
            + loaded_descent(readings, rig, is_carried, left).abs()
            + loaded_descent(readings, rig, is_carried, found + 1).abs()
      }
    }
  }
}

// How far the hoist came down to this reading from the one before, if it was seen loaded at both.
pub spec fn loaded_descent(readings: [Reading], rig: Rig, is_carried: [Bool], index: Int) -> Int {
  if not 0 < index < min(readings.size, is_carried.size) { return 0 }
  if not is_carried[index - 1] or not is_carried[index] or is_after_gap(readings, rig, index) {
    return 0
  }

  readings[index - 1].hoist_height.units - readings[index].hoist_height.units
}

// It's from 0 to `limit`, which may be negative, give or take the tolerance.
pub spec fn is_up_to(distance: Int, limit: Int, tolerance: Int) -> Bool {
  min(limit, 0) - tolerance <= distance <= max(limit, 0) + tolerance
}

// A day has a counted depth from its start if unbroken records lead to a loaded reading.
pub spec fn counts_when_it_can(readings: [Reading], rig: Rig, positions: [Position]) -> Bool {
  keeps_count(readings, rig, positions)
    and if positions.first() is some(first) {
      (first.counted_depth is not none) == any loaded in 0..positions.size {
        positions[loaded].is_carried and is_unbroken(readings, rig, 0, loaded)
      }
    }
}

// After that, it has one whenever the hoist is loaded, and from then until a gap.
pub spec fn keeps_count(readings: [Reading], rig: Rig, positions: [Position]) -> Bool {
  every i in 1..positions.size {
    goes_on = positions[i - 1].counted_depth is not none and not is_after_gap(readings, rig, i)
    (positions[i].counted_depth is not none) == (positions[i].is_carried or goes_on)
  }
}

// The counted depth is the listed length of the pipe in the hole, less what's above the floor. On
// the loaded hoist, that's the hoist's height, so the recorded depth has no part in it.
pub spec fn counts_by_the_list(
  readings: [Reading],
  pipes: [Pipe],
  rig: Rig,
  positions: [Position],
) -> Bool {
  positions.size <= readings.size and every i, position in positions {
    above_floor = position.string_length.units - position.bit.units
    position.pipes <= pipes.size
      and (not position.is_carried or above_floor == height(readings[i], rig))
      and if position.counted_depth is some(depth) {
        depth.units == listed_length(pipes, position.pipes) - above_floor
      }
  }
}

pub spec fn listed_length(pipes: [Pipe], count: Int) -> Int {
  pipes[..count.clamp(0, pipes.size)].sum(pipe => pipe.length.units)
}

pub spec fn height(reading: Reading, rig: Rig) -> Int {
  reading.hoist_height.units - rig.floor_height.units
}

pub spec fn is_after_gap(readings: [Reading], rig: Rig, index: Int) -> Bool {
  0 < index < readings.size and readings[index].at - readings[index - 1].at > rig.max_gap
}

pub spec fn is_unbroken(readings: [Reading], rig: Rig, first: Int, last: Int) -> Bool {
  every i in first + 1..=last { not is_after_gap(readings, rig, i) }
}

pub proof fn bit_is_found(
  readings: [Reading],
  rig: Rig,
  is_carried: [Bool],
  positions: [Position],
) {
  require is_carried == positions.map(position => position.is_carried)
  require keeps_rules(positions), keeps_count(readings, rig, positions)
  require if is_carried.first() == true { positions[0].counted_depth is not none }
  require hands_over_in_place(readings, rig, is_carried, positions)
  claim finds_bit_where_left(readings, rig, is_carried, positions)

  prove every found in 0..positions.size {
    every left in 0..found - 1 {
      if is_carried[left]
          and (every i in left + 1..found { not is_carried[i] })
          and is_unbroken(readings, rig, left, found) {
        positions[found - 1].bit == positions[left + 1].bit
          and positions[found - 1].counted_depth is not none
      }
    }
  } by {
    bit_rests(readings, rig, positions, left + 1, found - 1)
  }
}

pub proof fn bit_rests(
  readings: [Reading],
  rig: Rig,
  positions: [Position],
  first: Int,
  last: Int,
) {
  require 0 <= first <= last < positions.size
  require keeps_rules(positions), keeps_count(readings, rig, positions)
  require every i in first..=last { not positions[i].is_carried }
  require is_unbroken(readings, rig, first, last)
  claim positions[last].bit == positions[first].bit
  claim (positions[last].counted_depth is none) == (positions[first].counted_depth is none)

  if first < last { bit_rests(readings, rig, positions, first, last - 1) }
}
