// What's claimed of the positions that tracking.stet works out, one for each reading. Nothing here
// runs, or calls the code that it judges. Lengths are in centimetres, and the readings are those
// that `hoist.without_glitches` returns.
import ./pipe_list { Pipe }
import ./records { Reading }
import ./rig { Rig }
import ./tracking { Position }

// The bit is within the hole, the hole never gets shallower, and the empty hoist moves no bit.
pub spec fn keeps_rules(positions: [Position]) -> Bool {
  (every position in positions { position.bit <= position.hole }) and every i in 1..positions.size {
    before = positions[i - 1]
    after = positions[i]
    after.hole >= before.hole and (before.is_carried or after.is_carried or after.bit == before.bit)
  }
}

// A day has a counted depth from its start if unbroken records lead to a loaded reading.
pub spec fn counts_when_it_can(readings: [Reading], rig: Rig, positions: [Position]) -> Bool {
  keeps_count(readings, rig, positions)
    and if positions.first() is some(first) {
      (first.counted_depth is not none) == any loaded in 0..positions.size {
        positions[loaded].is_carried and is_unbroken(readings, rig, 0, loaded)
      }
    }
}

// After that, it has one whenever the hoist is loaded, and from then until a gap.
pub spec fn keeps_count(readings: [Reading], rig: Rig, positions: [Position]) -> Bool {
  every i in 1..positions.size {
    goes_on = positions[i - 1].counted_depth is not none and not is_after_gap(readings, rig, i)
    (positions[i].counted_depth is not none) == (positions[i].is_carried or goes_on)
  }
}

// The counted depth is the listed length of the pipe in the hole, less what's above the floor. On
// the loaded hoist, that's the hoist's height, so the recorded depth has no part in it.
pub spec fn counts_by_the_list(
  readings: [Reading],
  pipes: [Pipe],
  rig: Rig,
  positions: [Position],
) -> Bool {
  positions.size <= readings.size and every i, position in positions {
    above_floor = position.string_length.units - position.bit.units
    position.pipes <= pipes.size
      and (not position.is_carried or above_floor == height(readings[i], rig))
      and if position.counted_depth is some(depth) {
        depth.units == listed_length(pipes, position.pipes) - above_floor
      }
  }
}

pub spec fn listed_length(pipes: [Pipe], count: Int) -> Int {
  pipes[..count.clamp(0, pipes.size)].sum(pipe => pipe.length.units)
}

pub spec fn height(reading: Reading, rig: Rig) -> Int {
  reading.hoist_height.units - rig.floor_height.units
}

pub spec fn is_after_gap(readings: [Reading], rig: Rig, index: Int) -> Bool {
  0 < index < readings.size and readings[index].at - readings[index - 1].at > rig.max_gap
}

pub spec fn is_unbroken(readings: [Reading], rig: Rig, first: Int, last: Int) -> Bool {
  every i in first + 1..=last { not is_after_gap(readings, rig, i) }
}
