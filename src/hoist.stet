// Works out when the hoist carries the string, and where it takes hold and lets go.
import ./reading { Reading, are_in_order }
import ./rig { Rig, holds }
import ./units { Metres, apart }

// Says for each reading whether the hoist carries the string. A jolt that's over too soon for the
// crew to have worked the slips is ignored. Weight on the bit can make the hoist look empty, so it
// doesn't let go of a string that's turning with the pumps on.
pub fn carrying(readings: [Reading], rig: Rig) -> List<Bool> {
  proved require are_in_order(readings)
  claim result.size == readings.size
  claim goes_by_load(readings, rig, result)

  is_heavy = readings.map(reading => reading.hook_load > rig.empty_load)

  // The jolts go first, or one would load an empty hoist for as long as it turned and pumped.
  var is_carried = rig.without_spikes(readings, is_heavy)
  spec by_load = is_carried
  for i in 1..readings.size {
    invariant is_carried.size == readings.size and every k in 0..readings.size {
      is_kept =
        0 < k < i and is_carried[k - 1] and (is_heavy[k] or is_driven(readings, rig, is_carried, k))
      is_carried[k] == (by_load[k] or is_kept)
    }

    if is_carried[i - 1] and (is_heavy[i] or rig.is_turning_and_pumping(readings[i])) {
      is_carried[i] = true
    }
  }

  is_carried
}

// A string that's being driven is never let go. Apart from that, a hook load that stays on one side
// of the empty load for longer than a spike is believed.
pub spec fn goes_by_load(readings: [Reading], rig: Rig, is_carried: [Bool]) -> Bool {
  is_heavy = readings.map(reading => reading.hook_load > rig.empty_load)
  is_carried.size == readings.size
    and (every i in 0..readings.size {
      is_carried[i] or not is_driven(readings, rig, is_carried, i)
    })
    and every last in 0..readings.size {
      every first in 0..last {
        if readings[last].at - readings[first].at > rig.max_spike and holds(is_heavy, first, last) {
          every i in first..=last {
            is_carried[i] == (is_heavy[first] or is_driven(readings, rig, is_carried, i))
          }
        }
      }
    }
}

// The hoist had the string at the reading before, and this one records both rotation and flow.
pub spec fn is_driven(readings: [Reading], rig: Rig, is_carried: [Bool], index: Int) -> Bool {
  0 < index < min(readings.size, is_carried.size)
    and is_carried[index - 1]
    and readings[index].rotation is some(rate)
    and rate.abs() >= rig.min_rotation
    and readings[index].pump_flow is some(flow)
    and flow >= rig.min_flow
}

// No hoist goes farther than this in a second.
const top_speed: Metres = 2

// Leaves out the readings where the height leaps away and soon leaps back. Otherwise one bad
// reading would deepen the hole for good, and hide the drilling that came after it.
pub fn without_glitches(readings: [Reading], rig: Rig) -> List<Reading> {
  proved require are_in_order(readings)
  claim are_in_order(result) and only_drops_glitches(readings, rig, result)
  claim has_no_glitch(result, rig)

  var steady = List<Reading>(), next: Size = 0
  while next < readings.size {
    // What's been kept so far is in order, and has no glitch.
    invariant next <= readings.size and are_in_order(steady) and has_no_glitch(steady, rig)
    invariant every i in 0..next {
      is_among(readings[i], steady) or follows_leap(readings, rig, i)
    }

    invariant if next < readings.size and steady.last() is some(last) {
      identical(last, readings[next - 1]) or is_leap(readings[next - 1], readings[next])
    }

    // No leap that's been kept will turn out to be a glitch.
    invariant every away in 1..steady.size {
      every back in next..readings.size {
        before = if back == next { steady[steady.size - 1] } else { readings[back - 1] }
        not leaps_back(steady[away - 1], steady[away], before, readings[back], rig)
      }
    }

    if steady.last() is some(before) and leap_back(before, readings, rig, next) is some(back) {
      next = back
    } else {
      steady.push(readings[next])
      next += 1
    }
  }

  steady
}

// If the height leaps from `before` to this reading, finds where it first leaps the other way, if
// that's soon.
fn leap_back(before: Reading, readings: [Reading], rig: Rig, away: Size) -> Size? {
  proved require are_in_order(readings), away < readings.size, before.at < readings[away].at
  claim match result {
    some(back) => away < back < readings.size
      and leaps_back(before, readings[away], readings[back - 1], readings[back], rig)
    none => every back in away + 1..readings.size {
      not leaps_back(before, readings[away], readings[back - 1], readings[back], rig)
    }
  }

  direction = leap(before, readings[away])
  if direction == 0 { return none }
  for back in away + 1..readings.size {
    if readings[back].at - readings[away].at > rig.max_spike { break }
    if leap(readings[back - 1], readings[back]) == -direction { return back }
  }

  none
}

// No reading is made up or changed, and one is only left out within a spike's time of an impossible
// leap.
pub spec fn only_drops_glitches(readings: [Reading], rig: Rig, steady: [Reading]) -> Bool {
  (every kept in steady { is_among(kept, readings) })
    and every i, reading in readings { is_among(reading, steady) or follows_leap(readings, rig, i) }
}

pub spec fn is_among(reading: Reading, readings: [Reading]) -> Bool {
  any other in readings { identical(other, reading) }
}

pub spec fn follows_leap(readings: [Reading], rig: Rig, index: Int) -> Bool {
  index < readings.size and any i in 1..=index {
    is_leap(readings[i - 1], readings[i]) and readings[index].at - readings[i].at <= rig.max_spike
  }
}

// No impossible leap is followed by one the other way within a spike's time.
pub spec fn has_no_glitch(readings: [Reading], rig: Rig) -> Bool {
  every back in 0..readings.size {
    every away in 1..back {
      not leaps_back(readings[away - 1], readings[away], readings[back - 1], readings[back], rig)
    }
  }
}

// The height leaps from `start` to `away`, and soon leaps the other way from `end` to `back`.
pub spec fn leaps_back(
  start: Reading,
  away: Reading,
  end: Reading,
  back: Reading,
  rig: Rig,
) -> Bool {
  is_leap(start, away)
    and is_leap(end, back)
    and rises(start, away) != rises(end, back)
    and back.at - away.at <= rig.max_spike
}

pub spec fn rises(before: Reading, after: Reading) -> Bool {
  after.hoist_height > before.hoist_height
}

// More than 2 m for each second, or part of one.
pub spec fn is_leap(before: Reading, after: Reading) -> Bool {
  centimetres = (after.hoist_height.units - before.hoist_height.units).abs()
  centimetres > 200 * (after.at - before.at).ms().ceil_div(1000)
}

// 1 for an impossible rise, -1 for an impossible fall, and otherwise 0.
fn leap(before: Reading, after: Reading) -> Int {
  rise = after.hoist_height - before.hoist_height
  if rise.abs() > top_speed * (after.at - before.at).ms().ceil_div(1000) {
    rise.units.sign()
  } else {
    0
  }
}

// The hoist's height when the weight changed hands, as far as the readings show it.
pub data Handover {
  likeliest: Metres,
  lowest: Metres,
  highest: Metres,
  // How far the empty hoist went between its two nearest readings, if the height is left open.
  empty_travel: Metres,
}

fn exactly(height: Metres) -> Handover {
  Handover { likeliest: height, lowest: height, highest: height, empty_travel: 0 }
}

// An empty hoist that goes no farther than this between two readings is standing still.
const sway: Metres = 0.25

// The handover is between two neighboring readings. A hoist that was moving may have gone on with
// the load after the loaded reading, or begun before it, but no farther than it went between that
// reading and the next loaded one. The empty hoist only shows where, if it's standing still.
pub fn handover(
  readings: [Reading],
  is_loaded: [Bool],
  rig: Rig,
  loaded: Size,
  empty: Size,
) -> Handover {
  height = readings[loaded].hoist_height
  neighbor = loaded + (loaded - empty)
  if is_loaded.get(neighbor) != true { return exactly(height) }
  if rig.has_gap_before(readings, loaded) or rig.has_gap_before(readings, loaded + 1) {
    return exactly(height)
  }

  reach = height + (height - readings[neighbor].hoist_height)
  (lowest, highest) = (min(height, reach), max(height, reach))
  likeliest = readings[empty].hoist_height.clamp(lowest, highest)
  beyond = empty + (empty - loaded)
  if is_loaded.get(beyond) != false { return exactly(likeliest) }
  empty_travel = apart(readings[beyond].hoist_height, readings[empty].hoist_height)
  if empty_travel <= sway { return exactly(likeliest) }
  Handover { likeliest, lowest, highest, empty_travel }
}
