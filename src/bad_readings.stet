// Rules out what the sensors can't really have measured. There are three kinds of bad reading.
// - An impossible value is a hook load at or below --min-load, or a height that's out of the
//   hoist's reach. Its row is skipped.
// - A glitch is a height that leaps away and leaps back within --max-spike. Its rows are skipped. A
//   leap is a change that's faster than any hoist, and one that doesn't come back is believed.
// - A spike is a hook load or a rotation that crosses its threshold and is back within --max-spike.
//   Its rows are kept, and only the crossing is ignored.
import ./reading { Reading, are_in_order }
import ./rig { Rig }
import ./runs { Run }
import ./units { Metres, apart }

// Whether an option has ruled out a value that was recorded.
pub data RuledOut { load: Bool = false, height: Bool = false }

// A sensor that drops out may read 0 or less, which would look like an empty hoist.
pub fn possible_load(recorded: F64?, rig: Rig, edit ruled_out: RuledOut) -> F64? {
  load = try recorded
  if load > rig.min_load { return load }
  ruled_out.load = true
  none
}

// No hoist gets farther than this from the rig floor.
const hoist_reach: Metres = 100

// A height beyond the hoist's reach, such as -9999, is a missing value.
pub fn possible_height(recorded: F64?, rig: Rig, edit ruled_out: RuledOut) -> Metres? {
  number = try recorded
  if units.to_metres(number) is some(height) and apart(height, rig.floor_height) <= hoist_reach {
    return height
  }

  ruled_out.height = true
  none
}

pub fn RuledOut.why_no_row_is_left(self) -> Text {
  if not @load and not @height { return "no row has both a hook_load and a hoist_height" }
  var why = "no row is left"
  if @load {
    why.add(", and --min-load ruled out a hook_load that's at or below it")
  }

  if @height {
    why.add(", and --floor-height ruled out a hoist_height that's more than 100 m from it")
  }

  why
}

// No hoist goes farther than this in a second.
const top_speed: Metres = 2

// Leaves out the readings where the height leaps away and soon leaps back. Otherwise one bad
// reading would deepen the hole for good, and hide the drilling that came after it.
pub fn without_glitches(readings: [Reading], rig: Rig) -> List<Reading> {
  proved require are_in_order(readings)
  claim are_in_order(result) and only_drops_glitches(readings, rig, result)
  claim has_no_glitch(result, rig)

  var steady = List<Reading>(), next: Size = 0
  while next < readings.size {
    // What's been kept so far is in order, and has no glitch.
    invariant next <= readings.size and are_in_order(steady) and has_no_glitch(steady, rig)
    invariant every i in 0..next {
      is_among(readings[i], steady) or follows_leap(readings, rig, i)
    }

    invariant if next < readings.size and steady.last() is some(last) {
      identical(last, readings[next - 1]) or is_leap(readings[next - 1], readings[next])
    }

    // No leap that's been kept will turn out to be a glitch.
    invariant every away in 1..steady.size {
      every back in next..readings.size {
        before = if back == next { steady[steady.size - 1] } else { readings[back - 1] }
        not leaps_back(steady[away - 1], steady[away], before, readings[back], rig)
      }
    }

    if steady.last() is some(before) and leap_back(before, readings, rig, next) is some(back) {
      next = back
    } else {
      steady.push(readings[next])
      next += 1
    }
  }

  steady
}

// If the height leaps from `before` to this reading, finds where it first leaps the other way, if
// that's soon.
fn leap_back(before: Reading, readings: [Reading], rig: Rig, away: Size) -> Size? {
  proved require are_in_order(readings), away < readings.size, before.at < readings[away].at
  claim match result {
    some(back) => away < back < readings.size
      and leaps_back(before, readings[away], readings[back - 1], readings[back], rig)
    none => every back in away + 1..readings.size {
      not leaps_back(before, readings[away], readings[back - 1], readings[back], rig)
    }
  }

  direction = leap(before, readings[away])
  if direction == 0 { return none }
  for back in away + 1..readings.size {
    if readings[back].at - readings[away].at > rig.max_spike { break }
    if leap(readings[back - 1], readings[back]) == -direction { return back }
  }

  none
}

// 1 for a leap up, -1 for a leap down, and otherwise 0.
fn leap(before: Reading, after: Reading) -> Int {
  rise = after.hoist_height - before.hoist_height
  if rise.abs() > top_speed * (after.at - before.at).ms().ceil_div(1000) {
    rise.units.sign()
  } else {
    0
  }
}

// No reading is made up or changed, and one is only left out within --max-spike of a leap.
pub spec fn only_drops_glitches(readings: [Reading], rig: Rig, steady: [Reading]) -> Bool {
  (every kept in steady { is_among(kept, readings) })
    and every i, reading in readings { is_among(reading, steady) or follows_leap(readings, rig, i) }
}

pub spec fn is_among(reading: Reading, readings: [Reading]) -> Bool {
  any other in readings { identical(other, reading) }
}

pub spec fn follows_leap(readings: [Reading], rig: Rig, index: Int) -> Bool {
  index < readings.size and any i in 1..=index {
    is_leap(readings[i - 1], readings[i]) and readings[index].at - readings[i].at <= rig.max_spike
  }
}

// No leap is followed by one the other way within --max-spike.
pub spec fn has_no_glitch(readings: [Reading], rig: Rig) -> Bool {
  every back in 0..readings.size {
    every away in 1..back {
      not leaps_back(readings[away - 1], readings[away], readings[back - 1], readings[back], rig)
    }
  }
}

// The height leaps from `start` to `away`, and soon leaps the other way from `end` to `back`.
pub spec fn leaps_back(
  start: Reading,
  away: Reading,
  end: Reading,
  back: Reading,
  rig: Rig,
) -> Bool {
  is_leap(start, away)
    and is_leap(end, back)
    and rises(start, away) != rises(end, back)
    and back.at - away.at <= rig.max_spike
}

pub spec fn rises(before: Reading, after: Reading) -> Bool {
  after.hoist_height > before.hoist_height
}

// More than 2 m for each second, or part of one.
pub spec fn is_leap(before: Reading, after: Reading) -> Bool {
  centimetres = (after.hoist_height.units - before.hoist_height.units).abs()
  centimetres > 200 * (after.at - before.at).ms().ceil_div(1000)
}

// Takes a signal that's on or off at each reading, and undoes any change that's too brief to trust.
// The briefest go first, so that the seconds between a real change and a spike aren't taken for
// one.
pub fn without_spikes(readings: [Reading], rig: Rig, take signal: List<Bool>) -> List<Bool> {
  require signal.size == readings.size
  proved require are_in_order(readings)
  claim result.size == (old signal).size
  claim keeps_what_lasts(readings, rig, old signal, result)

  var longest = 1, has_longer = true
  while has_longer {
    has_longer = false
    for run in runs.of(signal) {
      if not is_spike(readings, rig, run) { continue }
      if run.end - run.first > longest {
        has_longer = true
      } else {
        for i in run.first..run.end { signal[i] = signal[run.first - 1] }
      }
    }

    longest *= 2
  }

  signal
}

// One reading that's out of line is a spike even in records that are too far apart to show that it
// was over in time. Otherwise a noisy load that crosses the threshold slowly would flicker.
fn is_spike(readings: [Reading], rig: Rig, run: Run) -> Bool {
  if run.first == 0 or run.end == readings.size { return false }
  lead = readings[run.first].at - readings[run.first - 1].at
  length = readings[run.end].at - readings[run.first].at
  if run.end - run.first == 1 {
    max(lead, length) <= rig.max_spike
  } else {
    lead + length <= rig.max_spike
  }
}

// Wherever the signal holds for longer than a spike, it's believed.
pub spec fn keeps_what_lasts(
  readings: [Reading],
  rig: Rig,
  signal: [Bool],
  believed: [Bool],
) -> Bool {
  signal.size == believed.size == readings.size and every last in 0..readings.size {
    every first in 0..last {
      if readings[last].at - readings[first].at > rig.max_spike and holds(signal, first, last) {
        every i in first..=last { believed[i] == signal[first] }
      }
    }
  }
}

pub spec fn holds(signal: [Bool], first: Int, last: Int) -> Bool {
  0 <= first and last < signal.size and every i in first..=last { signal[i] == signal[first] }
}
