// What has to be known about a rig, and about the start of its day, to make sense of its records.
import ./reading { Reading, are_in_order }
import ./runs { Run }
import ./units { Distance, Metres }

// The options in main.stet say what each field means.
pub data Rig {
  empty_load: F64,
  min_load: F64 = 0.0,
  floor_height: Metres = 0,
  pipes_in_hole: Size? = none,
  hole_depth: Distance = 0,
  min_flow: F64 = 50.0,
  min_rotation: F64 = 5.0,
  pipe_tolerance: Distance = 1,
  depth_tolerance: Distance = 1,
  max_gap: Duration = 30s,
  max_spike: Duration = 10s,
}

// The defaults, for the command line to show. No one empty load suits every rig, so it's required.
pub const usual = Rig { empty_load: 0.0 }

// Whether the records are missing between this reading and the one before.
pub fn Rig.has_gap_before(self, readings: [Reading], index: Size) -> Bool {
  0 < index < readings.size and readings[index].at - readings[index - 1].at > @max_gap
}

pub fn Rig.may_be_rotating(self, reading: Reading) -> Bool {
  if reading.rotation is some(rate) { rate.abs() >= @min_rotation } else { true }
}

pub fn Rig.is_pumping(self, reading: Reading) -> Bool? { (try reading.pump_flow) >= @min_flow }

// Both have to be recorded.
pub fn Rig.is_turning_and_pumping(self, reading: Reading) -> Bool {
  reading.rotation is not none and @may_be_rotating(reading) and @is_pumping(reading) == true
}

// Takes a signal that's on or off at each reading, and undoes any change that's too brief to trust.
// The briefest go first, so that the seconds between a real change and a spike aren't taken for
// one.
pub fn Rig.without_spikes(self, readings: [Reading], take signal: List<Bool>) -> List<Bool> {
  require signal.size == readings.size
  proved require are_in_order(readings)
  claim result.size == (old signal).size
  claim @keeps_what_lasts(readings, old signal, result)

  var longest = 1, has_longer = true
  while has_longer {
    has_longer = false
    for run in runs.of(signal) {
      if not @is_spike(readings, run) { continue }
      if run.end - run.first > longest {
        has_longer = true
      } else {
        for i in run.first..run.end { signal[i] = signal[run.first - 1] }
      }
    }

    longest *= 2
  }

  signal
}

// Wherever the signal holds for longer than a spike, it's believed.
pub spec fn Rig.keeps_what_lasts(
  self,
  readings: [Reading],
  signal: [Bool],
  believed: [Bool],
) -> Bool {
  signal.size == believed.size == readings.size and every last in 0..readings.size {
    every first in 0..last {
      if readings[last].at - readings[first].at > @max_spike and holds(signal, first, last) {
        every i in first..=last { believed[i] == signal[first] }
      }
    }
  }
}

pub spec fn holds(signal: [Bool], first: Int, last: Int) -> Bool {
  0 <= first and last < signal.size and every i in first..=last { signal[i] == signal[first] }
}

// One reading that's out of line is a spike even in records that are too far apart to show that it
// was over in time. Otherwise a noisy load that crosses the threshold slowly would flicker.
fn Rig.is_spike(self, readings: [Reading], run: Run) -> Bool {
  if run.first == 0 or run.end == readings.size { return false }
  lead = readings[run.first].at - readings[run.first - 1].at
  length = readings[run.end].at - readings[run.first].at
  if run.end - run.first == 1 {
    max(lead, length) <= @max_spike
  } else {
    lead + length <= @max_spike
  }
}
