// What has to be known about a rig, and about the start of its day, to make sense of its records.
import ./reading { Reading, are_in_order }
import ./units { Distance, Metres }

// The options in main.stet say what each field means.
pub data Rig {
  empty_load: F64,
  min_load: F64 = 0.0,
  floor_height: Metres = 0,
  pipes_in_hole: Size? = none,
  hole_depth: Distance = 0,
  min_flow: F64 = 50.0,
  min_rotation: F64 = 5.0,
  pipe_tolerance: Distance = 1,
  depth_tolerance: Distance = 1,
  max_gap: Duration = 30s,
  max_spike: Duration = 10s,
}

// The defaults, for the command line to show. This isn't a rig to use, since no one empty load
// suits every rig, and the command requires one.
pub const usual = Rig { empty_load: 0.0 }

// Whether the records are missing between this reading and the one before.
pub fn Rig.has_gap_before(self, readings: [Reading], index: Size) -> Bool {
  0 < index < readings.size and readings[index].at - readings[index - 1].at > @max_gap
}

pub fn Rig.may_be_rotating(self, reading: Reading) -> Bool {
  if reading.rotation is some(rate) { rate.abs() >= @min_rotation } else { true }
}

pub fn Rig.is_pumping(self, reading: Reading) -> Bool? { (try reading.pump_flow) >= @min_flow }

// Both have to be recorded.
pub fn Rig.is_turning_and_pumping(self, reading: Reading) -> Bool {
  reading.rotation is not none and @may_be_rotating(reading) and @is_pumping(reading) == true
}
