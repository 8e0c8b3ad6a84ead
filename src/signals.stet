// All that the activities are recognized from.
import ./reading { Reading }
import ./rig { Rig }
import ./runs { Run }
import ./tracking { Position }

// There's a position for each reading.
pub data Signals { readings: [Reading], positions: [Position], rig: Rig }

pub fn Signals.is_pumping(self, i: Size) -> Bool? { @rig.is_pumping(@readings[i]) }

// Whether the string hangs from the hoist at this reading, with no gap before the next.
pub fn Signals.is_seen_loaded(self, i: Size) -> Bool {
  @positions[i].is_carried and not @rig.has_gap_before(@readings, i + 1)
}

pub fn Signals.duration(self, run: Run) -> Duration {
  @readings[run.end].at - @readings[run.first].at
}
