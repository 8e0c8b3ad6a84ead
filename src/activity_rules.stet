// What's claimed of the activities that recognition.stet works out, one from each reading to the
// next. Nothing here runs, or calls the code that it judges.
part proofs/activity_rules

import ./activity { Activity }
import ./reading { Reading }
import ./rig { Rig }
import ./runs { Run }
import ./signals { Signals }
import ./track_rules
import ./tracking { Position }

// The time from this reading to the next is unknown just if it's a gap, or the hoist is loaded and
// there's no pump flow. Only an empty hoist is said to do an empty hoist's work. And where a gap
// has left no count to go by, a bit that's recorded in the hole isn't said to be out of it.
pub spec fn fits_records(
  activity: Activity,
  readings: [Reading],
  positions: [Position],
  rig: Rig,
  index: Int,
) -> Bool {
  if not 0 <= index < min(readings.size, positions.size) - 1 { return false }
  is_gap = readings[index + 1].at - readings[index].at > rig.max_gap
  is_carried = positions[index].is_carried
  (activity == :unknown) == (is_gap or (is_carried and readings[index].pump_flow is none))
    and not (is_carried and activity.is_hoist_empty)
    and if activity == :out_of_hole and positions[index].counted_depth is none {
      (readings[index].recorded_depth else 0) <= rig.pipe_tolerance
    }
}

// The hoist is empty from reading `first` until `end`, the records show all of that and a loaded
// reading on each side, and the string in the hole comes out of it with another length.
pub spec fn is_connection(
  readings: [Reading],
  positions: [Position],
  rig: Rig,
  first: Int,
  end: Int,
) -> Bool {
  0 < first < end < positions.size
    and positions[first - 1].is_carried
    and positions[end].is_carried
    and (every i in first..end { not positions[i].is_carried })
    and track_rules.is_unbroken(readings, rig, first - 1, end)
    and positions[first].string_length != 0
    and positions[first].string_length != positions[end].string_length
}

pub spec fn connection_work(before: Position, after: Position) -> Activity {
  if after.string_length > before.string_length { :adding_pipe } else { :removing_pipe }
}

// All of each connection is adding or removing pipe, and nothing else is.
pub spec fn marks_connections(
  work: [Activity],
  readings: [Reading],
  positions: [Position],
  rig: Rig,
) -> Bool {
  work.size <= positions.size
    and (every end in 0..=work.size {
      every first in 0..end {
        if is_connection(readings, positions, rig, first, end) {
          every i in first..end { work[i] == connection_work(positions[first], positions[end]) }
        }
      }
    })
    and every i, activity in work {
      if activity is :adding_pipe | :removing_pipe { is_in_connection(readings, positions, rig, i) }
    }
}

pub spec fn is_in_connection(
  readings: [Reading],
  positions: [Position],
  rig: Rig,
  index: Int,
) -> Bool {
  any end in index + 1..positions.size {
    any first in 0..=index { is_connection(readings, positions, rig, first, end) }
  }
}

// Each is the same, or is one kind of a loaded hoist's known work in place of another.
pub spec fn is_refined(work: [Activity], earlier: [Activity]) -> Bool {
  work.size == earlier.size and every i, activity in work {
    activity == earlier[i] or (is_loaded_work(activity) and is_loaded_work(earlier[i]))
  }
}

pub spec fn is_loaded_work(activity: Activity) -> Bool {
  activity != :unknown and not activity.is_hoist_empty
}

// What `fits_records` asks of an empty hoist's work, if no gap follows the reading.
pub spec fn fits_empty_hoist(activity: Activity, signals: Signals, index: Int) -> Bool {
  0 <= index < min(signals.readings.size, signals.positions.size)
    and (activity.is_hoist_empty or activity == :circulating)
    and if activity == :out_of_hole and signals.positions[index].counted_depth is none {
      (signals.readings[index].recorded_depth else 0) <= signals.rig.pipe_tolerance
    }
}

// Each is the same, or has become part of a trip. That hides no drilling, circulating, unknown time
// or time out of the hole.
pub spec fn only_folds(folded: [Activity], activities: [Activity]) -> Bool {
  folded.size == activities.size and every i, activity in activities {
    folded[i] == activity
      or (not is_never_hidden(activity) and folded[i] is :pulling_out | :running_in)
  }
}

pub spec fn is_never_hidden(activity: Activity) -> Bool {
  activity is :drilling | :sliding | :circulating | :unknown | :out_of_hole
}
