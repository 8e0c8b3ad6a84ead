// Works out when the hoist carries the string, and where it takes hold and lets go.
import ./bad_readings { holds }
import ./reading { Reading, are_in_order }
import ./rig { Rig }
import ./units { Metres, apart }

// Says for each reading whether the hoist carries the string. A spike that's over too soon for the
// crew to have worked the slips is ignored. Weight on the bit can make the hoist look empty, so it
// doesn't let go of a string that's turning with the pumps on.
pub fn carrying(readings: [Reading], rig: Rig) -> List<Bool> {
  proved require are_in_order(readings)
  claim result.size == readings.size
  claim goes_by_load(readings, rig, result)

  is_heavy = readings.map(reading => reading.hook_load > rig.empty_load)

  // The spikes go first, or one would load an empty hoist for as long as it turned and pumped.
  var is_carried = bad_readings.without_spikes(readings, rig, is_heavy)
  spec by_load = is_carried
  for i in 1..readings.size {
    invariant is_carried.size == readings.size and every k in 0..readings.size {
      is_kept =
        0 < k < i and is_carried[k - 1] and (is_heavy[k] or is_driven(readings, rig, is_carried, k))
      is_carried[k] == (by_load[k] or is_kept)
    }

    if is_carried[i - 1] and (is_heavy[i] or rig.is_turning_and_pumping(readings[i])) {
      is_carried[i] = true
    }
  }

  is_carried
}

// A string that's being driven is never let go. Apart from that, a hook load that stays on one side
// of the empty load for longer than a spike is believed.
pub spec fn goes_by_load(readings: [Reading], rig: Rig, is_carried: [Bool]) -> Bool {
  is_heavy = readings.map(reading => reading.hook_load > rig.empty_load)
  is_carried.size == readings.size
    and (every i in 0..readings.size {
      is_carried[i] or not is_driven(readings, rig, is_carried, i)
    })
    and every last in 0..readings.size {
      every first in 0..last {
        if readings[last].at - readings[first].at > rig.max_spike and holds(is_heavy, first, last) {
          every i in first..=last {
            is_carried[i] == (is_heavy[first] or is_driven(readings, rig, is_carried, i))
          }
        }
      }
    }
}

// The hoist had the string at the reading before, and this one records both rotation and flow.
pub spec fn is_driven(readings: [Reading], rig: Rig, is_carried: [Bool], index: Int) -> Bool {
  0 < index < min(readings.size, is_carried.size)
    and is_carried[index - 1]
    and readings[index].rotation is some(rate)
    and rate.abs() >= rig.min_rotation
    and readings[index].pump_flow is some(flow)
    and flow >= rig.min_flow
}

// The hoist's height when the weight changed hands, as far as the readings show it.
pub data Handover {
  likeliest: Metres,
  lowest: Metres,
  highest: Metres,
  // How far the empty hoist went between its two nearest readings, if the height is left open.
  empty_travel: Metres,
}

fn exactly(height: Metres) -> Handover {
  Handover { likeliest: height, lowest: height, highest: height, empty_travel: 0 }
}

// An empty hoist that goes no farther than this between two readings is standing still.
const sway: Metres = 0.25

// The handover is between two neighboring readings. A hoist that was moving may have gone on with
// the load after the loaded reading, or begun before it, but no farther than it went between that
// reading and the next loaded one. The empty hoist only shows where, if it's standing still.
pub fn handover(
  readings: [Reading],
  is_loaded: [Bool],
  rig: Rig,
  loaded: Size,
  empty: Size,
) -> Handover {
  height = readings[loaded].hoist_height
  neighbor = loaded + (loaded - empty)
  if is_loaded.get(neighbor) != true { return exactly(height) }
  if rig.has_gap_before(readings, loaded) or rig.has_gap_before(readings, loaded + 1) {
    return exactly(height)
  }

  reach = height + (height - readings[neighbor].hoist_height)
  (lowest, highest) = (min(height, reach), max(height, reach))
  likeliest = readings[empty].hoist_height.clamp(lowest, highest)
  beyond = empty + (empty - loaded)
  if is_loaded.get(beyond) != false { return exactly(likeliest) }
  empty_travel = apart(readings[beyond].hoist_height, readings[empty].hoist_height)
  if empty_travel <= sway { return exactly(likeliest) }
  Handover { likeliest, lowest, highest, empty_travel }
}
