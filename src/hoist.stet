// Works out when the hoist carries the string, and where it takes hold and lets go.
import ./records { Reading }
import ./rig { Rig }
import ./units { Metres }

// Says for each reading whether the hoist carries the string. A jolt that's over too soon for the
// crew to have worked the slips is ignored.
pub fn carrying(readings: [Reading], rig: Rig) -> List<Bool> {
  claim result.size == readings.size

  rig.without_spikes(readings, readings.map(reading => reading.hook_load > rig.empty_load))
}

// The hoist's height when the weight changed hands, between two neighboring readings. A hoist that
// was moving may have gone on with the load after the loaded reading, or begun before it, but no
// farther than it went between that reading and the next loaded one.
pub fn handover_height(
  readings: [Reading],
  is_loaded: [Bool],
  rig: Rig,
  loaded: Size,
  empty: Size,
) -> Metres {
  height = readings[loaded].hoist_height
  neighbor = loaded + (loaded - empty)
  if is_loaded.get(neighbor) != true { return height }
  if rig.has_gap_before(readings, loaded) or rig.has_gap_before(readings, loaded + 1) {
    return height
  }

  reach = height + (height - readings[neighbor].hoist_height)
  readings[empty].hoist_height.clamp(min(height, reach), max(height, reach))
}
