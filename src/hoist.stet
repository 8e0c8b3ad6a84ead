// Works out when the hoist carries the string, and where it takes hold and lets go.
import ./records { Reading }
import ./rig { Rig }
import ./units { Metres }

// Says for each reading whether the hoist carries the string. A jolt that's over too soon for the
// crew to have worked the slips is ignored.
pub fn carrying(readings: [Reading], rig: Rig) -> List<Bool> {
  claim result.size == readings.size

  rig.without_spikes(readings, readings.map(reading => reading.hook_load > rig.empty_load))
}

// No hoist goes farther than this in a second.
const top_speed: Metres = 2

// Where the height leaps away and soon leaps back, it's held at its earlier value. Otherwise one
// bad reading would deepen the hole for good, and hide the drilling that came after it.
pub fn without_glitches(take readings: List<Reading>, rig: Rig) -> List<Reading> {
  claim result.size == (old readings).size

  var departure: Size? = none
  for index in 1..readings.size {
    direction = leap(readings[index - 1], readings[index])
    if direction == 0 { continue }
    if departure is some(first)
        and readings[index].at - readings[first].at <= rig.max_spike
        and direction == -leap(readings[first - 1], readings[first]) {
      for i in first..index { readings[i].hoist_height = readings[first - 1].hoist_height }
      departure = none
    } else {
      departure = index
    }
  }

  readings
}

// 1 for an impossible rise, -1 for an impossible fall, and otherwise 0.
fn leap(before: Reading, after: Reading) -> Int {
  rise = after.hoist_height - before.hoist_height
  if rise.abs() > top_speed * (after.at - before.at).ms().ceil_div(1000) {
    rise.units.sign()
  } else {
    0
  }
}

// The hoist's height when the weight changed hands, between two neighboring readings. A hoist that
// was moving may have gone on with the load after the loaded reading, or begun before it, but no
// farther than it went between that reading and the next loaded one.
pub fn handover_height(
  readings: [Reading],
  is_loaded: [Bool],
  rig: Rig,
  loaded: Size,
  empty: Size,
) -> Metres {
  height = readings[loaded].hoist_height
  neighbor = loaded + (loaded - empty)
  if is_loaded.get(neighbor) != true { return height }
  if rig.has_gap_before(readings, loaded) or rig.has_gap_before(readings, loaded + 1) {
    return height
  }

  reach = height + (height - readings[neighbor].hoist_height)
  readings[empty].hoist_height.clamp(min(height, reach), max(height, reach))
}
