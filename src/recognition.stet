// Recognizes what the rig was doing between each reading and the next.
import ./activity { Activity, is_drilling }
import ./activity_rules { fits_records, marks_connections }
import ./empty_hoist
import ./loaded_hoist
import ./pumping_out
import ./reading { Reading, are_in_order }
import ./rig { Rig }
import ./signals { Signals }
import ./tracking { Position }

// Returns one activity for each pair of neighboring readings.
pub fn recognize(readings: [Reading], positions: [Position], rig: Rig) -> List<Activity> {
  require readings.size == positions.size > 0
  proved require are_in_order(readings)
  claim result.size == readings.size - 1
  claim every i, activity in result { fits_records(activity, readings, positions, rig, i) }

  claim marks_connections(result, readings, positions, rig)

  signals = Signals { readings, positions, rig }
  empty = empty_hoist.recognize(signals)
  var loaded = loaded_hoist.recognize(signals)
  pumping_out.mark(signals, edit loaded, empty)
  List.filled_by(readings.size - 1, i => {
    if rig.has_gap_before(readings, i + 1) {
      :unknown
    } else if positions[i].is_carried {
      loaded[i]
    } else {
      empty[i]
    }
  })
}

// Recognizes the day again, now that the driller's book has deepened the hole. That may only take
// drilling away. Otherwise, deeper hole could make a pause of slight work that was dropped as
// noise, and so join it to the drilling beside it.
pub fn revise(
  earlier: [Activity],
  readings: [Reading],
  positions: [Position],
  rig: Rig,
) -> List<Activity> {
  require readings.size == positions.size == earlier.size + 1
  proved require are_in_order(readings)
  proved require every i, activity in earlier {
    fits_records(activity, readings, positions, rig, i)
  }

  claim result.size == earlier.size
  claim every i, activity in result { fits_records(activity, readings, positions, rig, i) }
  claim marks_connections(result, readings, positions, rig)
  claim every i, activity in result { not is_drilling(activity) or is_drilling(earlier[i]) }

  work = recognize(readings, positions, rig)
  List.filled_by(work.size, i => {
    if is_drilling(work[i]) and not is_drilling(earlier[i]) { earlier[i] } else { work[i] }
  })
}
