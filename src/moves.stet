// Splits the string's travel into moves, and says how large each is. A slight move is taken for
// standing still. A small one is logged, but is only working the slips, and makes no trip.
import ./activity { Activity }
import ./depths { starting_reading }
import ./runs { Run }
import ./signals { Signals }
import ./units { Metres, apart }

// The string is still unless it goes farther than `wobble` in `window`.
const wobble: Metres = 0.1
const window = 10s

// A move is slight if it's less than the first of these, and small if it's less than the second.
pub const least_travel: Metres = 0.5
const least_trip_travel: Metres = 3

// Which way the string goes after this reading, whatever the pumps do: :pulling_out, :running_in or
// :idle, and :unknown unless it's seen on the hoist. It's moving if it has just gone one way, and
// goes on that way.
pub fn way_at(signals: Signals, i: Size) -> Activity {
  if not signals.is_seen_loaded(i) { return :unknown }
  (readings, positions) = (signals.readings, signals.positions)
  from = readings[i + 1].at - window
  to = readings[i].at + window
  var earlier = min(i, readings.partition_point(reading => reading.at < from))

  // A bit that was out of the hole may be picked up at another height, which isn't a move.
  while earlier < i and positions[earlier].string_length == 0 { earlier += 1 }
  later = max(i + 1, readings.partition_point(reading => reading.at <= to) - 1)
  past = positions[i + 1].bit - positions[earlier].bit
  next = positions[later].bit - positions[i].bit
  if max(past, next) < -wobble { return :pulling_out }
  if min(past, next) > wobble { :running_in } else { :idle }
}

// For as long as the string goes one way, as `way_at` names it.
pub data Stretch { run: Run, way: Activity }

// The whole day's stretches, whatever the pumps do.
pub fn all_stretches(signals: Signals) -> List<Stretch> {
  split(List.filled_by(signals.readings.size - 1, i => way_at(signals, i)))
}

// The stretches that this work has as pulling out or running in. Each is whole, across any readings
// that are unknown because they lack the pump's flow.
pub fn in_work(signals: Signals, work: [Activity]) -> List<Stretch> {
  ways =
    List.filled_by(work.size, i => if work[i] == :unknown { way_at(signals, i) } else { work[i] })
  split(ways).filter(stretch => stretch.way is :pulling_out | :running_in)
}

fn split(ways: [Activity]) -> List<Stretch> {
  runs.of(ways).map(run => Stretch { run, way: ways[run.first] })
}

// This is asked before any lull has been joined to a move, so it goes by the stretch's two ends.
pub fn Stretch.is_slight(self, signals: Signals) -> Bool {
  apart(signals.positions[@run.first].bit, signals.positions[@run.end].bit) < least_travel
}

// This is asked of the finished work, where a move may have taken in a slight one the other way.
// Its ends would then understate it, so it goes by the farthest that the bit went the move's way.
pub fn Stretch.is_small(self, signals: Signals, work: [Activity]) -> Bool {
  path = signals.positions[@measured_from(signals, work)..=@run.end]
  sign = if @way == :running_in { 1 } else { -1 }
  var start = path[0].bit * sign, farthest: Metres = 0
  for position in path {
    start = min(start, position.bit * sign)
    farthest = max(farthest, position.bit * sign - start)
  }

  farthest < least_trip_travel
}

// As in the log, a move out of the slips begins where the bit rested, but there are two exceptions.
// - From out of the hole, the bit may be picked up at another height. The log has to show that
//   somewhere, but it isn't a move.
// - A move after circulating is measured the same way whether or not the string was in the slips.
//   Going by the log there would change which stops are part of a trip.
fn Stretch.measured_from(self, signals: Signals, work: [Activity]) -> Size {
  if work.get(@run.first - 1) is some(:out_of_hole | :circulating) { return @run.first }
  starting_reading(signals.readings, signals.positions, signals.rig, @run.first)
}
