// Recognizes what the rig was doing between each reading and the next.
import ./activity { Activity, is_drilling, relabel }
import ./activity_rules { fits_records, is_loaded_work, is_refined, marks_connections }
import ./drilling_spells
import ./empty_hoist
import ./records { Reading }
import ./rig { Rig }
import ./runs { Run }
import ./signals { Signals }
import ./tracking { Position }
import ./units { Metres, apart }

// The string is still unless it goes farther than `wobble` in `movement_window`.
const wobble: Metres = 0.1
const movement_window = 10s

// The least travel that counts as a move.
pub const least_travel: Metres = 0.5

// A move of less than this, either way, is only working the slips, and makes no trip.
const least_trip_travel: Metres = 3

// The seconds between one job and the next aren't worth a line of their own.
const longest_changeover = 30s

// At either end of a spell of drilling, the wobble can hide its progress for about this long.
const longest_sliver = 10s

// Returns one activity for each pair of neighboring readings.
pub fn recognize(readings: [Reading], positions: [Position], rig: Rig) -> List<Activity> {
  require readings.size == positions.size > 0
  proved require records.are_in_order(readings)
  claim result.size == readings.size - 1
  claim every i, activity in result { fits_records(activity, readings, positions, rig, i) }

  claim marks_connections(result, readings, positions, rig)

  signals = Signals { readings, positions, rig }
  empty = empty_hoist.work(signals)
  var loaded = loaded_work(signals)
  mark_pumping_out(signals, edit loaded, empty)
  List.filled_by(readings.size - 1, i => {
    if rig.has_gap_before(readings, i + 1) {
      :unknown
    } else if positions[i].is_carried {
      loaded[i]
    } else {
      empty[i]
    }
  })
}

// Recognizes the day again, now that the driller's book has deepened the hole. That may only take
// drilling away. Otherwise, deeper hole could make a pause of slight work that was dropped as
// noise, and so join it to the drilling beside it.
pub fn revise(
  earlier: [Activity],
  readings: [Reading],
  positions: [Position],
  rig: Rig,
) -> List<Activity> {
  require readings.size == positions.size == earlier.size + 1
  proved require records.are_in_order(readings)
  proved require every i, activity in earlier {
    fits_records(activity, readings, positions, rig, i)
  }

  claim result.size == earlier.size
  claim every i, activity in result { fits_records(activity, readings, positions, rig, i) }
  claim marks_connections(result, readings, positions, rig)
  claim every i, activity in result { not is_drilling(activity) or is_drilling(earlier[i]) }

  work = recognize(readings, positions, rig)
  List.filled_by(work.size, i => {
    if is_drilling(work[i]) and not is_drilling(earlier[i]) { earlier[i] } else { work[i] }
  })
}

// The same work, with each move that's too small to make a trip taken for idling.
pub fn without_small_moves(
  take work: List<Activity>,
  readings: [Reading],
  positions: [Position],
  rig: Rig,
) -> List<Activity> {
  require readings.size == positions.size == work.size + 1
  proved require records.are_in_order(readings)
  claim only_drops_moves(result, old work)

  signals = Signals { readings, positions, rig }
  moves = whole_moves(signals, work)
  for run in runs.of(moves) {
    way = moves[run.first]
    if way is :pulling_out | :running_in and farthest(signals, moves, run) < least_trip_travel {
      relabel(edit work, run, way, :idle)
    }
  }

  work
}

pub spec fn only_drops_moves(outline: [Activity], work: [Activity]) -> Bool {
  outline.size == work.size and every i, activity in work {
    outline[i] == activity or (outline[i] == :idle and activity is :pulling_out | :running_in)
  }
}

// What the loaded hoist was doing after each reading, and :unknown where it was empty.
fn loaded_work(signals: Signals) -> List<Activity> {
  proved require signals.readings.size == signals.positions.size,
    records.are_in_order(signals.readings)
  claim result.size == signals.readings.size - 1
  claim every i, activity in result {
    not signals.positions[i].is_carried
      or fits_records(activity, signals.readings, signals.positions, signals.rig, i)
  }

  var work = List.filled_by(signals.readings.size - 1, i => first_impression(signals, i))
  drilling_spells.mark(signals, edit work)
  drop_slight_moves(signals, edit work)
  absorb(signals, edit work, :circulating, longest_sliver, into: [:drilling, :sliding])
  absorb(signals, edit work, :idle, longest_changeover, into: [
    :drilling,
    :sliding,
    :circulating,
    :pulling_out,
    :running_in,
  ])
  work
}

fn first_impression(signals: Signals, i: Size) -> Activity {
  if not signals.is_seen_loaded(i) { return :unknown }
  is_pumping = signals.is_pumping(i) else return :unknown
  if is_pumping { :circulating } else { movement(signals, i) }
}

// The string is moving if it has just gone one way, and goes on that way.
fn movement(signals: Signals, i: Size) -> Activity {
  if not signals.is_seen_loaded(i) { return :unknown }
  from = signals.readings[i + 1].at - movement_window
  to = signals.readings[i].at + movement_window
  var earlier = min(i, signals.readings.partition_point(reading => reading.at < from))

  // A bit that was out of the hole may be picked up at another height, which isn't a move.
  while earlier < i and signals.positions[earlier].string_length == 0 { earlier += 1 }
  later = max(i + 1, signals.readings.partition_point(reading => reading.at <= to) - 1)
  past = signals.positions[i + 1].bit - signals.positions[earlier].bit
  next = signals.positions[later].bit - signals.positions[i].bit
  if max(past, next) < -wobble { return :pulling_out }
  if min(past, next) > wobble { :running_in } else { :idle }
}

fn travel(signals: Signals, run: Run) -> Metres {
  apart(signals.positions[run.first].bit, signals.positions[run.end].bit)
}

// A move is measured whole, across any readings that lack the pump's flow.
fn whole_moves(signals: Signals, work: [Activity]) -> List<Activity> {
  List.filled_by(work.size, i => if work[i] == :unknown { movement(signals, i) } else { work[i] })
}

// The farthest that the bit went this move's way, which may take in a slight move the other way.
// As in the log, a move out of the slips begins where the bit rested.
fn farthest(signals: Signals, moves: [Activity], run: Run) -> Metres {
  leaves_slips = moves.get(run.first - 1) is some(:adding_pipe | :removing_pipe | :in_slips)
    and signals.positions[run.first - 1].counted_depth is not none
  path = signals.positions[run.first - Int(leaves_slips)..=run.end]
  way = if moves[run.first] == :running_in { 1 } else { -1 }
  var start = path[0].bit * way, farthest: Metres = 0
  for position in path {
    start = min(start, position.bit * way)
    farthest = max(farthest, position.bit * way - start)
  }

  farthest
}

fn drop_slight_moves(signals: Signals, edit work: List<Activity>) {
  claim is_refined(work, old work)

  moves = whole_moves(signals, work)
  for run in runs.of(moves) {
    if moves[run.first] is :pulling_out | :running_in and travel(signals, run) < least_travel {
      relabel(edit work, run, moves[run.first], :idle)
    }
  }
}

// Gives each brief spell of `lull` to the work before it, or else after it, if that's in `into`.
fn absorb(
  signals: Signals,
  edit work: List<Activity>,
  lull: Activity,
  longest: Duration,
  into: [Activity],
) {
  proved require is_loaded_work(lull) and every activity in into { is_loaded_work(activity) }
  claim is_refined(work, old work)

  for run in runs.of(work) {
    if work[run.first] != lull or signals.duration(run) > longest { continue }
    neighbors = [run.first - 1, run.end].filter_map(i => work.get(i))
    if neighbors.first_where(neighbor => into.has(neighbor)) is some(activity) {
      relabel(edit work, run, lull, activity)
    }
  }
}

// Lifting the string with the pumps on is only pulling out if the pipe that was lifted is removed.
fn mark_pumping_out(signals: Signals, edit loaded: List<Activity>, empty: [Activity]) {
  claim is_refined(loaded, old loaded)

  strokes = strokes(signals)
  var leads_to_removal = false
  for run in reverse runs.of(strokes) {
    if empty[run.end] is :removing_pipe | :out_of_hole { leads_to_removal = true }
    stroke = strokes[run.first]
    if stroke == :other or (stroke == :still and signals.duration(run) > longest_changeover) {
      leads_to_removal = false
    }

    if leads_to_removal { relabel(edit loaded, run, :circulating, :pulling_out) }
  }
}

type Stroke = lift | still | other

// What the string did after each reading. A slight move, either way, is standing still.
fn strokes(signals: Signals) -> List<Stroke> {
  moves = List.filled_by(signals.readings.size - 1, i => movement(signals, i))
  var strokes = List<Stroke>()
  for run in runs.of(moves) {
    stroke: Stroke = match moves[run.first] {
      :unknown => :other
      _ if travel(signals, run) < least_travel => :still
      :idle if signals.duration(run) > longest_changeover => :still  // Creeping adds up to no move.
      :pulling_out => :lift
      else => :other
    }

    strokes.grow_to(run.end, stroke)
  }

  strokes
}
