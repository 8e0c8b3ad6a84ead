// Recognizes what the rig was doing while the hoist carried the string.
import ./activity { Activity, longest_changeover, relabel }
import ./activity_rules { fits_records, is_loaded_work, is_refined }
import ./drilling_spells
import ./moves
import ./reading { are_in_order }
import ./runs
import ./signals { Signals }

// At either end of a spell of drilling, the wobble can hide its progress for about this long.
const longest_sliver = 10s

// The work after each reading but the last, and :unknown where the hoist was empty.
pub fn recognize(signals: Signals) -> List<Activity> {
  proved require signals.readings.size == signals.positions.size
  proved require are_in_order(signals.readings)
  claim result.size == signals.readings.size - 1
  claim every i, activity in result {
    not signals.positions[i].is_carried
      or fits_records(activity, signals.readings, signals.positions, signals.rig, i)
  }

  var work = List.filled_by(signals.readings.size - 1, i => first_impression(signals, i))
  drilling_spells.mark(signals, edit work)
  drop_slight_moves(signals, edit work)
  absorb(signals, edit work, :circulating, longest_sliver, into: [:drilling, :sliding])
  absorb(signals, edit work, :idle, longest_changeover, into: [
    :drilling,
    :sliding,
    :circulating,
    :pulling_out,
    :running_in,
  ])
  work
}

fn first_impression(signals: Signals, i: Size) -> Activity {
  if not signals.is_seen_loaded(i) { return :unknown }
  is_pumping = signals.is_pumping(i) else return :unknown
  if is_pumping { :circulating } else { moves.way_at(signals, i) }
}

fn drop_slight_moves(signals: Signals, edit work: List<Activity>) {
  claim is_refined(work, old work)

  for move in moves.in_work(signals, work) {
    if move.is_slight(signals) { relabel(edit work, move.run, move.way, :idle) }
  }
}

// Gives each brief spell of `lull` to the work before it, or else after it, if that's in `into`.
fn absorb(
  signals: Signals,
  edit work: List<Activity>,
  lull: Activity,
  longest: Duration,
  into: [Activity],
) {
  proved require is_loaded_work(lull) and every activity in into { is_loaded_work(activity) }
  claim is_refined(work, old work)

  for run in runs.of(work) {
    if work[run.first] != lull or signals.duration(run) > longest { continue }
    neighbors = [run.first - 1, run.end].filter_map(i => work.get(i))
    if neighbors.first_where(neighbor => into.has(neighbor)) is some(activity) {
      relabel(edit work, run, lull, activity)
    }
  }
}
