// Lifting the string with the pumps on is only pulling out if the pipe that was lifted is removed.
import ./activity { Activity, longest_changeover, relabel }
import ./activity_rules { is_refined }
import ./moves
import ./runs
import ./signals { Signals }

// Works back from each removal, through the lifts and the brief stops that led up to it. `loaded`
// and `empty` are the work of the loaded and the empty hoist.
pub fn mark(signals: Signals, edit loaded: List<Activity>, empty: [Activity]) {
  claim is_refined(loaded, old loaded)

  strokes = strokes_of(signals)
  var leads_to_removal = false
  for run in reverse runs.of(strokes) {
    if empty[run.end] is :removing_pipe | :out_of_hole { leads_to_removal = true }
    stroke = strokes[run.first]
    if stroke == :other or (stroke == :still and signals.duration(run) > longest_changeover) {
      leads_to_removal = false
    }

    if leads_to_removal { relabel(edit loaded, run, :circulating, :pulling_out) }
  }
}

type Stroke = lift | still | other

// What the string did after each reading. Neighboring stretches of standing still are one run of
// these, so that they're timed together.
fn strokes_of(signals: Signals) -> List<Stroke> {
  var strokes = List<Stroke>()
  for stretch in moves.all_stretches(signals) {
    stroke: Stroke = match stretch.way {
      :unknown => :other
      _ if stretch.is_slight(signals) => :still

      // Creeping adds up to no move.
      :idle if signals.duration(stretch.run) > longest_changeover => :still
      :pulling_out => :lift
      else => :other
    }

    strokes.grow_to(stretch.run.end, stroke)
  }

  strokes
}
