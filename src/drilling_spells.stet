// Finds the drilling and the slide drilling, in the time when the pumps are on.
import ./activity { Activity, is_drilling, relabel }
import ./activity_rules { is_refined }
import ./bad_readings
import ./depths { Depths, made_by_bit }
import ./moves { least_travel }
import ./reading { are_in_order }
import ./runs { Run }
import ./signals { Signals }
import ./units { Metres }

// The least new hole that counts as drilling.
const least_drilled: Metres = 0.1

// Slow drilling doesn't show in every reading, so it may pause for this long and still go on.
const longest_pause = 2m

// Puts drilling in place of the circulating that makes new hole, and of the pauses in it.
pub fn mark(signals: Signals, edit work: List<Activity>) {
  proved require are_in_order(signals.readings)
  claim is_refined(work, old work)

  is_rotating = rotating(signals)
  for i in 0..work.size {
    if work[i] == :circulating and new_hole(signals, i, i + 1) != 0 {
      work[i] = kind(is_rotating, i)
    }
  }

  join_across_pauses(signals, is_rotating, edit work)
  drop_slight_ends(signals, edit work)
}

// Drilling is only called slide drilling if the string is known to be still.
fn rotating(signals: Signals) -> List<Bool> {
  proved require are_in_order(signals.readings)

  is_rotating = signals.readings.map(reading => signals.rig.may_be_rotating(reading))
  bad_readings.without_spikes(signals.readings, signals.rig, is_rotating)
}

fn kind(is_rotating: [Bool], i: Size) -> Activity {
  if is_rotating[i] or is_rotating[i + 1] { :drilling } else { :sliding }
}

// Unlike a line of the log, this starts from the reading's own depths even just after the slips.
// Hole that was made before that reading doesn't show that the bit went on drilling after it.
fn new_hole(signals: Signals, first: Size, last: Size) -> Metres {
  made_by_bit(Depths.of(signals.positions[first]), Depths.of(signals.positions[last]))
}

// The brief stops between one piece of drilling and the next, with the bit hanging on the bottom.
fn pauses(signals: Signals, work: [Activity]) -> List<Run> {
  runs.of(work.map(is_drilling)).filter(run => {
    0 < run.first
      and run.end < work.size
      and not is_drilling(work[run.first])
      and signals.duration(run) <= longest_pause
      and stays_on_bottom(signals, run)
  })
}

fn stays_on_bottom(signals: Signals, run: Run) -> Bool {
  for i in run.first..run.end {
    position = signals.positions[i]
    if not signals.is_seen_loaded(i) or position.hole - position.bit >= least_travel {
      return false
    }
  }

  true
}

fn join_across_pauses(signals: Signals, is_rotating: [Bool], edit work: List<Activity>) {
  claim is_refined(work, old work)

  for pause in pauses(signals, work) {
    (before, after) = (work[pause.first - 1], work[pause.end])
    for i in pause.first..pause.end {
      if work[i] != :circulating { continue }
      work[i] = if before == after { before } else { kind(is_rotating, i) }
    }
  }
}

// Each spell of drilling of either kind, with its pauses.
fn spells(signals: Signals, work: [Activity]) -> List<Run> {
  var is_in_spell = work.map(is_drilling)
  for pause in pauses(signals, work) {
    for i in pause.first..pause.end { is_in_spell[i] = true }
  }

  runs.of(is_in_spell).filter(run => is_in_spell[run.first])
}

// A little new hole at either end of a spell may be noise. Further in, it's part of the drilling.
fn drop_slight_ends(signals: Signals, edit work: List<Activity>) {
  claim is_refined(work, old work)

  for spell in spells(signals, work) {
    for piece in runs.of(work[spell.first..spell.end]) {
      run = Run { first: spell.first + piece.first, end: spell.first + piece.end }
      drilled =
        min(new_hole(signals, spell.first, run.end), new_hole(signals, run.first, spell.end))
      if is_drilling(work[run.first]) and drilled < least_drilled {
        relabel(edit work, run, work[run.first], :circulating)
      }
    }
  }
}
