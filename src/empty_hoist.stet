// Recognizes what the rig was doing while the hoist was empty.
import ./activity { Activity }
import ./activity_rules { connection_work, fits_empty_hoist, is_connection, marks_connections }
import ./runs { Run }
import ./signals { Signals }
import ./well { is_at_surface }

// The work after each reading, and :unknown where the hoist was loaded.
pub fn recognize(signals: Signals) -> List<Activity> {
  proved require signals.readings.size == signals.positions.size
  claim result.size == signals.positions.size
  claim every i, activity in result {
    signals.positions[i].is_carried or fits_empty_hoist(activity, signals, i)
  }

  claim marks_connections(result, signals.readings, signals.positions, signals.rig)

  positions = signals.positions
  var work = List<Activity>()
  spells = runs.of(positions.map(position => position.is_carried))
  for done, spell in spells {
    invariant work.size == if done == 0 { 0 } else { spells[done - 1].end }
    invariant every i, activity in work {
      positions[i].is_carried or fits_empty_hoist(activity, signals, i)
    }

    invariant marks_connections(work, signals.readings, positions, signals.rig)

    proof activity_rules.is_one_spell(signals.readings, positions, signals.rig, spell)
    if positions[spell.first].is_carried {
      work.grow_to(spell.end, :unknown)
    } else if as_connection(signals, spell) is some(connecting) {
      work.grow_to(spell.end, connecting)
    } else {
      work.append(waiting(signals, spell))
    }
  }

  work
}

// A spell with the hoist empty is a connection if it's recorded whole, and changes the string.
fn as_connection(signals: Signals, spell: Run) -> Activity? {
  proved require spell.end <= signals.positions.size
  proved require every i in spell.first..spell.end { not signals.positions[i].is_carried }
  proved require spell.first == 0 or signals.positions[spell.first - 1].is_carried
  proved require spell.end == signals.positions.size or signals.positions[spell.end].is_carried
  claim if is_connection(signals.readings, signals.positions, signals.rig, spell.first, spell.end) {
    result == connection_work(signals.positions[spell.first], signals.positions[spell.end])
  } else {
    result is none
  }

  positions = signals.positions
  if positions[spell.first].string_length == 0 { return none }
  if spell.first == 0 or spell.end == positions.size { return none }
  for index in spell.first..=spell.end {
    if signals.rig.has_gap_before(signals.readings, index) { return none }
  }

  growth = positions[spell.end].string_length - positions[spell.first].string_length
  if growth > 0 { :adding_pipe } else if growth < 0 { :removing_pipe } else { none }
}

// The work after each reading of a spell that isn't a connection.
fn waiting(signals: Signals, spell: Run) -> List<Activity> {
  proved require spell.end <= signals.readings.size == signals.positions.size
  claim result.size == spell.end - spell.first
  claim every i, activity in result {
    activity is :out_of_hole | :in_slips | :circulating
      and fits_empty_hoist(activity, signals, spell.first + i)
  }

  began_out_of_hole = signals.positions[spell.first].string_length == 0
  var work = List<Activity>(), is_back_in_hole = false
  for i in spell.first..spell.end {
    // The string may have gone back in during a gap. Until it's counted again, only the latest
    // recorded depth can show that.
    is_count_stale = signals.positions[i].counted_depth is none
    if is_count_stale and signals.readings[i].recorded_depth is some(depth) {
      is_back_in_hole = not is_at_surface(depth, signals.rig.pipe_tolerance)
    }

    if began_out_of_hole and not is_back_in_hole {
      work.push(:out_of_hole)
    } else {
      work.push(if signals.is_pumping(i) == true { :circulating } else { :in_slips })
    }
  }

  work
}
