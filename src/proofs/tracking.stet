// Why `follow` keeps the rules in track_rules.stet. The bit and the pipe each have a description of
// one step, an invariant, and a lemma that the step keeps the invariant.
part of tracking

// This leaves out the list, which may change after the position is taken.
spec fn describes(position: Position, tracker: Tracker) -> Bool {
  well = tracker.well
  position.is_carried == well.is_carried
    and position.bit == well.bit
    and position.hole == well.hole
    and position.pipes == well.tally.count
    and position.string_length.units == well.tally.exact_length()
    and match position.counted_depth {
      none => tracker.is_lost
      some(depth) => not tracker.is_lost
        and depth.units - well.bit.units
          == well.tally.totals[well.tally.count].units - well.tally.exact_length()
    }
}

spec fn goes_by_its_list(counted: Tally, lists: [PipeList]) -> Bool {
  counted.list < lists.size and counted.is_of(lists[counted.list].pipes)
}

spec fn hangs_at(well: Well, sensors: Sensors, index: Int) -> Bool {
  0 <= index < sensors.readings.size
    and well.tally.exact_length() - well.bit.units
      == track_rules.height(sensors.readings[index], sensors.rig)
}

spec fn descent(sensors: Sensors, index: Int) -> Int {
  track_rules.loaded_descent(sensors.readings, sensors.rig, sensors.is_loaded, index)
}

spec fn is_bit_step(sensors: Sensors, index: Int, earlier: Tracker, later: Tracker) -> Bool {
  (before, after) = (earlier.well, later.well)
  is_followed =
    not earlier.is_lost and not track_rules.is_after_gap(sensors.readings, sensors.rig, index)
  moved = after.bit.units - before.bit.units
  keeps_string = after.tally.count == before.tally.count
    and after.tally.exact_length() == before.tally.exact_length()
  sensors.is_loaded.get(index) == after.is_carried
    and after.hole == max(before.hole, after.bit)
    and after.tolerance == before.tolerance
    and after.tally.list == before.tally.list
    and after.tally.totals == before.tally.totals
    and later.is_lost == not (after.is_carried or is_followed)
    and (not after.is_carried or hangs_at(after, sensors, index))
    and (not after.is_carried or after.tally.counts_with_length(before.tally))
    and match (before.is_carried, after.is_carried) {
      (false, false) => moved == 0 and keeps_string
      (true, true) => not is_followed or keeps_string
      (false, true) => not is_followed
        or track_rules.is_up_to(moved, descent(sensors, index + 1), after.tolerance.units)
        or (before.tally.count == 0
          and before.tally.exact_length() == 0
          and track_rules.was_near_floor(
            after.bit.units,
            descent(sensors, index + 1),
            after.tolerance.units,
          ))
      (true, false) => (not hangs_at(before, sensors, index - 1)
          or track_rules.is_up_to(moved, descent(sensors, index - 1), 0))
        and if after.bit <= after.tolerance {
          after.tally.count == 0 and after.tally.exact_length() == 0
        } else {
          keeps_string
        }
    }
}

spec fn has_followed_bit(
  sensors: Sensors,
  lists: [PipeList],
  tracker: Tracker,
  positions: [Position],
) -> Bool {
  (readings, rig) = (sensors.readings, sensors.rig)
  positions.size <= readings.size == sensors.is_loaded.size
    and goes_by_its_list(tracker.well.tally, lists)
    and tracker.well.tolerance == rig.pipe_tolerance
    and not (tracker.well.is_carried and tracker.is_lost)
    and (positions.size == 0 or describes(positions[positions.size - 1], tracker))
    and (every i, position in positions { position.is_carried == sensors.is_loaded[i] })
    and track_rules.keeps_rules(positions)
    and track_rules.is_dug_by_the_bit(rig, positions)
    and track_rules.keeps_string(readings, rig, positions)
    and track_rules.hands_over_in_place(readings, rig, sensors.is_loaded, positions)
    and track_rules.counts_with_the_string(positions)
    and track_rules.keeps_count(readings, rig, positions)
    and track_rules.counts_by_the_list(readings, lists, rig, positions)
}

proof fn follows_bit(
  sensors: Sensors,
  lists: [PipeList],
  earlier: Tracker,
  later: Tracker,
  positions: [Position],
  next: Position,
) {
  require has_followed_bit(sensors, lists, earlier, positions)
  require is_bit_step(sensors, positions.size, earlier, later), describes(next, later)
  require next.list == later.well.tally.list
  require positions.size > 0 or next.hole == max(next.bit, sensors.rig.hole_depth)
  claim has_followed_bit(sensors, lists, later, positions + [next])
}

spec fn is_pipe_step(at: Moment, earlier: Tracker, later: Tracker) -> Bool {
  (before, after) = (earlier.well.tally, later.well.tally)
  noted = earlier.changes.size
  after.follows(before, at)
    and earlier.changes.is_prefix_of(later.changes)
    and (every i in noted..later.changes.size {
      change = later.changes[i]
      change.at == at
        and change.list == after.list
        and change.recount.count_before == before.count
        and change.recount.count_after == after.count
    })
    and (after.is_all_listed()
      or not before.is_all_listed()
      or (later.changes.size > noted and not later.changes[noted].recount.fits_list))
}

spec fn has_followed_pipe(
  readings: [Reading],
  lists: [PipeList],
  tracker: Tracker,
  positions: [Position],
) -> Bool {
  counted = tracker.well.tally
  0 < positions.size <= readings.size
    and positions[0].pipes == counted.starting_count
    and positions[positions.size - 1].pipes == counted.count
    and (every change in tracker.changes { change.at <= readings[positions.size - 1].at })
    and (counted.is_all_listed() or any change in tracker.changes { not change.recount.fits_list })
    and track_rules.moves_match_counts(readings, positions, counted.moves)
    and track_rules.changes_match_moves(tracker.changes, counted.moves)
    and track_rules.notes_misfits(readings, lists, positions, tracker.changes)
}

proof fn follows_pipe(
  readings: [Reading],
  lists: [PipeList],
  earlier: Tracker,
  later: Tracker,
  positions: [Position],
  next: Position,
) {
  require are_in_order(readings), positions.size < readings.size
  require has_followed_pipe(readings, lists, earlier, positions)
  require is_pipe_step(readings[positions.size].at, earlier, later), describes(next, later)
  require next.list == later.well.tally.list
  require goes_by_its_list(later.well.tally, lists)
  claim has_followed_pipe(readings, lists, later, positions + [next])

  at = readings[positions.size].at
  keeps_other_times(earlier.well.tally, later.well.tally, at)
}

proof fn keeps_other_times(earlier: Tally, later: Tally, at: Moment) {
  require later.follows(earlier, at)
  require every move in earlier.moves { move.at < at }
  claim tally.go_between(tally.made_at(later.moves, at), later.list, earlier.count, later.count)
  claim every other: Moment {
    other == at or tally.made_at(later.moves, other) == tally.made_at(earlier.moves, other)
  }

  prove tally.made_at(earlier.moves, at) == []
}

spec fn is_gap_step(sensors: Sensors, index: Int, earlier: Tracker, later: Tracker) -> Bool {
  (before, after) = (earlier.well, later.well)
  was_lost = earlier.is_lost or track_rules.is_after_gap(sensors.readings, sensors.rig, index)
  0 <= index < sensors.readings.size
    and earlier.changes.is_prefix_of(later.changes)
    and if was_lost and after.is_carried {
      (after.tally.count == before.tally.count
          and (after.bit.units - before.bit.units).abs() <= after.tolerance.units)
        or (later.changes.last() is some(change)
          and change.at == sensors.readings[index].at
          and change.evidence != :hoist_travel)
    }
}

proof fn follows_gaps(
  sensors: Sensors,
  earlier: Tracker,
  later: Tracker,
  positions: [Position],
  next: Position,
) {
  require positions.last() is some(last) and describes(last, earlier), describes(next, later)
  require later.well.tolerance == sensors.rig.pipe_tolerance
  require track_rules.notes_gaps(sensors.readings, sensors.rig, positions, earlier.changes)
  require is_gap_step(sensors, positions.size, earlier, later)
  claim track_rules.notes_gaps(sensors.readings, sensors.rig, positions + [next], later.changes)
}

spec fn has_followed_lists(
  lists: [PipeList],
  rig: Rig,
  well: Well,
  positions: [Position],
  runs: bit_run.Finder,
) -> Bool {
  is_out = not well.is_carried and well.bit <= rig.pipe_tolerance
  well.tally.list == min(runs.found.size - Int(runs.is_under_way), lists.size - 1)
    and (not is_out or (well.tally.count == 0 and well.tally.exact_length() == 0))
    and (is_out or positions.size == 0 or positions[positions.size - 1].list == well.tally.list)
    and (every position in positions {
      if bit_run.is_out(position, rig.pipe_tolerance) {
        position.pipes == 0 and position.string_length == 0
      }
    })
    and track_rules.keeps_list(rig, positions)
    and track_rules.takes_lists_in_turn(lists, positions, runs.found)
}
