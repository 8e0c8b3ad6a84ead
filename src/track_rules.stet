// What's claimed of the positions that tracking.stet works out, one for each reading. Nothing here
// runs, or calls the code that it judges. Lengths are in centimetres.
part proofs/track_rules

import ./bit_run { BitRun }
import ./pipe_list { PipeList }
import ./reading { Reading }
import ./rig { Rig }
import ./tally { Move, go_between, made_at }
import ./tracking { PipeChange, Position, Track }

// All the rules below but `is_dug_by_the_bit`, which only holds until the driller's book is
// applied.
pub spec fn hold(readings: [Reading], lists: [PipeList], rig: Rig, track: Track) -> Bool {
  positions = track.positions
  is_carried = positions.map(position => position.is_carried)
  positions.size == readings.size
    and keeps_rules(positions)
    and keeps_string(readings, rig, positions)
    and hands_over_in_place(readings, rig, is_carried, positions)
    and finds_bit_where_left(readings, rig, is_carried, positions)
    and counts_when_it_can(readings, rig, positions)
    and counts_by_the_list(readings, lists, rig, positions)
    and starts_with_given_count(rig, track)
    and counts_with_the_string(positions)
    and moves_match_counts(readings, positions, track.tally.moves)
    and changes_match_moves(track.changes, track.tally.moves)
    and notes_misfits(readings, lists, positions, track.changes)
    and notes_gaps(readings, rig, positions, track.changes)
    and bit_run.are_all(track.bit_runs, positions, rig.pipe_tolerance)
    and begin_at_pick_ups(track.bit_runs, positions)
    and keeps_list(rig, positions)
    and takes_lists_in_turn(lists, positions, track.bit_runs)
}

// The bit is within the hole, the hole never gets shallower, and the empty hoist moves no bit.
pub spec fn keeps_rules(positions: [Position]) -> Bool {
  (every position in positions { position.bit <= position.hole }) and every i in 1..positions.size {
    before = positions[i - 1]
    after = positions[i]
    after.hole >= before.hole and (before.is_carried or after.is_carried or after.bit == before.bit)
  }
}

// The hole is no deeper than it was said to be, or than the bit has been.
pub spec fn is_dug_by_the_bit(rig: Rig, positions: [Position]) -> Bool {
  every i, position in positions {
    position.hole == max(position.bit, if i == 0 { rig.hole_depth } else { positions[i - 1].hole })
  }
}

// The string only changes while it rests in the slips, or in a gap. When the hoist lets go of it at
// the surface, none is left in the hole.
pub spec fn keeps_string(readings: [Reading], rig: Rig, positions: [Position]) -> Bool {
  every i in 1..positions.size {
    before = positions[i - 1]
    after = positions[i]
    if before.is_carried and not after.is_carried and after.bit <= rig.pipe_tolerance {
      after.pipes == 0 and after.string_length == 0
    } else if not after.is_carried or (before.is_carried and not is_after_gap(readings, rig, i)) {
      after.pipes == before.pipes and after.string_length == before.string_length
    } else {
      true
    }
  }
}

// Where the weight changes hands between two readings, the bit may have gone on as the loaded hoist
// was going, but no farther than that went between its two nearest readings. Taking hold also
// matches the string to the list. How far the empty hoist went makes no difference to these limits.
pub spec fn hands_over_in_place(
  readings: [Reading],
  rig: Rig,
  is_carried: [Bool],
  positions: [Position],
) -> Bool {
  positions.size <= is_carried.size and every i in 1..positions.size {
    moved = positions[i].bit.units - positions[i - 1].bit.units
    is_followed = positions[i - 1].counted_depth is not none and not is_after_gap(readings, rig, i)
    if is_carried[i - 1] and not is_carried[i] {
      is_up_to(moved, loaded_descent(readings, rig, is_carried, i - 1), 0)
    } else if is_carried[i] and not is_carried[i - 1] and is_followed {
      is_up_to(moved, loaded_descent(readings, rig, is_carried, i + 1), rig.pipe_tolerance.units)
        or is_picked_up_at_floor(readings, rig, is_carried, positions, i)
    } else {
      true
    }
  }
}

// However long the string rests in the slips, and wherever the hoist goes, the bit is found where
// it was left. `left` and `found` are the loaded readings on each side.
pub spec fn finds_bit_where_left(
  readings: [Reading],
  rig: Rig,
  is_carried: [Bool],
  positions: [Position],
) -> Bool {
  positions.size <= is_carried.size and every found in 0..positions.size {
    every left in 0..found - 1 {
      if is_carried[left]
          and is_carried[found]
          and (every i in left + 1..found { not is_carried[i] })
          and is_unbroken(readings, rig, left, found)
          and not is_picked_up_at_floor(readings, rig, is_carried, positions, found) {
        (positions[found].bit.units - positions[left].bit.units).abs()
          <= rig.pipe_tolerance.units
            + loaded_descent(readings, rig, is_carried, left).abs()
            + loaded_descent(readings, rig, is_carried, found + 1).abs()
      }
    }
  }
}

// The exception to those two rules: nothing was in the hole before this reading, and the hoist took
// hold with the bit near the floor.
pub spec fn is_picked_up_at_floor(
  readings: [Reading],
  rig: Rig,
  is_carried: [Bool],
  positions: [Position],
  index: Int,
) -> Bool {
  0 < index < positions.size
    and positions[index - 1].pipes == 0
    and positions[index - 1].string_length == 0
    and was_near_floor(
      positions[index].bit.units,
      loaded_descent(readings, rig, is_carried, index + 1),
      rig.pipe_tolerance.units,
    )
}

// Before some part of this descent, the bit was from 5 m above the floor to the tolerance below it.
pub spec fn was_near_floor(bit: Int, descent: Int, tolerance: Int) -> Bool {
  min(descent, 0) - 500 <= bit <= max(descent, 0) + tolerance
}

// How far the hoist came down to this reading from the one before, if it was seen loaded at both.
pub spec fn loaded_descent(readings: [Reading], rig: Rig, is_carried: [Bool], index: Int) -> Int {
  if not 0 < index < min(readings.size, is_carried.size) { return 0 }
  if not is_carried[index - 1] or not is_carried[index] or is_after_gap(readings, rig, index) {
    return 0
  }

  readings[index - 1].hoist_height.units - readings[index].hoist_height.units
}

// It's from 0 to `limit`, which may be negative, give or take the tolerance.
pub spec fn is_up_to(distance: Int, limit: Int, tolerance: Int) -> Bool {
  min(limit, 0) - tolerance <= distance <= max(limit, 0) + tolerance
}

// A day has a counted depth from its start if unbroken records lead to a loaded reading.
pub spec fn counts_when_it_can(readings: [Reading], rig: Rig, positions: [Position]) -> Bool {
  keeps_count(readings, rig, positions)
    and if positions.first() is some(first) {
      (first.counted_depth is not none) == any loaded in 0..positions.size {
        positions[loaded].is_carried and is_unbroken(readings, rig, 0, loaded)
      }
    }
}

// After that, it has one whenever the hoist is loaded, and from then until a gap.
pub spec fn keeps_count(readings: [Reading], rig: Rig, positions: [Position]) -> Bool {
  every i in 1..positions.size {
    goes_on = positions[i - 1].counted_depth is not none and not is_after_gap(readings, rig, i)
    (positions[i].counted_depth is not none) == (positions[i].is_carried or goes_on)
  }
}

// The counted depth is the listed length of the pipe in the hole, less what's above the floor. On
// the loaded hoist, that's the hoist's height, so the recorded depth has no part in it.
pub spec fn counts_by_the_list(
  readings: [Reading],
  lists: [PipeList],
  rig: Rig,
  positions: [Position],
) -> Bool {
  positions.size <= readings.size and every i, position in positions {
    above_floor = position.string_length.units - position.bit.units
    position.list < lists.size
      and position.pipes <= lists[position.list].pipes.size
      and (not position.is_carried or above_floor == height(readings[i], rig))
      and if position.counted_depth is some(depth) {
        depth.units == listed_length(lists, position) - above_floor
      }
  }
}

// Unless it's under way from the start, a bit run begins as the hoist is loaded over an empty hole.
pub spec fn begin_at_pick_ups(runs: [BitRun], positions: [Position]) -> Bool {
  every run in runs {
    if 0 < run.first < positions.size {
      before = positions[run.first - 1]
      positions[run.first].is_carried and before.pipes == 0 and before.string_length == 0
    }
  }
}

// The list only changes after a reading at which the hoist and the hole are both empty.
pub spec fn keeps_list(rig: Rig, positions: [Position]) -> Bool {
  every i in 1..positions.size {
    before = positions[i - 1]
    positions[i].list == before.list
      or (bit_run.is_out(before, rig.pipe_tolerance)
        and before.pipes == 0
        and before.string_length == 0)
  }
}

// Each list is in use from the end of one bit run to the end of the next, and the last from then
// on.
pub spec fn takes_lists_in_turn(lists: [PipeList], positions: [Position], runs: [BitRun]) -> Bool {
  every i, position in positions {
    every turn in 0..=runs.size {
      if (turn == 0 or runs[turn - 1].last < i) and (turn == runs.size or i <= runs[turn].last) {
        position.list == min(turn, lists.size - 1)
      }
    }
  }
}

// A count that's given is believed, unless the day begins with the bit at the surface.
pub spec fn starts_with_given_count(rig: Rig, track: Track) -> Bool {
  first = track.positions.first() else return true
  is_out_of_hole = not first.is_carried and first.bit <= rig.pipe_tolerance
  first.pipes == track.tally.starting_count
    and if rig.pipes_in_hole is some(count) {
      first.pipes == if is_out_of_hole { 0 } else { count }
    }
}

// No pipe leaves a string that's found longer, or enters one that's found shorter.
pub spec fn counts_with_the_string(positions: [Position]) -> Bool {
  every i in 1..positions.size {
    (before, after) = (positions[i - 1], positions[i])
    if after.is_carried {
      (after.string_length < before.string_length or after.pipes >= before.pipes)
        and (after.string_length > before.string_length or after.pipes <= before.pipes)
    }
  }
}

// The moves are in order of time. They're made at the readings where the count changes, and are
// just the ones that change it so.
pub spec fn moves_match_counts(readings: [Reading], positions: [Position], moves: [Move]) -> Bool {
  positions.size <= readings.size
    and (every i in 1..moves.size { moves[i - 1].at <= moves[i].at })
    and (every move in moves {
      any i in 1..positions.size { move.at == readings[i].at }
    })
    and every i in 1..positions.size {
      go_between(
        made_at(moves, readings[i].at),
        positions[i].list,
        positions[i - 1].pipes,
        positions[i].pipes,
      )
    }
}

// The counts in each noted change are those of the moves that were made then.
pub spec fn changes_match_moves(changes: [PipeChange], moves: [Move]) -> Bool {
  every change in changes {
    go_between(
      made_at(moves, change.at),
      change.list,
      change.recount.count_before,
      change.recount.count_after,
    )
  }
}

// The string is as long as the list says, until a change is noted that doesn't fit it.
pub spec fn notes_misfits(
  readings: [Reading],
  lists: [PipeList],
  positions: [Position],
  changes: [PipeChange],
) -> Bool {
  positions.size <= readings.size and every i, position in positions {
    position.string_length.units == listed_length(lists, position)
      or any change in changes { change.at <= readings[i].at and not change.recount.fits_list }
  }
}

// When the hoist next carries the string after a gap, the count is the same and the bit is where it
// was left, or else a change is noted that's put down to the gap.
pub spec fn notes_gaps(
  readings: [Reading],
  rig: Rig,
  positions: [Position],
  changes: [PipeChange],
) -> Bool {
  positions.size <= readings.size and every i in 1..positions.size {
    (before, after) = (positions[i - 1], positions[i])
    if after.is_carried and (before.counted_depth is none or is_after_gap(readings, rig, i)) {
      (after.pipes == before.pipes
          and (after.bit.units - before.bit.units).abs() <= rig.pipe_tolerance.units)
        or any change in changes {
          change.at == readings[i].at and change.evidence != :hoist_travel
        }
    }
  }
}

// The length of the pipe that's in the hole, by the list in use.
pub spec fn listed_length(lists: [PipeList], position: Position) -> Int {
  if position.list >= lists.size { return 0 }
  pipes = lists[position.list].pipes
  pipes[..min(position.pipes, pipes.size)].sum(pipe => pipe.length.units)
}

pub spec fn height(reading: Reading, rig: Rig) -> Int {
  reading.hoist_height.units - rig.floor_height.units
}

pub spec fn is_after_gap(readings: [Reading], rig: Rig, index: Int) -> Bool {
  0 < index < readings.size and readings[index].at - readings[index - 1].at > rig.max_gap
}

pub spec fn is_unbroken(readings: [Reading], rig: Rig, first: Int, last: Int) -> Bool {
  every i in first + 1..=last { not is_after_gap(readings, rig, i) }
}
