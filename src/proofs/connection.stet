part of connection

// A run of adding or removing pipe is one whole connection, and no other ends within a run.
proof fn is_whole(
  readings: [Reading],
  positions: [Position],
  activities: [Activity],
  rig: Rig,
  run: Run,
) {
  require readings.size == positions.size == activities.size + 1, run.end <= activities.size
  require activity_rules.marks_connections(activities, readings, positions, rig)
  require every i, work in activities {
    not positions[i].is_carried or work is not :adding_pipe | :removing_pipe
  }

  require every i in run.first..run.end { activities[i] == activities[run.first] }
  require run.first == 0 or activities[run.first - 1] != activities[run.first]
  require run.end == activities.size or activities[run.end] != activities[run.first]
  claim if activities[run.first] is :adding_pipe | :removing_pipe {
    is_connection(readings, positions, rig, run.first, run.end)
      and activities[run.first] == connection_work(positions[run.first], positions[run.end])
  }

  claim every end in run.first + 1..=run.end {
    every first in 0..end {
      if is_connection(readings, positions, rig, first, end) {
        first == run.first
          and end == run.end
          and activities[run.first] is :adding_pipe | :removing_pipe
      }
    }
  }
}

pub proof fn match_moves(
  found: [Connection],
  readings: [Reading],
  positions: [Position],
  rig: Rig,
  moves: [Move],
) {
  require are_in_order(readings), readings.size == positions.size
  require are_all(found, readings, positions, rig)
  require track_rules.keeps_string(readings, rig, positions)
  require track_rules.counts_with_the_string(positions)
  require track_rules.moves_match_counts(readings, positions, moves)
  claim every each in found { each.matches(moves) }

  prove every each in found {
    every end in 0..positions.size {
      every first in 0..end {
        if is_connection(readings, positions, rig, first, end)
            and each.is_from(readings, positions, first, end) {
          each.matches(moves)
        }
      }
    }
  } by {
    keeps_string_in_slips(readings, positions, rig, first, end - 1)
    prove every i in first + 1..end { positions[i].pipes == positions[i - 1].pipes }
  }
}

proof fn keeps_string_in_slips(
  readings: [Reading],
  positions: [Position],
  rig: Rig,
  first: Int,
  last: Int,
) {
  require 0 <= first <= last < positions.size
  require track_rules.keeps_string(readings, rig, positions)
  require every i in first..=last { not positions[i].is_carried }
  claim positions[last].pipes == positions[first].pipes
  claim positions[last].string_length == positions[first].string_length

  if first < last {
    keeps_string_in_slips(readings, positions, rig, first, last - 1)
  }
}
