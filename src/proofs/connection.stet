part of connection

// A run of adding or removing pipe is one whole connection, and no other ends within a run.
proof fn is_whole(
  readings: [Reading],
  positions: [Position],
  activities: [Activity],
  rig: Rig,
  run: Run,
) {
  require readings.size == positions.size == activities.size + 1, run.end <= activities.size
  require activity.marks_connections(activities, readings, positions, rig)
  require every i, work in activities {
    not positions[i].is_carried or work is not :adding_pipe | :removing_pipe
  }

  require every i in run.first..run.end { activities[i] == activities[run.first] }
  require run.first == 0 or activities[run.first - 1] != activities[run.first]
  require run.end == activities.size or activities[run.end] != activities[run.first]
  claim if activities[run.first] is :adding_pipe | :removing_pipe {
    is_connection(readings, positions, rig, run.first, run.end)
      and activities[run.first] == connection_work(positions[run.first], positions[run.end])
  }

  claim every end in run.first + 1..=run.end {
    every first in 0..end {
      if is_connection(readings, positions, rig, first, end) {
        first == run.first
          and end == run.end
          and activities[run.first] is :adding_pipe | :removing_pipe
      }
    }
  }
}
