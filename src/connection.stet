// Times each connection.
part proofs/connection

import ./activity { Activity }
import ./activity_rules { connection_work, is_connection }
import ./reading { Reading, are_in_order }
import ./rig { Rig }
import ./runs { Run }
import ./tally { Move }
import ./timeline { Span }
import ./track_rules
import ./tracking { Position }

// From setting the string in the slips to picking it up again, with pipe added or removed.
pub data Connection { span: Span, before: Position, after: Position }

pub fn find(
  readings: [Reading],
  positions: [Position],
  activities: [Activity],
  rig: Rig,
) -> List<Connection> {
  proved require are_in_order(readings)
  proved require readings.size == positions.size == activities.size + 1
  proved require activity_rules.marks_connections(activities, readings, positions, rig)
  claim are_all(result, readings, positions, rig)

  var found = List<Connection>()
  spells = runs.of(activities)
  for done, run in spells {
    invariant are_all_until(
      found,
      readings,
      positions,
      rig,
      if done == 0 { 0 } else { spells[done - 1].end },
    )

    proof is_whole(readings, positions, activities, rig, run)
    work = activities[run.first]
    if work is not :adding_pipe | :removing_pipe { continue }
    found.push(Connection {
      span: Span { from: readings[run.first].at, to: readings[run.end].at, activity: work },
      before: positions[run.first],
      after: positions[run.end],
    })
  }

  found
}

// They're the connections that the readings show, each once and in order.
pub spec fn are_all(
  found: [Connection],
  readings: [Reading],
  positions: [Position],
  rig: Rig,
) -> Bool {
  are_all_until(found, readings, positions, rig, positions.size - 1)
}

pub spec fn are_all_until(
  found: [Connection],
  readings: [Reading],
  positions: [Position],
  rig: Rig,
  last: Int,
) -> Bool {
  (every i in 1..found.size { found[i - 1].span.to <= found[i].span.from })
    and (every each in found {
      any end in 0..=last {
        any first in 0..end {
          is_connection(readings, positions, rig, first, end)
            and each.is_from(readings, positions, first, end)
        }
      }
    })
    and every end in 0..=last {
      every first in 0..end {
        if is_connection(readings, positions, rig, first, end) {
          any each in found { each.is_from(readings, positions, first, end) }
        }
      }
    }
}

// It's timed from the first empty reading to the first loaded one.
pub spec fn Connection.is_from(
  self,
  readings: [Reading],
  positions: [Position],
  first: Int,
  end: Int,
) -> Bool {
  0 <= first < end < min(readings.size, positions.size)
    and @span.from == readings[first].at
    and @span.to == readings[end].at
    and @span.activity == connection_work(@before, @after)
    and @before == positions[first]
    and @after == positions[end]
}

// The pipes between its two counts are the only ones that move during it, and they move at its end,
// the way that it says.
pub spec fn Connection.matches(self, moves: [Move]) -> Bool {
  tally.go_between(tally.made_at(moves, @span.to), @after.list, @before.pipes, @after.pipes)
    and (every move in moves { not @span.from < move.at < @span.to })
    and if @span.activity == :adding_pipe {
      @after.pipes >= @before.pipes
    } else {
      @after.pipes <= @before.pipes
    }
}
