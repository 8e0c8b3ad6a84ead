part of day

proof fn depths_keep_rules(day: Day, first: Int, last: Int, start: Depths, end: Depths) {
  spec readings = day.records.readings
  spec positions = day.track.positions

  require 0 <= first < last < readings.size == positions.size
  require track_rules.keeps_rules(positions), track_rules.keeps_count(readings, day.rig, positions)
  require day.logs_what_it_knows(), positions[first].counted_depth is not none
  require day.shows(start, first), day.shows(end, last)

  claim start.hole <= end.hole
  claim every span in day.log {
    if span.from == readings[first].at
        and span.to == readings[last].at
        and span.activity.is_hoist_empty {
      start.bit == end.bit
    }
  }

  // What holds from each reading to the next holds between any two.
  prove every later in 0..positions.size {
    every earlier in 0..later { positions[earlier].hole <= positions[later].hole }
  }

  prove every span in day.log {
    if span.from == readings[first].at
        and span.to == readings[last].at
        and span.activity.is_hoist_empty {
      start.bit == end.bit
    }
  } by {
    prove every i in first..last {
      activity_rules.fits_records(span.activity, readings, positions, day.rig, i)
    }

    track_rules.bit_rests(readings, day.rig, positions, first, last - 1)
  }
}

// The rules for the bit and the pipe don't depend on the hole's depth.
proof fn book_keeps_rules(
  readings: [Reading],
  lists: [PipeList],
  rig: Rig,
  plain: Track,
  track: Track,
) {
  require track_rules.hold(readings, lists, rig, plain)
  require differs_only_in_hole(track, plain), track_rules.keeps_rules(track.positions)
  claim track_rules.hold(readings, lists, rig, track)
  claim track.positions.map(position => position.is_carried)
    == plain.positions.map(position => position.is_carried)

  prove track.positions.map(position => position.is_carried)
    == plain.positions.map(position => position.is_carried)
}

// Nor do the connections.
proof fn book_keeps_connections(
  work: [Activity],
  readings: [Reading],
  rig: Rig,
  plain: [Position],
  positions: [Position],
) {
  require activity_rules.marks_connections(work, readings, plain, rig)
  require book.changes_only_the_hole(positions, plain)
  claim activity_rules.marks_connections(work, readings, positions, rig)
}
