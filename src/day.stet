// Puts the whole day together from the records and the pipe lists.
part proofs/day

import time
import ./activity { Activity }
import ./activity_rules
import ./book { Entry, LeftOut }
import ./connection { Connection }
import ./depth_check { Disagreement }
import ./depths { Depths, starting_reading }
import ./hoist
import ./pipe_list { PipeList }
import ./reading { Reading }
import ./recognition
import ./records { Records }
import ./rig { Rig }
import ./signals { Signals }
import ./timeline { Period, Span }
import ./track_rules
import ./tracking { Position, Track }
import ./trips

pub data Day {
  records: Records,
  lists: List<PipeList>,
  rig: Rig,
  period: Period,
  track: Track,
  log: List<Span>,
  connections: List<Connection>,
  disagreements: List<Disagreement>,
  left_out: List<LeftOut>,
}

pub data LogOptions { day_starts: time.TimeOfDay = midnight, shows_each_stand: Bool = false }

pub const midnight = time.TimeOfDay { hour: 0, minute: 0, second: 0, ms: 0 }

pub fn rebuild(
  take records: Records,
  take lists: List<PipeList>,
  rig: Rig,
  options: LogOptions,
  entries: [Entry] = [],
) -> Day {
  require lists.size > 0
  claim if rig.pipes_in_hole is some(count) and count <= (old lists)[0].pipes.size { succeeds }

  // The rules below are about what was given.
  claim if succeeds {
    identical(result.records, old records)
      and result.lists == old lists
      and identical(result.rig, rig)
  }

  // The log.
  claim if succeeds {
    timeline.encloses(result.period, result.records.readings)
      and timeline.cover(result.log, result.period.from, result.period.to)
      and result.leaves_gaps_unknown()
      and result.logs_what_it_knows()
  }

  // The bit, the hole and the pipe.
  claim if succeeds {
    result.goes_by_hook_load()
      and track_rules.hold(result.records.readings, result.lists, rig, result.track)
  }

  // The connections.
  claim if succeeds {
    connection.are_all(result.connections, result.records.readings, result.track.positions, rig)
      and every each in result.connections { each.matches(result.track.tally.moves) }
  }

  // The disagreements.
  claim if succeeds {
    result.reports_each_disagreement()
      and result.reports_each_miscount()
      and result.reports_only_real_disagreements()
  }

  // The driller's book. `plain` is the track without it.
  claim if succeeds {
    tracking.follow(result.records.readings, result.lists, rig) returns plain
      and track_rules.is_dug_by_the_bit(rig, plain.positions)
      and book.sets_the_hole(
        entries, result.records.readings, result.track.positions, plain.positions,
      )
      and book.accounts_for_the_hole(result.track.positions)
      and differs_only_in_hole(result.track, plain)
      and result.disagreements
        == depth_check.find(result.records.readings, plain.positions, rig.depth_tolerance)
      and result.drills_only_during(
        recognition.recognize(result.records.readings, plain.positions, rig)
      )
  }

  readings = records.readings[..]
  var track = tracking.follow(readings, lists, rig)
  disagreements = depth_check.find(readings, track.positions, rig.depth_tolerance)
  var activities = recognition.recognize(readings, track.positions, rig)
  spec unbooked = track
  left_out = book.apply(entries, readings, edit track.positions)
  proof book_keeps_rules(readings, lists, rig, unbooked, track)
  proof book_keeps_connections(activities, readings, rig, unbooked.positions, track.positions)
  if entries.size > 0 {
    activities = recognition.revise(activities, readings, track.positions, rig)
  }

  connections = connection.find(readings, track.positions, activities, rig)
  proof connection.match_moves(connections, readings, track.positions, rig, track.tally.moves)
  if not options.shows_each_stand {
    activities = trips.fold(Signals { readings, positions: track.positions, rig }, activities)
  }

  period = timeline.day_of(records, options.day_starts)
  log = timeline.lay_out(period, records, activities)
  Day { records, lists, rig, period, track, log, connections, disagreements, left_out }
}

pub spec fn Day.leaves_gaps_unknown(self) -> Bool {
  readings = @records.readings
  timeline.show(@log, @period.from, readings[0].at, :unknown)
    and timeline.show(@log, readings[readings.size - 1].at, @period.to, :unknown)
    and every i in 0..readings.size - 1 {
      if readings[i + 1].at - readings[i].at > @rig.max_gap {
        timeline.show(@log, readings[i].at, readings[i + 1].at, :unknown)
      }
    }
}

pub spec fn Day.logs_what_it_knows(self) -> Bool {
  readings = @records.readings
  every i in 0..readings.size - 1 {
    every span in @log {
      if max(span.from, readings[i].at) < min(span.to, readings[i + 1].at) {
        activity_rules.fits_records(span.activity, readings, @track.positions, @rig, i)
      }
    }
  }
}

pub spec fn Day.goes_by_hook_load(self) -> Bool {
  hoist.goes_by_load(@records.readings, @rig, @track.positions.map(position => position.is_carried))
}

pub spec fn Day.reports_each_disagreement(self) -> Bool {
  @track.positions.size == @records.readings.size and every i, reading in @records.readings {
    if depth_check.differ(reading, @track.positions[i], @rig.depth_tolerance.units) == true {
      depth_check.is_reported(@disagreements, i)
    }
  }
}

// The same, from the records and the lists themselves, for whenever the hoist is loaded.
pub spec fn Day.reports_each_miscount(self) -> Bool {
  @track.positions.size == @records.readings.size and every i, reading in @records.readings {
    position = @track.positions[i]
    counted = track_rules.listed_length(@lists, position) - track_rules.height(reading, @rig)
    if position.is_carried
        and reading.recorded_depth is some(recorded)
        and (max(recorded.units, 0) - max(counted, 0)).abs() > @rig.depth_tolerance.units {
      depth_check.is_reported(@disagreements, i)
    }
  }
}

pub spec fn Day.reports_only_real_disagreements(self) -> Bool {
  depth_check.are_separate(@disagreements) and every found in @disagreements {
    depth_check.is_real(found, @records.readings, @track.positions, @rig.depth_tolerance)
      and depth_check.shows_largest(found, @records.readings, @track.positions)
  }
}

pub spec fn differs_only_in_hole(track: Track, plain: Track) -> Bool {
  book.changes_only_the_hole(track.positions, plain.positions)
    and identical(track, Track { ..plain, positions: track.positions })
}

// The log only has drilling, of either kind, between readings where `work` has it too.
pub spec fn Day.drills_only_during(self, work: [Activity]) -> Bool {
  readings = @records.readings
  work.size == readings.size - 1 and every i in 0..work.size {
    every span in @log {
      if max(span.from, readings[i].at) < min(span.to, readings[i + 1].at) {
        span.activity is not :drilling | :sliding or work[i] is :drilling | :sliding
      }
    }
  }
}

// The depths as one activity gave way to the next, or none if the records don't say. At the end
// of a spell in the slips, they're those that the bit rested at. But if the driller's book sets the
// hole's depth there, that's shown at once.
pub fn Day.depths_at(self, at: Moment) -> Depths? {
  claim if @is_well_formed() {
    (result is not none) == any i, reading in @records.readings {
      reading.at == at and @track.positions[i].counted_depth is not none
    }
  }

  claim if @is_well_formed() and result is some(depths) {
    every i, reading in @records.readings { reading.at != at or @shows(depths, i) }
  }

  index = @records.readings.partition_point(reading => reading.at < at)
  if @records.readings.get(index)?.at != at { return none }
  if @track.positions[index].counted_depth is none { return none }
  position = @track.positions[starting_reading(@records.readings, @track.positions, @rig, index)]
  bottom = if @track.positions[index].is_booked { @track.positions[index] } else { position }
  Depths { bit: position.bit, hole: bottom.hole, added: bottom.added }
}

pub spec fn Day.is_well_formed(self) -> Bool { @track.positions.size == @records.readings.size }

// They're the depths at this reading, or in the slips just before it if those are known. A hole's
// depth that the book sets is always this reading's.
pub spec fn Day.shows(self, depths: Depths, index: Int) -> Bool {
  if not 0 <= index < @track.positions.size { return false }
  before = @track.positions[max(index - 1, 0)]
  is_resting = not before.is_carried
    and before.counted_depth is not none
    and not track_rules.is_after_gap(@records.readings, @rig, index)
  position = if is_resting { before } else { @track.positions[index] }
  bottom = if @track.positions[index].is_booked { @track.positions[index] } else { position }
  depths.bit == position.bit and depths.hole == bottom.hole and depths.added == bottom.added
}

// The depths in the log keep the rules too. The hole never gets shallower, the bit is within it,
// and a line of the empty hoist's work ends with the bit exactly where it began.
pub proof fn logged_depths_keep_rules(
  records: Records,
  lists: List<PipeList>,
  rig: Rig,
  options: LogOptions,
  entries: [Entry],
  from: Moment,
  to: Moment,
) {
  require lists.size > 0
  claim if rebuild(records, lists, rig, options, entries) returns day
      and day.depths_at(from) is some(start) {
    start.bit <= start.hole
      and if from < to and day.depths_at(to) is some(end) {
        is_empty = any span in day.log {
          span.from == from and span.to == to and span.activity.is_hoist_empty
        }

        start.hole <= end.hole and (not is_empty or start.bit == end.bit)
      }
  }

  if rebuild(records, lists, rig, options, entries) returns day
      and day.depths_at(from) is some(start)
      and from < to
      and day.depths_at(to) is some(end) {
    readings = day.records.readings
    if readings.find_where(reading => reading.at == from) is some(first)
        and readings.find_where(reading => reading.at == to) is some(last) {
      depths_keep_rules(day, first, last, start, end)
    }
  }
}
