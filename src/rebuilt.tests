// What the program makes of a simulated crew's records, for the tests to compare with what it did.
import ./book { Entry }
import ./crew { Crew, test_rig }
import ./day { Day, LogOptions }
import ./drilling { Drilling }
import ./records
import ./rig { Rig }
import ./tracking { Position, Track }
import ./units { Distance }

// Follows the crew's readings as they are, so none is skipped.
pub fn track_of(crew: Crew, rig: Rig = test_rig) -> Track {
  tracking.follow(crew.readings, crew.lists(), rig)
}

pub fn end_of(track: Track) -> Position { track.positions[track.positions.size - 1] }

// Reads the crew's file and rebuilds the day from it, as the command does.
pub fn day_of(
  crew: Crew,
  entries: [Entry] = [],
  options: LogOptions = LogOptions {},
  rig: Rig = test_rig,
) -> Day {
  day.rebuild(records.parse(crew.records_file(), rig), crew.lists(), rig, options, entries)
}

// An entry in the driller's book, this long after a crew begins.
pub fn entry(seconds: Int, depth: Distance) -> Entry {
  Entry { at: Crew().now + 1s * seconds, depth }
}

// The log's activities, without the unknown time before and after the records.
pub fn story(rebuilt: Day) -> Text {
  rebuilt.log[1..rebuilt.log.size - 1].map(span => span.activity.label).join(", ")
}

pub fn first_run(rebuilt: Day) -> Drilling { drilling.during(rebuilt.track.bit_runs[0], rebuilt) }
