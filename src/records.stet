// Reads the rig's sensor records.
import zone
import ./bad_readings { RuledOut }
import ./reading { Reading, are_in_order }
import ./rig { Rig }
import ./sheet { BadInput, Row }

pub type Records {
  pub readonly readings: List<Reading>,
  // The rows that were left out because the hook load or the hoist's height is missing, or is
  // ruled out.
  pub readonly skipped_rows: Int,
}
  claim @readings.size > 0
  claim are_in_order(@readings)

const columns: [Str; 6] = [
  "time", "hook_load", "hoist_height", "rotation", "pump_flow", "bit_depth",
]

pub fn parse(text: Str, rig: Rig) -> Records {
  claim if succeeds {
    every reading in result.readings {
      reading.hook_load > rig.min_load
        and (reading.hoist_height.units - rig.floor_height.units).abs() <= 100_00
    }
  }

  claim if succeeds { bad_readings.has_no_glitch(result.readings, rig) }

  var readings = List<Reading>(), skipped_rows = 0, clock = RigClock.unset
  var ruled_out = RuledOut {}
  sheet.each_row(text, columns, row => {
    reading = read_row(row, clock.time_of(row), rig, edit ruled_out) else {
      skipped_rows += 1
      return
    }

    if readings.last() is some(previous) and reading.at <= previous.at {
      fail row.error("time must be later than in the row before")
    }

    readings.push(reading)
  })

  if readings.is_empty() {
    fail BadInput { line: 1, problem: ruled_out.why_no_row_is_left() }
  }

  steady = bad_readings.without_glitches(readings, rig)
  Records { readings: steady, skipped_rows: skipped_rows + readings.size - steady.size }
}

fn read_row(row: Row, at: Moment, rig: Rig, edit ruled_out: RuledOut) -> Reading? {
  hook_load = bad_readings.possible_load(row.number("hook_load"), rig, edit ruled_out)
  hoist_height = bad_readings.possible_height(row.number("hoist_height"), rig, edit ruled_out)
  rotation = row.number("rotation")
  pump_flow = row.number("pump_flow")
  recorded_depth = row.metres("bit_depth")
  Reading {
    at,
    hook_load: try hook_load,
    hoist_height: try hoist_height,
    rotation,
    pump_flow,
    recorded_depth,
  }
}

// A time on the rig's clock, as the CSV tables print it.
pub fn exact_time(at: Moment) -> Text {
  whole = zone.format("%F %T", at)
  ms = at.ms().floor_mod(1000)
  if ms > 0 { "{whole}.{ms.zero_pad(3)}" } else { whole }
}

// The first row sets the rig's clock. Later rows are converted to its offset from UTC, so a change
// to summer time leaves no gap or overlap.
type RigClock = unset | without_offset | seconds_east(Int)

fn RigClock.time_of(edit self, row: Row) -> Moment {
  parsed = zone.parse_iso8601(row.text("time"))
    else fail row.error("time must look like 2027-01-08 06:00:00")
  if self is :unset {
    self = if parsed.offset is some(offset) { :seconds_east(offset) } else { :without_offset }
  }

  wall = parsed.local_time()
  written = wall.date.at(wall.time)
  match (self, parsed.offset) {
    (:without_offset, none) => written
    (:seconds_east(first), some(offset)) => written + Duration.from_seconds(first - offset)
    else => fail row.error("either every time must have an offset from UTC, or none")
  }
}
