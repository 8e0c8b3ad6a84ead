// rigday RECORDS PIPES [PIPES...] --empty-load LOAD
import cli
import io
import system
import time
import ./book { Entry }
import ./day { Day, LogOptions }
import ./depth_check
import ./pipe_list { PipeList }
import ./reading { Reading }
import ./records
import ./report { Section }
import ./rig { Rig, usual }
import ./sheet { BadInput }
import ./units { Distance, Height }

// Rebuilds a drilling rig's day from its sensor records and the crew's lists of pipe.
// RECORDS is CSV with the columns time, hook_load, hoist_height, rotation, pump_flow and bit_depth.
// PIPES is CSV with the columns id and length, from the bit up. Lengths are in metres.
// Give a list for each string, in order. The next takes over when a bit run ends.
data Options {
  records: cli.FileOrDash,
  pipes: Files,
  empty_load: Threshold,  // the hoist is empty at this hook load or less
  min_load: Threshold = usual.min_load,  // a hook load at or below this is a missing value
  in_hole: Size?,  // pipes on the hoist when it's first loaded (default: from the recorded depth)
  hole_depth: Distance = usual.hole_depth,  // the hole's depth at the start, if the bit is above it
  hole_at: Entries,  // the hole's depth at a time, such as "2027-01-08 02:55:00=1457.73"
  floor_height: Height = usual.floor_height,  // hoist height with the pipe's top at the rig floor
  day_starts: time.TimeOfDay = day.midnight,  // when the rig's day begins
  each_stand: Bool,  // log a trip stand by stand
  csv: Section?,  // print just this table, as CSV
  depth_tolerance: Distance = usual.depth_tolerance,  // depths farther apart than this disagree
  pipe_tolerance: Distance = usual.pipe_tolerance,  // how far the hoist may mismeasure a pipe
  min_flow: Threshold = usual.min_flow,  // the pumps are on from this flow
  min_rotation: Threshold = usual.min_rotation,  // the string is turning from this speed
  max_gap: Wait = usual.max_gap,  // a longer time between readings is unknown
  max_spike: Wait = usual.max_spike,  // ignore a sensor's jump if it's over this soon
} where min_load < empty_load, "--min-load must be below --empty-load"

type Files = List<cli.File> where it.size > 0
type Threshold = F64 where it.is_finite(), "must be a number"
type Wait = Duration where it >= 0s, "can't be negative"

type Entries = List<Entry>
  where Set.of(it.map(entry => entry.at)).size == it.size, "was given twice for the same time"

Options is cli.Cli {
  records as "RECORDS"
  pipes as "PIPES"
  empty_load as "--empty-load LOAD"
  min_load as "--min-load LOAD"
  hole_depth as "--hole-depth METRES"
  hole_at as "--hole-at TIME=METRES"
  floor_height as "--floor-height METRES"
  day_starts as "--day-starts HH:MM"
  csv as "--csv"
  depth_tolerance as "--depth-tolerance METRES"
  pipe_tolerance as "--pipe-tolerance METRES"
}

fn Options.rig(self) -> Rig {
  Rig {
    empty_load: @empty_load,
    min_load: @min_load,
    floor_height: @floor_height,
    pipes_in_hole: @in_hole,
    hole_depth: @hole_depth,
    min_flow: @min_flow,
    min_rotation: @min_rotation,
    pipe_tolerance: @pipe_tolerance,
    depth_tolerance: @depth_tolerance,
    max_gap: @max_gap,
    max_spike: @max_spike,
  }
}

// The ways that a run can fail. Each one holds the message for the user.
type Failure = bad_input(Text) | read_failed(Text) | write_failed(Text)

// Reads standard input if there's no path.
fn load<T: Owned>(path: Path?, name: Str, parse: fn(Str) -> T fails BadInput) -> T {
  bytes = io.reader_or_stdin(path).read_all() catch e { fail Failure.read_failed("{e}") }
  text = bytes.utf8() else fail Failure.bad_input("{name}: this isn't UTF-8 text")
  parse(text) catch e { fail Failure.bad_input("{name}: line {e.line}: {e.problem}") }
}

// Records that are slower than --max-gap leave little to report, and nothing else would say why.
fn warn_if_mostly_gaps(readings: [Reading], rig: Rig) {
  var gaps = 0
  for index in 1..readings.size {
    if rig.has_gap_before(readings, index) { gaps += 1 }
  }

  intervals = readings.size - 1
  if gaps * 2 > intervals {
    io.print_error(
      "rigday: {gaps} of {intervals} intervals between readings are longer than "
        + "--max-gap ({rig.max_gap}), and are logged as unknown"
    )
  }
}

// A list that's left over may mean that a string came out unseen. Each bit run uses up one list.
fn warn_of_unused_lists(rebuilt: Day) {
  for index in max(rebuilt.track.bit_runs.size, 1)..rebuilt.lists.size {
    name = system.unquoted_line(rebuilt.lists[index].name)
    io.print_error("rigday: {name}: no bit run used list {index + 1}")
  }
}

fn warn_of_unused_entries(rebuilt: Day) {
  for left_out in rebuilt.left_out {
    why: Text = match left_out.reason {
      :after_last_reading => "it's after the last reading"
      :shallower_than(hole) => "the hole is already {hole} m deep at its reading"
    }

    io.print_error("rigday: --hole-at {left_out.entry} is left out: {why}")
  }
}

// The whole report says this itself, but a table with only its header reads as a clean check.
fn warn_if_unchecked(rebuilt: Day) {
  if depth_check.count_checked(rebuilt.records.readings, rebuilt.track.positions) == 0 {
    io.print_error(
      "rigday: no depth was checked, since no reading has both a recorded and a counted one"
    )
  }
}

fn run(options: Options) {
  lists = options.pipes.map(file => {
    PipeList { name: file.text(), pipes: load(file.path(), file.text(), pipe_list.parse) }
  })

  rig = options.rig()
  recorded = load(options.records.path(), options.records.text(), text => records.parse(text, rig))
  log_options = LogOptions { day_starts: options.day_starts, shows_each_stand: options.each_stand }
  rebuilt = day.rebuild(recorded, lists, rig, log_options, options.hole_at) catch e {
    fail Failure.bad_input(match e {
      :count_unknown => "no bit_depth says how many pipes the day starts with, so give --in-hole"
      :count_beyond_list => "--in-hole is more than the number of pipes in the list"
    })
  }

  warn_if_mostly_gaps(rebuilt.records.readings, rebuilt.rig)
  warn_of_unused_lists(rebuilt)
  warn_of_unused_entries(rebuilt)
  if options.csv == :disagreements { warn_if_unchecked(rebuilt) }
  output = if options.csv is some(section) {
    report.as_csv(rebuilt, section)
  } else {
    report.text(rebuilt)
  }

  io.with_stdout(add => add(output)) catch e {
    fail Failure.write_failed("the output is incomplete: {e}")
  }
}

fn report_error(exit_code: u8, message: Str) -> u8 {
  io.report(exit_code, "rigday: {system.unquoted_line(message)}")
}

// This is public for the tests in command/.
pub fn main() -> u8 {
  options = cli.read<Options>("rigday") catch e { return cli.report(e) }
  run(options) catch failure {
    return match failure {
      :bad_input(message) => report_error(1, message)
      :read_failed(message) => report_error(2, message)
      :write_failed(message) => report_error(3, message)
    }
  }

  0
}
