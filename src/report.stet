// Writes a rebuilt day as a report to read, or one of its tables as CSV.
import csv
import unicode
import zone
import ./activity { Activity }
import ./day { Day }
import ./depth_check
import ./drilling
import ./length_check
import ./pipe_list { PipeList }
import ./records
import ./tally
import ./timeline { Span }
import ./tracking { Evidence, Position }
import ./units { Metres }

pub table Section | title: Str {
  activities      | "Activity log"
  totals          | "Time by activity"
  runs            | "Bit runs"
  connections     | "Connections"
  disagreements   | "Recorded depth and pipe count disagree"
  doubts          | "Pipe changes to check"
  pipes           | "Each pipe's moves"
}

// The pipes' moves are left out, since the connections already name them.
const reported: [Section; 6] = [:activities, :totals, :runs, :connections, :disagreements, :doubts]

pub fn text(day: Day) -> Text {
  style: Style = if day.period.duration() > 24h { :several_days } else { :one_day }
  checked = depth_check.count_checked(day.records.readings, day.track.positions)
  var report = summary(day, checked)
  for section in reported {
    table = table_for(section, day, style)
    report.add("\n{section.title}\n")
    if section == :disagreements and checked == 0 {
      report.add("no depth could be checked\n")
    } else {
      report.add(if table.rows.is_empty() { "none\n" } else { table.aligned() })
    }
  }

  report
}

pub fn as_csv(day: Day, section: Section) -> Text {
  table = table_for(section, day, :exact)
  var writer = csv.Writer.for_people(',', line_ending: :lf)
  writer.write_row(table.columns.map(column => Text(column.name)))
  for row in table.rows { writer.write_row(row) }
  writer.take_text()
}

fn summary(day: Day, checked: Int) -> Text {
  dated = Style.several_days
  guess = if day.rig.pipes_in_hole is none { " (starting from the recorded depth)" } else { "" }
  rows: List<List<Text>> = [
    ["Day", "{dated.time(day.period.from)} to {dated.time(day.period.to)}"],
    ["Readings", "{day.records.readings.size} used, {day.records.skipped_rows} skipped"],
    ["Depth checked", "at {checked} of {day.records.readings.size} readings"],
    ["Hole depth", first_to_last(day, position => "{position.hole} m")],
    ["Bit depth", first_to_last(day, position => "{position.bit} m")],
    ["Pipes in hole", first_to_last(day, position => "{position.pipes}") + guess],
  ]
  unicode.format_table(rows, [])
}

// Where there's no counted depth, a position is left over from the other side of a gap.
fn first_to_last(day: Day, show: fn(Position) -> Text) -> Text {
  positions = day.track.positions[..]
  [positions[0], positions[positions.size - 1]]
    .map(position => if position.counted_depth is none { "unknown" } else { show(position) })
    .join(" to ")
}

type Style = one_day | several_days | exact

fn Style.time(self, at: Moment) -> Text {
  match self {
    :one_day => zone.format("%T", at)
    :several_days => zone.format("%F %T", at)
    :exact => records.exact_time(at)
  }
}

fn Style.duration(self, length: Duration) -> Text {
  if self == :exact { return "{length.float_seconds()}" }
  seconds = (length + 500ms).seconds()
  "{seconds / 3600}:{(seconds / 60 % 60).zero_pad(2)}:{(seconds % 60).zero_pad(2)}"
}

fn Style.span(self, span: Span) -> List<Text> {
  [@time(span.from), @time(span.to), @duration(span.to - span.from), span.activity.label]
}

table Column | align: unicode.Align {
  time       | :left
  from       | :left
  to         | :left
  duration   | :right
  activity   | :left
  bit_from   | :right
  bit_to     | :right
  bit        | :right
  hole       | :right
  in_hole    | :right
  recorded   | :right
  counted    | :right
  largest    | :right
  measured   | :right
  listed     | :right
  pipe       | :left
  move       | :left
  reason     | :left
  hole_from  | :right
  hole_to    | :right
  deepest    | :right
  drilled    | :right
  slid       | :right
  drilling   | :right
  rate       | :right
  list       | :left
}

type Table { columns: List<Column>, rows: List<List<Text>> = [] }

fn Table.aligned(self) -> Text {
  header = @columns.map(column => column.name.replace("_", " "))
  unicode.format_table([header] + @rows, @columns.map(column => column.align))
}

fn table_for(section: Section, day: Day, style: Style) -> Table {
  match section {
    :activities => activities(day, style)
    :totals => totals(day, style)
    :runs => bit_runs(day, style)
    :connections => connections(day, style)
    :disagreements => disagreements(day, style)
    :doubts => doubts(day, style)
    :pipes => pipe_moves(day, style)
  }
}

fn activities(day: Day, style: Style) -> Table {
  var table = Table { columns: [:from, :to, :duration, :activity, :bit_from, :bit_to, :hole] }
  for span in day.log {
    start = day.depths_at(span.from)
    end = day.depths_at(span.to)
    table.rows.push(style.span(span) + [depth(start?.bit), depth(end?.bit), depth(end?.hole)])
  }

  table
}

fn depth(metres: Metres?) -> Text {
  if metres is some(known) { "{known}" } else { "" }
}

fn totals(day: Day, style: Style) -> Table {
  var table = Table { columns: [:activity, :duration] }
  for activity in Activity.all {
    var total = 0s
    for span in day.log {
      if span.activity == activity { total += span.to - span.from }
    }

    if total > 0s { table.rows.push([activity.label, style.duration(total)]) }
  }

  table
}

fn bit_runs(day: Day, style: Style) -> Table {
  var table = Table {
    columns: [
      :from,
      :to,
      :duration,
      :hole_from,
      :hole_to,
      :deepest,
      :drilled,
      :slid,
      :drilling,
      :rate,
      :list,
    ],
  }

  for run in day.track.bit_runs {
    (from, to) = (day.records.readings[run.first].at, day.records.readings[run.last].at)
    total = drilling.during(run, day)
    table.rows.push([
      style.time(from),
      style.time(to),
      style.duration(to - from),
      depth(day.depths_at(from)?.hole),
      depth(day.depths_at(to)?.hole),
      "{run.deepest}",
      "{total.drilled}",
      "{total.slid}",
      style.duration(total.time),
      if total.rate() is some(rate) { "{rate}" } else { "" },
      day.lists[day.track.positions[run.first].list].name,
    ])
  }

  table
}

fn connections(day: Day, style: Style) -> Table {
  var table = Table { columns: [:from, :to, :duration, :activity, :bit, :in_hole, :pipe] }
  for connection in day.connections {
    (before, after) = (connection.before, connection.after)
    names = pipe_names(day.lists[after.list], before.pipes, after.pipes) else unlisted
    table.rows.push(style.span(connection.span) + ["{before.bit}", "{after.pipes}", names])
  }

  table
}

const unlisted = "(not on the list)"

fn pipe_names(list: PipeList, before: Size, after: Size) -> Text? {
  if before == after { return none }
  tally.pipes_between(before, after).map(pipe => list.pipes[pipe].id).join(", ")
}

fn disagreements(day: Day, style: Style) -> Table {
  var table = Table { columns: [:from, :to, :recorded, :counted, :in_hole, :largest] }
  for found in day.disagreements {
    reading = day.records.readings[found.first]
    position = day.track.positions[found.first]
    table.rows.push([
      style.time(reading.at),
      style.time(day.records.readings[found.last].at),
      depth(reading.recorded_depth),
      depth(position.counted_depth),
      "{position.pipes}",
      "{found.largest}",
    ])
  }

  table
}

table doubt(evidence: Evidence, fits_list: Bool) -> Str? {
  :depth_across_gap  | _     => "counted from the recorded depth, across a gap"
  :gap_without_depth | _     => "no depth to count by across a gap"
  :hoist_travel      | false => "the hoist's travel doesn't fit the list"
  :hoist_travel      | true  => none
}

fn doubts(day: Day, style: Style) -> Table {
  var rows = List<(Moment, List<Text>)>()
  for change in day.track.changes {
    recount = change.recount
    reason = doubt(change.evidence, recount.fits_list) else continue
    is_measured = change.evidence == :hoist_travel
    if_same = if is_measured { unlisted } else { "(none counted)" }
    measured = if is_measured { "{recount.measured}" } else { "" }
    names = pipe_names(day.lists[change.list], recount.count_before, recount.count_after)
    rows.push((change.at, [measured, "{recount.listed}", reason, names else if_same]))
  }

  for found in length_check.find(day.lists, day.track.tally.moves) {
    reason = "listed before as {found.listed_before}"
    rows.push((found.at, ["", "{found.pipe.length}", reason, found.pipe.id]))
  }

  // Rows for the same time stay in the order that they were added.
  rows.sort_by(((at, _)) => at)
  Table {
    columns: [:time, :measured, :listed, :reason, :pipe],
    rows: rows.map(((at, cells)) => [style.time(at)] + cells),
  }
}

fn pipe_moves(day: Day, style: Style) -> Table {
  var table = Table { columns: [:time, :pipe, :listed, :move] }
  for move in day.track.tally.moves {
    pipe = day.lists[move.list].pipes[move.pipe]
    table.rows.push([style.time(move.at), pipe.id, "{pipe.length}", move.way.name])
  }

  table
}
