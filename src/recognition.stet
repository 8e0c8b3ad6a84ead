// Recognizes what the rig was doing between each reading and the next.
import ./activity { Activity, is_drilling, relabel }
import ./activity_rules {
  connection_work, fits_records, is_connection, is_loaded_work, is_refined, marks_connections,
}
import ./records { Reading }
import ./rig { Rig }
import ./runs { Run }
import ./tracking { Position }
import ./units { Metres, apart }
import ./well { is_at_surface }

// The string is still unless it goes farther than `wobble` in `movement_window`.
const wobble: Metres = 0.1
const movement_window = 10s

// The least new hole that counts as drilling, and the least travel that counts as a move.
const least_drilled: Metres = 0.1
const least_travel: Metres = 0.5

// A move of less than this, either way, is only working the slips, and makes no trip.
const least_trip_travel: Metres = 3

// Slow drilling doesn't show in every reading, so it may pause for this long and still go on.
const longest_drilling_pause = 2m

// The seconds between one job and the next aren't worth a line of their own.
const longest_changeover = 30s

// At either end of a spell of drilling, the wobble can hide its progress for about this long.
const longest_sliver = 10s

// Returns one activity for each pair of neighboring readings.
pub fn recognize(readings: [Reading], positions: [Position], rig: Rig) -> List<Activity> {
  require readings.size == positions.size > 0
  proved require records.are_in_order(readings)
  claim result.size == readings.size - 1
  claim every i, activity in result { fits_records(activity, readings, positions, rig, i) }

  claim marks_connections(result, readings, positions, rig)

  day = Signals(readings, positions, rig)
  empty = day.empty_work()
  var loaded = day.loaded_work()
  day.mark_pumping_out(edit loaded, empty)
  is_back_in_hole = day.back_in_hole()
  List.filled_by(readings.size - 1, i => {
    work: Activity = if empty[i] == :out_of_hole and is_back_in_hole[i] {
      :in_slips
    } else {
      empty[i]
    }

    if rig.has_gap_before(readings, i + 1) {
      :unknown
    } else if positions[i].is_carried {
      loaded[i]
    } else if work == :in_slips and day.is_pumping(i) == true {
      :circulating
    } else {
      work
    }
  })
}

// Recognizes the day again, now that the driller's book has deepened the hole. That may only take
// drilling away. Otherwise, deeper hole could make a pause of slight work that was dropped as
// noise, and so join it to the drilling beside it.
pub fn revise(
  earlier: [Activity],
  readings: [Reading],
  positions: [Position],
  rig: Rig,
) -> List<Activity> {
  require readings.size == positions.size == earlier.size + 1
  proved require records.are_in_order(readings)
  proved require every i, activity in earlier {
    fits_records(activity, readings, positions, rig, i)
  }

  claim result.size == earlier.size
  claim every i, activity in result { fits_records(activity, readings, positions, rig, i) }
  claim marks_connections(result, readings, positions, rig)
  claim every i, activity in result { not is_drilling(activity) or is_drilling(earlier[i]) }

  work = recognize(readings, positions, rig)
  List.filled_by(work.size, i => {
    if is_drilling(work[i]) and not is_drilling(earlier[i]) { earlier[i] } else { work[i] }
  })
}

// The same work, with each move that's too small to make a trip taken for idling.
pub fn without_small_moves(
  take work: List<Activity>,
  readings: [Reading],
  positions: [Position],
  rig: Rig,
) -> List<Activity> {
  require readings.size == positions.size == work.size + 1
  proved require records.are_in_order(readings)
  claim only_drops_moves(result, old work)

  day = Signals(readings, positions, rig)
  moves = day.whole_moves(work)
  for run in runs.of(moves) {
    way = moves[run.first]
    if way is :pulling_out | :running_in and day.farthest(moves, run) < least_trip_travel {
      relabel(edit work, run, way, :idle)
    }
  }

  work
}

pub spec fn only_drops_moves(outline: [Activity], work: [Activity]) -> Bool {
  outline.size == work.size and every i, activity in work {
    outline[i] == activity or (outline[i] == :idle and activity is :pulling_out | :running_in)
  }
}

type Signals { readings: [Reading], positions: [Position], is_rotating: List<Bool>, rig: Rig }

fn Signals.new(readings: [Reading], positions: [Position], rig: Rig) -> Signals {
  proved require records.are_in_order(readings)

  // Drilling is only called slide drilling if the string is known to be still.
  is_rotating = readings.map(reading => rig.may_be_rotating(reading))
  Signals { readings, positions, is_rotating: rig.without_spikes(readings, is_rotating), rig }
}

fn Signals.is_pumping(self, i: Size) -> Bool? { @rig.is_pumping(@readings[i]) }

// What the empty hoist was doing after each reading, and :unknown where it was loaded.
fn Signals.empty_work(self) -> List<Activity> {
  claim result.size == @positions.size
  claim every i, activity in result { @positions[i].is_carried or activity.is_hoist_empty }
  claim marks_connections(result, @readings, @positions, @rig)

  var work = List<Activity>()
  spells = runs.of(@positions.map(position => position.is_carried))
  for done, run in spells {
    invariant work.size == if done == 0 { 0 } else { spells[done - 1].end }
    invariant every i, activity in work { @positions[i].is_carried or activity.is_hoist_empty }
    invariant marks_connections(work, @readings, @positions, @rig)

    proof activity_rules.is_one_spell(@readings, @positions, @rig, run)
    activity: Activity = if @positions[run.first].is_carried { :unknown } else { @slips_work(run) }
    work.grow_to(run.end, activity)
  }

  work
}

// A spell with the hoist empty is a connection if it's recorded whole, and changes the string.
fn Signals.slips_work(self, spell: Run) -> Activity {
  proved require spell.end <= @positions.size
  proved require every i in spell.first..spell.end { not @positions[i].is_carried }
  proved require spell.first == 0 or @positions[spell.first - 1].is_carried
  proved require spell.end == @positions.size or @positions[spell.end].is_carried
  claim if is_connection(@readings, @positions, @rig, spell.first, spell.end) {
    result == connection_work(@positions[spell.first], @positions[spell.end])
  } else {
    result is :in_slips | :out_of_hole
  }

  if @positions[spell.first].string_length == 0 { return :out_of_hole }
  if spell.first == 0 or spell.end == @positions.size { return :in_slips }
  for index in spell.first..=spell.end {
    if @rig.has_gap_before(@readings, index) { return :in_slips }
  }

  growth = @positions[spell.end].string_length - @positions[spell.first].string_length
  if growth > 0 { :adding_pipe } else if growth < 0 { :removing_pipe } else { :in_slips }
}

// Whether a gap has made the count stale, and the latest depth since then has the bit in the hole.
fn Signals.back_in_hole(self) -> List<Bool> {
  proved require @readings.size == @positions.size
  claim result.size == @positions.size and every i, position in @positions {
    result[i]
      or position.counted_depth is not none
      or (@readings[i].recorded_depth else 0) <= @rig.pipe_tolerance
  }

  var is_back = List<Bool>()
  for i, position in @positions {
    if position.counted_depth is not none {
      is_back.push(false)
    } else if @readings[i].recorded_depth is some(depth) {
      is_back.push(not is_at_surface(depth, @rig.pipe_tolerance))
    } else {
      is_back.push(is_back.last() == true)
    }
  }

  is_back
}

// What the loaded hoist was doing after each reading, and :unknown where it was empty.
fn Signals.loaded_work(self) -> List<Activity> {
  proved require @readings.size == @positions.size
  claim result.size == @readings.size - 1
  claim every i, activity in result {
    not @positions[i].is_carried or fits_records(activity, @readings, @positions, @rig, i)
  }

  var work = List.filled_by(@readings.size - 1, i => @first_impression(i))
  @join_drilling(edit work)
  @drop_slight_drilling(edit work)
  @drop_slight_moves(edit work)
  @absorb(edit work, :circulating, longest_sliver, into: [:drilling, :sliding])
  @absorb(edit work, :idle, longest_changeover, into: [
    :drilling,
    :sliding,
    :circulating,
    :pulling_out,
    :running_in,
  ])
  work
}

// Whether the string hangs from the hoist at this reading, with no gap before the next.
fn Signals.is_seen_loaded(self, i: Size) -> Bool {
  @positions[i].is_carried and not @rig.has_gap_before(@readings, i + 1)
}

fn Signals.first_impression(self, i: Size) -> Activity {
  if not @is_seen_loaded(i) { return :unknown }
  is_pumping = @is_pumping(i) else return :unknown
  if not is_pumping { return @movement(i) }
  if @new_hole(i, i + 1) == 0 { :circulating } else { @kind_of_drilling(i) }
}

fn Signals.kind_of_drilling(self, i: Size) -> Activity {
  if @is_rotating[i] or @is_rotating[i + 1] { :drilling } else { :sliding }
}

// The string is moving if it has just gone one way, and goes on that way.
fn Signals.movement(self, i: Size) -> Activity {
  if not @is_seen_loaded(i) { return :unknown }
  from = @readings[i + 1].at - movement_window
  to = @readings[i].at + movement_window
  var earlier = min(i, @readings.partition_point(reading => reading.at < from))

  // A bit that was out of the hole may be picked up at another height, which isn't a move.
  while earlier < i and @positions[earlier].string_length == 0 { earlier += 1 }
  later = max(i + 1, @readings.partition_point(reading => reading.at <= to) - 1)
  past = @positions[i + 1].bit - @positions[earlier].bit
  next = @positions[later].bit - @positions[i].bit
  if max(past, next) < -wobble { return :pulling_out }
  if min(past, next) > wobble { :running_in } else { :idle }
}

fn Signals.duration(self, run: Run) -> Duration { @readings[run.end].at - @readings[run.first].at }

fn Signals.travel(self, run: Run) -> Metres {
  apart(@positions[run.first].bit, @positions[run.end].bit)
}

// The brief stops between one piece of drilling and the next, with the bit hanging on the bottom.
fn Signals.pauses(self, work: [Activity]) -> List<Run> {
  runs.of(work.map(is_drilling)).filter(run => {
    0 < run.first
      and run.end < work.size
      and not is_drilling(work[run.first])
      and @duration(run) <= longest_drilling_pause
      and @stays_on_bottom(run)
  })
}

fn Signals.stays_on_bottom(self, run: Run) -> Bool {
  for i in run.first..run.end {
    position = @positions[i]
    if not @is_seen_loaded(i) or position.hole - position.bit >= least_travel { return false }
  }

  true
}

fn Signals.join_drilling(self, edit work: List<Activity>) {
  claim is_refined(work, old work)

  for pause in @pauses(work) {
    (before, after) = (work[pause.first - 1], work[pause.end])
    for i in pause.first..pause.end {
      if work[i] != :circulating { continue }
      work[i] = if before == after { before } else { @kind_of_drilling(i) }
    }
  }
}

// Each spell of drilling of either kind, with its pauses.
fn Signals.drilling_spells(self, work: [Activity]) -> List<Run> {
  var is_in_spell = work.map(is_drilling)
  for pause in @pauses(work) {
    for i in pause.first..pause.end { is_in_spell[i] = true }
  }

  runs.of(is_in_spell).filter(run => is_in_spell[run.first])
}

// A little new hole at either end of a spell may be noise. Further in, it's part of the drilling.
fn Signals.drop_slight_drilling(self, edit work: List<Activity>) {
  claim is_refined(work, old work)

  for spell in @drilling_spells(work) {
    for piece in runs.of(work[spell.first..spell.end]) {
      run = Run { first: spell.first + piece.first, end: spell.first + piece.end }
      drilled = min(@new_hole(spell.first, run.end), @new_hole(run.first, spell.end))
      if is_drilling(work[run.first]) and drilled < least_drilled {
        relabel(edit work, run, work[run.first], :circulating)
      }
    }
  }
}

// The hole that the bit made. What the driller's book added isn't drilling.
fn Signals.new_hole(self, first: Size, last: Size) -> Metres {
  (from, to) = (@positions[first], @positions[last])
  to.hole - from.hole - (to.added - from.added)
}

// A move is measured whole, across any readings that lack the pump's flow.
fn Signals.whole_moves(self, work: [Activity]) -> List<Activity> {
  List.filled_by(work.size, i => if work[i] == :unknown { @movement(i) } else { work[i] })
}

// The farthest that the bit went this move's way, which may take in a slight move the other way.
// As in the log, a move out of the slips begins where the bit rested.
fn Signals.farthest(self, moves: [Activity], run: Run) -> Metres {
  leaves_slips = moves.get(run.first - 1) is some(:adding_pipe | :removing_pipe | :in_slips)
    and @positions[run.first - 1].counted_depth is not none
  path = @positions[run.first - Int(leaves_slips)..=run.end]
  way = if moves[run.first] == :running_in { 1 } else { -1 }
  var start = path[0].bit * way, farthest: Metres = 0
  for position in path {
    start = min(start, position.bit * way)
    farthest = max(farthest, position.bit * way - start)
  }

  farthest
}

fn Signals.drop_slight_moves(self, edit work: List<Activity>) {
  claim is_refined(work, old work)

  moves = @whole_moves(work)
  for run in runs.of(moves) {
    if moves[run.first] is :pulling_out | :running_in and @travel(run) < least_travel {
      relabel(edit work, run, moves[run.first], :idle)
    }
  }
}

// Gives each brief spell of `lull` to the work before it, or else after it, if that's in `into`.
fn Signals.absorb(
  self,
  edit work: List<Activity>,
  lull: Activity,
  longest: Duration,
  into: [Activity],
) {
  proved require is_loaded_work(lull) and every activity in into { is_loaded_work(activity) }
  claim is_refined(work, old work)

  for run in runs.of(work) {
    if work[run.first] != lull or @duration(run) > longest { continue }
    neighbors = [run.first - 1, run.end].filter_map(i => work.get(i))
    if neighbors.first_where(neighbor => into.has(neighbor)) is some(activity) {
      relabel(edit work, run, lull, activity)
    }
  }
}

// Lifting the string with the pumps on is only pulling out if the pipe that was lifted is removed.
fn Signals.mark_pumping_out(self, edit loaded: List<Activity>, empty: [Activity]) {
  claim is_refined(loaded, old loaded)

  strokes = @strokes()
  var leads_to_removal = false
  for run in reverse runs.of(strokes) {
    if empty[run.end] is :removing_pipe | :out_of_hole { leads_to_removal = true }
    stroke = strokes[run.first]
    if stroke == :other or (stroke == :still and @duration(run) > longest_changeover) {
      leads_to_removal = false
    }

    if leads_to_removal { relabel(edit loaded, run, :circulating, :pulling_out) }
  }
}

type Stroke = lift | still | other

// What the string did after each reading. A slight move, either way, is standing still.
fn Signals.strokes(self) -> List<Stroke> {
  moves = List.filled_by(@readings.size - 1, i => @movement(i))
  var strokes = List<Stroke>()
  for run in runs.of(moves) {
    stroke: Stroke = match moves[run.first] {
      :unknown => :other
      _ if @travel(run) < least_travel => :still
      :idle if @duration(run) > longest_changeover => :still  // Creeping adds up to no move.
      :pulling_out => :lift
      else => :other
    }

    strokes.grow_to(run.end, stroke)
  }

  strokes
}
