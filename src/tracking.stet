// Follows the bit, the hole and the pipe through a day's readings.
part proofs/tracking

import ./bit_run { BitRun }
import ./hoist { Handover }
import ./pipe_list { Pipe, PipeList }
import ./reading { Reading, are_in_order }
import ./recorder { LastDepth, Recorded, Unseen }
import ./rig { Rig }
import ./tally { Recount, Tally }
import ./track_rules
import ./units { Metres, apart }
import ./well { Well, is_at_surface }

// How things stood at one reading.
pub data Position {
  is_carried: Bool,
  bit: Metres,
  hole: Metres,
  // Which list is in use. At the reading that ends a bit run, it's still that run's.
  list: Size,
  pipes: Size,
  string_length: Metres,
  // The bit's depth by the listed lengths alone. It's none while the string rests in the slips at a
  // height that the records don't show.
  counted_depth: Metres?,
  // Whether the driller's book set the hole's depth at this reading, and how much of that depth its
  // entries have added so far. `book.apply` fills these in.
  is_booked: Bool = false,
  added: Metres = 0,
}

pub type Evidence = hoist_travel | depth_across_gap | gap_without_depth

pub data PipeChange { at: Moment, list: Size, evidence: Evidence, recount: Recount }

pub data Track {
  positions: List<Position>,
  changes: List<PipeChange>,
  bit_runs: List<BitRun>,
  tally: Tally,
}

pub type StartError = count_unknown | count_beyond_list

pub fn follow(readings: [Reading], lists: [PipeList], rig: Rig) -> Track {
  proved require are_in_order(readings), lists.size > 0
  claim if succeeds {
    every i, position in result.positions {
      position.is_carried == hoist.carrying(readings, rig)[i]
    }
  }

  claim if succeeds {
    hoist.goes_by_load(readings, rig, result.positions.map(position => position.is_carried))
  }

  claim if succeeds {
    track_rules.hold(readings, lists, rig, result)
      and track_rules.is_dug_by_the_bit(rig, result.positions)
  }

  claim if rig.pipes_in_hole is some(count) and count <= lists[0].pipes.size { succeeds }

  sensors = Sensors { readings, is_loaded: hoist.carrying(readings, rig), rig }
  var tracker = Tracker {
    well: starting_well(sensors, lists[0].pipes),
    is_lost: sensors.starts_lost(),
  }

  spec start = tracker
  var positions = List<Position>(), bit_runs = bit_run.Finder {}
  for index in 0..readings.size {
    invariant positions.size == index and has_followed_bit(sensors, lists, tracker, positions)
    invariant bit_runs.has_followed(positions, rig.pipe_tolerance)
    invariant has_followed_lists(lists, rig, tracker.well, positions, bit_runs)
    invariant if index == 0 {
      identical(tracker, start)
    } else {
      has_followed_pipe(sensors.readings, lists, tracker, positions)
        and track_rules.notes_gaps(sensors.readings, rig, positions, tracker.changes)
        and (positions[0].counted_depth is none) == start.is_lost
        and (start.well.is_carried or positions[0].bit == start.well.bit)
        and positions[0].pipes == start.well.tally.count
    }

    spec earlier = tracker
    tracker.advance(sensors, index)
    position = tracker.position()
    proof follows_bit(sensors, lists, earlier, tracker, positions, position)
    proof if index > 0 {
      follows_pipe(sensors.readings, lists, earlier, tracker, positions, position)
      follows_gaps(sensors, earlier, tracker, positions, position)
    }

    ends_run = bit_runs.advance(positions, position, rig.pipe_tolerance)
    positions.push(position)
    if ends_run and lists.get(position.list + 1) is some(next) {
      tracker.well.next_list(next.pipes)
    }
  }

  proof track_rules.bit_is_found(sensors.readings, rig, sensors.is_loaded, positions)
  Track { positions, changes: tracker.changes, bit_runs: bit_runs.found, tally: tracker.well.tally }
}

// The readings, with heights taken from the rig floor.
type Sensors { readings: [Reading], is_loaded: List<Bool>, rig: Rig }

fn Sensors.height(self, index: Size) -> Metres { @readings[index].hoist_height - @rig.floor_height }

fn Sensors.handover(self, loaded: Size, empty: Size) -> Handover {
  found = hoist.handover(@readings, @is_loaded, @rig, loaded, empty)
  Handover {
    ..found,
    likeliest: found.likeliest - @rig.floor_height,
    lowest: found.lowest - @rig.floor_height,
    highest: found.highest - @rig.floor_height,
  }
}

// Where the hoist next takes hold after this empty reading, if no gap comes first.
fn Sensors.next_pick_up(self, from: Size) -> Handover? {
  for index in from + 1..@readings.size {
    if @rig.has_gap_before(@readings, index) { break }
    if @is_loaded[index] { return @handover(index, index - 1) }
  }

  none
}

// A day that begins in the slips has no known depth, unless unbroken records lead to a pick-up.
fn Sensors.starts_lost(self) -> Bool {
  claim result != any loaded in 0..@is_loaded.size {
    @is_loaded[loaded] and track_rules.is_unbroken(@readings, @rig, 0, loaded)
  }

  first_loaded = @is_loaded.find(true) else return true
  for index in 1..=first_loaded {
    if @rig.has_gap_before(@readings, index) { return true }
  }

  false
}

// Until the hoist first carries the string, the bit is wherever the hoist then finds it.
fn starting_well(sensors: Sensors, pipes: [Pipe]) -> Well {
  claim if succeeds {
    result.tally.is_of(pipes) and result.tally.moves.size == 0 and result.tally.is_all_listed()
  }

  claim if succeeds and sensors.rig.pipes_in_hole is some(count) {
    result.tally.count
      == if not result.is_carried and result.bit <= result.tolerance { 0 } else { count }
  }

  claim if succeeds {
    result.hole == max(result.bit, sensors.rig.hole_depth)
      and (not result.is_carried or hangs_at(result, sensors, 0))
  }

  rig = sensors.rig
  first_loaded = sensors.is_loaded.find(true)
  var count = rig.pipes_in_hole else {
    recorded = sensors.next_recorded(first_loaded else 0) else fail StartError.count_unknown
    tally.count_for(pipes, recorded.string_length())
  }

  if count > pipes.size { fail StartError.count_beyond_list }

  length: Metres = pipes[..count].sum(pipe => pipe.length)
  bit = match first_loaded {
    some(0) => length - sensors.height(0)
    some(index) => length - sensors.handover(index, index - 1).likeliest
    none => sensors.readings.filter_map(reading => reading.recorded_depth).first() else length
  }

  is_carried = first_loaded == 0
  if not is_carried and is_at_surface(bit, rig.pipe_tolerance) { count = 0 }
  Well(Tally(pipes, count), rig.pipe_tolerance, is_carried, bit, rig.hole_depth)
}

// The next depth that's recorded from this reading on, before the string's length could change.
fn Sensors.next_recorded(self, from: Size) -> Recorded? {
  for index in from..@readings.size {
    if @is_loaded[index] != @is_loaded[from] { break }
    if index > from and @rig.has_gap_before(@readings, index) { break }
    depth = @readings[index].recorded_depth else continue

    // The empty hoist's height says nothing of the string, whose top is in the slips at the floor.
    return Recorded { depth, top: if @is_loaded[index] { @height(index) } else { 0 } }
  }

  none
}

type Tracker {
  well: Well,
  // No unbroken records connect this moment with one when the hoist carried the string.
  is_lost: Bool,
  last_depth: LastDepth? = none,
  unseen: Unseen = Unseen {},
  changes: List<PipeChange> = [],
}

fn Tracker.advance(edit self, sensors: Sensors, index: Size) {
  proved require @well.is_carried == sensors.is_loaded.get(max(index - 1, 0))
  claim is_bit_step(sensors, index, old self, self)
  claim is_pipe_step(sensors.readings[index].at, old self, self)
  claim is_gap_step(sensors, index, old self, self)

  reading = sensors.readings[index]
  if sensors.rig.has_gap_before(sensors.readings, index) {
    @is_lost = true
    @unseen.time += reading.at - sensors.readings[index - 1].at
    @unseen.ends_in_slips += sensors.is_loaded[index - 1..=index].count(is_loaded => not is_loaded)
  }

  if not sensors.is_loaded[index] {
    if @well.is_carried { @well.set_down(reading.at, @set_down_height(sensors, index)) }
  } else if @is_lost {
    @find_string(sensors, index)
  } else if not @well.is_carried {
    recount = @well.pick_up(reading.at, @pick_up_height(sensors, index))
    if recount.is_news() { @note(reading.at, :hoist_travel, recount) }
  }

  @well.move_hoist(sensors.height(index))
  if @well.is_carried {
    @is_lost = false
    @unseen = Unseen {}
    if reading.recorded_depth is some(recorded) {
      @last_depth = LastDepth { recorded, bit: @well.bit }
    }
  }
}

// Where the readings leave the height open, it's the one that makes the connection fit the list.
fn Tracker.set_down_height(self, sensors: Sensors, index: Size) -> Metres {
  down = sensors.handover(index - 1, index)
  if is_at_surface(@well.tally.length() - down.likeliest, @well.tolerance) { return down.likeliest }
  up = sensors.next_pick_up(index) else return down.likeliest
  growth = @well.tally.best_fit(
    up.likeliest - down.likeliest,
    up.lowest - down.highest,
    up.highest - down.lowest,
    @well.tolerance,
  )

  // The end where the empty hoist was moving faster is the likelier to have been misjudged.
  taken_at = if up.empty_travel > down.empty_travel {
    (down.likeliest + growth).clamp(up.lowest, up.highest)
  } else {
    up.likeliest
  }

  (taken_at - growth).clamp(down.lowest, down.highest)
}

fn Tracker.pick_up_height(self, sensors: Sensors, index: Size) -> Metres {
  up = sensors.handover(index, index - 1)
  top = @well.tally.length() - @well.bit
  growth =
    @well.tally.best_fit(up.likeliest - top, up.lowest - top, up.highest - top, @well.tolerance)
  (top + growth).clamp(up.lowest, up.highest)
}

// The hoist carries the string again after a gap. That's noted unless the recorded depth says that
// nothing happened, since a bit that seems to have moved may be a pipe that the recorder missed.
fn Tracker.find_string(edit self, sensors: Sensors, index: Size) {
  at = sensors.readings[index].at
  left_at = @well.bit
  growth = @unseen_growth(sensors, index)
  recount = if growth is none and not @well.is_carried {
    @well.pick_up(at, @pick_up_height(sensors, index))
  } else {
    @well.resume(at, growth else 0)
  }

  @well.move_hoist(sensors.height(index))
  if growth is none {
    @note(at, :gap_without_depth, recount)
  } else if recount.is_news() or apart(@well.bit, left_at) > @well.tolerance {
    @note(at, :depth_across_gap, recount)
  }
}

// It takes a recorded depth on each side of the gap.
fn Tracker.unseen_growth(self, sensors: Sensors, index: Size) -> Metres? {
  recorder.growth_across(@unseen, try @last_depth, try sensors.next_recorded(index), @well)
}

fn Tracker.note(edit self, at: Moment, evidence: Evidence, recount: Recount) {
  @changes.push(PipeChange { at, list: @well.tally.list, evidence, recount })
}

fn Tracker.position(self) -> Position {
  claim describes(result, self) and result.list == @well.tally.list

  string_length = @well.tally.length()
  counted_depth = @well.bit - (string_length - @well.tally.listed_length())
  Position {
    is_carried: @well.is_carried,
    bit: @well.bit,
    hole: @well.hole,
    list: @well.tally.list,
    pipes: @well.tally.count,
    string_length,
    counted_depth: if @is_lost { none } else { counted_depth },
  }
}
