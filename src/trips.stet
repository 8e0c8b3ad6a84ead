// Makes each trip one activity, as a daily report has it, by counting its stops as part of it.
import ./activity { Activity }
import ./activity_rules { is_never_hidden, only_folds }
import ./moves
import ./runs { Run }
import ./signals { Signals }

// A longer stop between two stands is worth a line in the log.
const longest_stop = 10m

pub fn fold(signals: Signals, take work: List<Activity>) -> List<Activity> {
  require signals.readings.size == signals.positions.size == work.size + 1
  claim only_folds(result, old work)

  is_stopped = stopped(signals, work)
  for stop in runs.of(is_stopped) {
    if is_stopped[stop.first] and trip_through(stop, signals, work) is some(trip) {
      for i in stop.first..stop.end { work[i] = trip }
    }
  }

  work
}

// A stop is made of idling, time in the slips, and the small moves that only work the slips.
fn stopped(signals: Signals, work: [Activity]) -> List<Bool> {
  claim result.size == work.size
  claim every i, activity in work { not (result[i] and is_never_hidden(activity)) }

  var is_stopped =
    work.map(activity => activity is :idle | :in_slips | :adding_pipe | :removing_pipe)
  for move in moves.in_work(signals, work) {
    if not move.is_small(signals, work) { continue }
    for i in move.run.first..move.run.end {
      if work[i] is :pulling_out | :running_in { is_stopped[i] = true }
    }
  }

  is_stopped
}

// A stop is part of a trip if the trip goes on at both ends of it, it has that trip's kind of
// connection and not the other kind, and it's over soon enough.
fn trip_through(stop: Run, signals: Signals, work: [Activity]) -> Activity? {
  during = work[stop.first..stop.end]
  trip: Activity = match (during.has(:adding_pipe), during.has(:removing_pipe)) {
    (true, false) => :running_in
    (false, true) => :pulling_out
    else => return none
  }

  goes_on = work.get(stop.first - 1) == trip and work.get(stop.end) == trip
  if goes_on and signals.duration(stop) <= longest_stop { trip } else { none }
}
