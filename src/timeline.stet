// Lays the activities out over the whole day.
import time
import ./activity { Activity }
import ./reading { Reading }
import ./records { Records }

pub data Period { from: Moment, to: Moment }

pub fn Period.duration(self) -> Duration { @to - @from }

pub data Span { from: Moment, to: Moment, activity: Activity }

// The 24 hours in which the records begin, and longer if they go on.
pub fn day_of(records: Records, day_starts: time.TimeOfDay) -> Period {
  claim encloses(result, records.readings)

  first = records.readings[0].at
  since_start = (first.ms() - day_starts.ms_since_midnight()).floor_mod(24h.ms())
  from = first - Duration.from_ms(since_start)
  Period { from, to: max(from + 24h, records.readings[records.readings.size - 1].at) }
}

pub spec fn encloses(day: Period, readings: [Reading]) -> Bool {
  readings.size > 0 and day.from <= readings[0].at and readings[readings.size - 1].at <= day.to
}

// The spans follow one another from one end of the period to the other, and none is empty.
pub spec fn cover(spans: [Span], from: Moment, to: Moment) -> Bool {
  if spans.size == 0 { return from == to }
  spans[0].from == from
    and spans[spans.size - 1].to == to
    and (every span in spans { span.from < span.to })
    and every i in 1..spans.size { spans[i - 1].to == spans[i].from }
}

// Every span that shares any time with `from..to` has this activity.
pub spec fn show(spans: [Span], from: Moment, to: Moment, activity: Activity) -> Bool {
  every span in spans {
    if max(span.from, from) < min(span.to, to) { span.activity == activity }
  }
}

// `activities[i]` lasts from reading i to the next.
pub fn lay_out(day: Period, records: Records, activities: [Activity]) -> List<Span> {
  proved require encloses(day, records.readings)
  require activities.size == records.readings.size - 1
  claim cover(result, day.from, day.to)
  claim show(result, day.from, records.readings[0].at, :unknown)
  claim show(result, records.readings[activities.size].at, day.to, :unknown)
  claim every i, activity in activities {
    show(result, records.readings[i].at, records.readings[i + 1].at, activity)
  }

  readings = records.readings
  var spans = List<Span>()
  extend(edit spans, Span { from: day.from, to: readings[0].at, activity: :unknown })
  for index, activity in activities {
    invariant cover(spans, day.from, readings[index].at)
    invariant every span in spans { span.to <= readings[index].at }
    invariant every i in 0..=index { readings[i].at <= readings[index].at }

    extend(edit spans, Span { from: readings[index].at, to: readings[index + 1].at, activity })
  }

  extend(edit spans, Span { from: readings[activities.size].at, to: day.to, activity: :unknown })
  spans
}

fn extend(edit spans: List<Span>, next: Span) {
  if next.from == next.to { return }
  if spans.last()?.activity == next.activity {
    spans[spans.size - 1].to = next.to
  } else {
    spans.push(next)
  }
}
