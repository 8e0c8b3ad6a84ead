// Adds up the drilling that the log shows in a bit run.
import ./bit_run { BitRun }
import ./day { Day }
import ./depths { Depths, made_by_bit }
import ./units { Metres }

// `drilled` and `time` include sliding.
pub data Drilling { drilled: Metres = 0, slid: Metres = 0, time: Duration = 0s }

// It goes by the depths that the log shows, so that a reader can add up its lines. The hoist is
// loaded throughout a line of drilling, so none crosses either end of a bit run.
pub fn during(run: BitRun, day: Day) -> Drilling {
  readings = day.records.readings[..]
  first = day.log.partition_point(span => span.from < readings[run.first].at)
  end = day.log.partition_point(span => span.from < readings[run.last].at)
  var total = Drilling {}
  for span in day.log[first..end] {
    if span.activity is not :drilling | :sliding { continue }
    new_hole = made_by_bit(depths_at(span.from, day), depths_at(span.to, day))
    total.drilled += new_hole
    if span.activity == :sliding { total.slid += new_hole }
    total.time += span.to - span.from
  }

  total
}

fn depths_at(at: Moment, day: Day) -> Depths {
  day.depths_at(at) else panic("a line of drilling has a counted depth at each end")
}

// Metres an hour, or none if there was no drilling.
pub fn Drilling.rate(self) -> Metres? {
  require @drilled >= 0  // The hole never gets shallower.

  // It's at most half a centimetre an hour too high, and less than that too low.
  claim if @time.ms() > 0 and result is some(rate) {
    -@time.ms() < 2 * (rate.units * @time.ms() - @drilled.units * 3_600_000) <= @time.ms()
  }

  @drilled.mul_div(1h.ms(), @time.ms(), :half_up)
}

expect Drilling { drilled: 4.01, time: 160s }.rate() == 90.23
expect Drilling { drilled: 1, time: 3h }.rate() == 0.33
expect Drilling { drilled: 0.1, time: 500ms }.rate() == 720
expect Drilling {}.rate() is none
