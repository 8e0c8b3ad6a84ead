// A crew that works a make-believe rig, and keeps both its sensor records and what really happened.
// It calls none of the code that rebuilds the day.
import random
import ./pipe_list { Pipe }
import ./records { Reading }
import ./rig { Rig }
import ./units { Metres }

pub const test_rig = Rig { empty_load: 30.0 }

pub data Truth { doing: Text, bit: Metres, pipes: Int }

pub data Crew {
  pipes: List<Pipe>,
  count: Int,
  bit: Metres,
  height: Metres,
  seconds_per_reading: Int,
  noise_cm: Int,
  rng: random.Rng,
  now: Moment = Moment.epoch() + 6h,
  is_carried: Bool = true,
  is_pumping: Bool = false,
  is_rotating: Bool = false,
  is_recording: Bool = true,
  recorder_error: Metres = 0,
  readings: List<Reading> = [],
  truths: List<Truth> = [],
}

// Starts with 12 of 60 pipes in the hole, the hoist at 10 m and the bit at 105.00 m.
pub fn Crew.new(seconds_per_reading: Int = 1, noise_cm: Int = 0, seed: Int = 0) -> Crew {
  lengths: List<units.PipeLength> = [9.6, 9.45, 9.7]
  pipes = List.filled_by(60, i => Pipe { id: "P{i + 1}", length: lengths[i % 3] })
  Crew {
    pipes,
    count: 12,
    bit: 105,
    height: 10,
    seconds_per_reading,
    noise_cm,
    rng: random.new(seed),
  }
}

pub fn Crew.spend(edit self, doing: Str, seconds: Int) {
  for _ in 0..seconds {
    if @is_recording and @now.seconds() % @seconds_per_reading == 0 { @record(doing) }
    @now += 1s
  }
}

fn Crew.record(edit self, doing: Str) {
  @truths.push(Truth { doing, bit: @bit, pipes: @count })
  @readings.push(Reading {
    at: @now,
    hook_load: if @is_carried { 90.0 } else { 20.0 },
    hoist_height: @height + Metres.units(@rng.between(-@noise_cm, @noise_cm)),
    rotation: if @is_rotating { 120.0 } else { 0.0 },
    pump_flow: if @is_pumping { 2000.0 } else { 0.0 },
    recorded_depth: @bit + @recorder_error,
  })
}

pub fn Crew.hoist_to(edit self, doing: Str, height: Metres, per_second: Metres = 0.5) {
  while @height != height {
    @spend(doing, 1)
    step = (height - @height).clamp(-per_second, per_second)
    @height += step
    if @is_carried { @bit -= step }
  }
}

// Adds this many pipes, or removes them if it's negative.
pub fn Crew.connect(edit self, pipes: Int) {
  doing = if pipes > 0 { "adding pipe" } else if pipes < 0 { "removing pipe" } else { "in slips" }
  top: Metres = @pipes[..@count + pipes].sum(pipe => pipe.length) - @bit
  @is_carried = false
  @spend(doing, 10)
  @hoist_to(doing, top + 4, 1)
  @hoist_to(doing, top)
  @spend(doing, 20)
  @count += pipes
  @is_carried = true
}

pub fn Crew.drill_down(edit self, per_second: Metres = 0.02) {
  @is_pumping = true
  @is_rotating = true
  @hoist_to("drilling", 1, per_second)
  @is_pumping = false
  @is_rotating = false
}

pub fn Crew.circulate(edit self, seconds: Int) {
  @is_pumping = true
  @spend("circulating", seconds)
  @is_pumping = false
}

// Pulls stands of three from the bottom of the hole, and runs them back.
pub fn Crew.round_trip(edit self, stands: Int) {
  for _ in 0..stands {
    @hoist_to("pulling out", 29.75)
    @connect(-3)
  }

  @spend("idle", 300)
  for _ in 0..stands {
    @connect(3)
    @hoist_to("running in", 1)
  }
}

pub type Stands = Int where 1 <= it <= 3
pub type Job = drill | circulate | trip(Stands) | wave_hoist | rest

pub type Jobs = List<Job> where it.size <= 12
pub type Pace = Int where 1 <= it <= 10
pub type Noise = Int where 0 <= it <= 3
pub data Shift { jobs: Jobs, seconds_per_reading: Pace, noise_cm: Noise, seed: u8 }

// Each job begins and ends with the bit on the bottom.
pub fn Shift.work(self) -> Crew {
  var crew = Crew(@seconds_per_reading, @noise_cm, @seed)
  crew.drill_down()
  for job in @jobs {
    match job {
      :drill => {
        crew.connect(1)
        crew.drill_down()
      }
      :circulate => crew.circulate(400)
      :trip(stands) => crew.round_trip(stands)
      :wave_hoist => {
        crew.connect(0)
        crew.spend("idle", 200)
      }
      :rest => crew.spend("idle", 200)
    }
  }

  crew.spend("idle", 200)
  crew
}

pub fn Crew.records_file(self) -> Text {
  var text = "time,hook_load,hoist_height,rotation,pump_flow,bit_depth\n"
  for row in @readings {
    text.add("{row.at},{row.hook_load},{row.hoist_height},")
    text.add("{cell(row.rotation)},{cell(row.pump_flow)},{cell(row.recorded_depth)}\n")
  }

  text
}

fn cell<T: Shown>(value: T?) -> Text {
  if value is some(known) { "{known}" } else { "" }
}

pub type Height = Int where -2 <= it <= 40
pub type Wait = Int where 1 <= it <= 90
pub data Twitch { is_carried: Bool, is_pumping: Bool, height: Height, error: i8, seconds: Wait }

// Records that no real crew would make.
pub fn nonsense(twitches: [Twitch]) -> Crew {
  var crew = Crew()
  crew.record("idle")
  for twitch in twitches {
    crew.now += 1s * twitch.seconds
    crew.is_carried = twitch.is_carried
    crew.is_pumping = twitch.is_pumping
    crew.height = Metres(twitch.height)
    crew.recorder_error = Metres(twitch.error)
    crew.record("unknown")
  }

  crew
}
