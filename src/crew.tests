// A crew that works a make-believe rig, and keeps both its sensor records and what really happened.
// It calls none of the code that rebuilds the day.
import random
import ./pipe_list { Pipe, PipeList }
import ./reading { Reading }
import ./rig { Rig }
import ./units { Metres }

pub const test_rig = Rig { empty_load: 30.0 }

// While `is_passing`, the hoist and the slips share the string's weight.
pub data Truth { doing: Text, bit: Metres, pipes: Int, is_passing: Bool }

// From when the slips began to take the weight until the hoist had it all again.
pub data RealConnection { doing: Text, from: Moment, to: Moment, pipes: Int }

pub type LoadNoise = Int where 0 <= it <= 5
pub type WeightOnBit = Int where 0 <= it <= 40
pub type Transfer = Int where 0 <= it <= 12
pub type Slack = Int where 0 <= it <= 10

// How the hook load behaves. Within these ranges, the test rig's empty load is above the empty
// hoist's and below the lightest string's, as README.md asks.
pub data Hook {
  noise: LoadNoise = 0,
  weight_on_bit: WeightOnBit = 0,
  // How long the weight takes to pass to the slips or back, and how far the hoist slacks off for
  // it.
  transfer_seconds: Transfer = 0,
  slack_cm: Slack = 0,
}

const empty_hoist = 20.0
const weight_of_bit = 5.0
const weight_per_metre = 0.5

pub data Crew {
  pipes: List<Pipe>,
  count: Int,
  bit: Metres,
  height: Metres,
  seconds_per_reading: Int,
  noise_cm: Int,
  rng: random.Rng,
  hook: Hook = Hook {},
  // How long the empty hoist stays still after it lets go, and before it takes hold.
  seconds_to_unlatch: Int = 10,
  seconds_to_latch: Int = 20,
  now: Moment = Moment.epoch() + 6h,
  is_carried: Bool = true,
  // The part of the string's weight that's on the hoist, while it passes to or from the slips.
  share: F64? = none,
  is_pumping: Bool = false,
  is_rotating: Bool = false,
  is_recording: Bool = true,
  recorder_error: Metres = 0,
  readings: List<Reading> = [],
  truths: List<Truth> = [],
  connections: List<RealConnection> = [],
  earlier_strings: List<List<Pipe>> = [],
}

// Starts with 12 of 60 pipes in the hole, the hoist at 10 m and the bit at 105.00 m.
pub fn Crew.new(seconds_per_reading: Int = 1, noise_cm: Int = 0, seed: Int = 0) -> Crew {
  lengths: List<units.PipeLength> = [9.6, 9.45, 9.7]
  pipes = List.filled_by(60, i => Pipe { id: "P{i + 1}", length: lengths[i % 3] })
  Crew {
    pipes,
    count: 12,
    bit: 105,
    height: 10,
    seconds_per_reading,
    noise_cm,
    rng: random.new(seed),
  }
}

// Only one stand is left in the hole, and the hoist is down, ready to pull it.
pub fn Crew.on_last_stand(seconds_per_reading: Int = 1) -> Crew {
  Crew { ..Crew(seconds_per_reading), count: 3, bit: 27.75, height: 1 }
}

// One stand hangs from the hoist, with the bit at the floor.
pub fn Crew.at_surface() -> Crew { Crew { ..Crew(), count: 3, bit: 0, height: 28.75 } }

// A list for each string so far.
pub fn Crew.lists(self) -> List<PipeList> {
  strings = @earlier_strings + [@pipes]
  List.filled_by(strings.size, i => PipeList { name: "list{i + 1}", pipes: strings[i] })
}

// Makes the next string of another bottom assembly, and the same pipes in another order.
pub fn Crew.restack(edit self) {
  @earlier_strings.push(@pipes)
  @rng.shuffle(edit @pipes[1..])
  @pipes[0] = Pipe {
    id: "BHA{@earlier_strings.size}",
    length: Metres.units(@rng.between(1500, 2500)),
  }
}

pub fn Crew.spend(edit self, doing: Str, seconds: Int) {
  for _ in 0..seconds {
    if @is_recording and @now.seconds() % @seconds_per_reading == 0 { @record(doing) }
    @now += 1s
  }
}

pub fn Crew.record(edit self, doing: Str) {
  @truths.push(Truth { doing, bit: @bit, pipes: @count, is_passing: @share is not none })
  hook_load = @hook_load(doing)
  slack = Metres.units((F64(@hook.slack_cm) * (1.0 - @carried_share())).to_int_clamped(0, 100))
  @readings.push(Reading {
    at: @now,
    hook_load,
    hoist_height: @height - slack + Metres.units(@rng.between(-@noise_cm, @noise_cm)),
    rotation: if @is_rotating { 120.0 } else { 0.0 },
    pump_flow: if @is_pumping { 2000.0 } else { 0.0 },
    recorded_depth: @bit + @recorder_error,
  })
}

fn Crew.carried_share(self) -> F64 {
  @share else if @is_carried { 1.0 } else { 0.0 }
}

fn Crew.hook_load(edit self, doing: Str) -> F64 {
  length: Metres = @pipes[..@count].sum(pipe => pipe.length)
  var weight = weight_of_bit + weight_per_metre * F64(length.units) / 100.0
  if doing.ends_with("drilling") { weight -= F64(@hook.weight_on_bit) }
  noise = if @hook.noise == 0 { 0 } else { @rng.between(-@hook.noise, @hook.noise) }
  empty_hoist + @carried_share() * weight + F64(noise)
}

// Passes the string's weight to the slips, or back to the hoist.
fn Crew.pass_weight(edit self, doing: Str) {
  for second in 1..=@hook.transfer_seconds {
    passed = F64(second) / F64(@hook.transfer_seconds + 1)
    @share = if @is_carried { 1.0 - passed } else { passed }
    @spend(doing, 1)
  }

  @share = none
  @is_carried = not @is_carried
}

pub fn Crew.hoist_to(edit self, doing: Str, height: Metres, per_second: Metres = 0.5) {
  while @height != height {
    @spend(doing, 1)
    step = (height - @height).clamp(-per_second, per_second)
    @height += step
    if @is_carried { @bit -= step }
  }
}

// Adds this many pipes, or removes them if it's negative.
pub fn Crew.connect(edit self, pipes: Int) {
  doing = if pipes > 0 { "adding pipe" } else if pipes < 0 { "removing pipe" } else { "in slips" }
  top: Metres = @pipes[..@count + pipes].sum(pipe => pipe.length) - @bit
  from = @now
  @pass_weight(doing)
  @spend(doing, @seconds_to_unlatch)
  @hoist_to(doing, top + 4, 1)
  @hoist_to(doing, top)
  @spend(doing, @seconds_to_latch)
  @count += pipes
  @pass_weight(doing)
  if pipes != 0 {
    @connections.push(RealConnection { doing, from, to: @now, pipes: @count })
  }
}

// Lets go of the bit at the surface, and picks up this many pipes with the bit at this depth.
pub fn Crew.change_bit(edit self, pipes: Int, bit: Metres) {
  @spend("idle", 20)
  @pass_weight("out of hole")
  @count = 0
  @spend("out of hole", 30)
  @hoist_to("out of hole", @pipes[..pipes].sum(pipe => pipe.length) - bit)
  @spend("out of hole", 30)
  @count = pipes
  @bit = bit
  @pass_weight("out of hole")
}

pub fn Crew.drill_down(edit self, per_second: Metres = 0.02) {
  @is_pumping = true
  @is_rotating = true
  @hoist_to("drilling", 1, per_second)
  @is_pumping = false
  @is_rotating = false
}

pub fn Crew.circulate(edit self, seconds: Int) {
  @is_pumping = true
  @spend("circulating", seconds)
  @is_pumping = false
}

// Pulls stands of three from the bottom of the hole, and runs them back.
pub fn Crew.round_trip(edit self, stands: Int) {
  for _ in 0..stands {
    @hoist_to("pulling out", 29.75)
    @connect(-3)
  }

  @spend("idle", 300)
  for _ in 0..stands {
    @connect(3)
    @hoist_to("running in", 1)
  }
}

// Pulls the whole string, and runs the next one to the bottom.
pub fn Crew.change_string(edit self) {
  bottom = @bit
  while @count > 5 {
    @hoist_to("pulling out", @pipes[@count - 3..@count].sum(pipe => pipe.length) + 1)
    @connect(-3)
  }

  @hoist_to("pulling out", @height + @bit)
  @restack()
  @change_bit(3, 0)
  while @bit + @height - 2 < bottom {
    @hoist_to("running in", 2)
    @connect(3)
  }

  // The last move may be over before the next reading, which would hide where the hoist took hold.
  @spend("idle", 20)
  @hoist_to("running in", @bit + @height - bottom)
  @spend("idle", 60)
}

pub type FewPipes = Int where 1 <= it <= 3
pub type Stands = Int where 1 <= it <= 3
pub type Job = drill | circulate | trip(Stands) | wave_hoist | rest

pub type Jobs = List<Job> where it.size <= 12
pub type Pace = Int where 1 <= it <= 10
pub type Noise = Int where 0 <= it <= 3
pub data Shift { jobs: Jobs, seconds_per_reading: Pace, noise_cm: Noise, hook: Hook, seed: u8 }

// Generated shifts lean toward a quiet hook, so this one has the worst of everything.
pub fn rough_shift(seconds_per_reading: Pace, seed: u8) -> Shift {
  Shift {
    jobs: [:trip(3), :drill, :wave_hoist, :circulate, :trip(3), :drill],
    seconds_per_reading,
    noise_cm: 3,
    hook: Hook { noise: 5, weight_on_bit: 40, transfer_seconds: 12, slack_cm: 10 },
    seed,
  }
}

// Each job begins and ends with the bit on the bottom.
pub fn Shift.work(self) -> Crew {
  var crew = Crew(@seconds_per_reading, @noise_cm, @seed)
  crew.hook = @hook
  crew.drill_down()
  for job in @jobs {
    match job {
      :drill => {
        crew.connect(1)
        crew.drill_down()
      }
      :circulate => crew.circulate(400)
      :trip(stands) => crew.round_trip(stands)
      :wave_hoist => {
        crew.connect(0)
        crew.spend("idle", 200)
      }
      :rest => crew.spend("idle", 200)
    }
  }

  crew.spend("idle", 200)
  crew
}

// Leaves out the readings between these times.
pub fn Crew.lose_records(edit self, from: Moment, to: Moment) {
  first = @readings.partition_point(reading => reading.at <= from)
  end = @readings.partition_point(reading => reading.at < to)
  @readings.remove_range(first, end)
  @truths.remove_range(first, end)
}

pub const header = "time,hook_load,hoist_height,rotation,pump_flow,bit_depth\n"

pub fn Crew.records_file(self) -> Text {
  var text = Text(header)
  for row in @readings {
    text.add("{row.at},{row.hook_load},{row.hoist_height},")
    text.add("{cell(row.rotation)},{cell(row.pump_flow)},{cell(row.recorded_depth)}\n")
  }

  text
}

fn cell<T: Shown>(value: T?) -> Text {
  if value is some(known) { "{known}" } else { "" }
}

pub type Height = Int where -2 <= it <= 40
pub type Wait = Int where 1 <= it <= 90
pub data Twitch { is_carried: Bool, is_pumping: Bool, height: Height, error: i8, seconds: Wait }

// Records that no real crew would make.
pub fn nonsense(twitches: [Twitch]) -> Crew {
  var crew = Crew()
  crew.record("idle")
  for twitch in twitches {
    crew.now += 1s * twitch.seconds
    crew.is_carried = twitch.is_carried
    crew.is_pumping = twitch.is_pumping
    crew.height = Metres(twitch.height)
    crew.recorder_error = Metres(twitch.error)
    crew.record("unknown")
  }

  crew
}

// The same with four strings, and with the bit kept so near the surface that it often comes out.
pub fn nonsense_near_surface(seed: Int) -> Crew {
  var crew = Crew { ..Crew(seed: seed), count: 3 }
  crew.pipes.truncate(6)
  for _ in 0..3 { crew.restack() }
  for _ in 0..100 {
    crew.now += 1s * crew.rng.between(11, 32)
    crew.is_carried = crew.rng.below(3) > 0
    crew.is_pumping = crew.rng.below(3) > 0
    crew.is_rotating = crew.rng.below(3) == 0
    crew.height = Metres(crew.rng.below(40))
    crew.bit = Metres(crew.rng.below(30))
    crew.record("unknown")
  }

  crew
}
