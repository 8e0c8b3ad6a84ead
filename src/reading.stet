// What the rig's sensors showed at one moment.
import ./units { Metres }

pub data Reading {
  // The time on the rig's clock, held as if that clock showed UTC.
  at: Moment,
  hook_load: F64,
  hoist_height: Metres,
  rotation: F64?,
  pump_flow: F64?,
  recorded_depth: Metres?,
}

pub spec fn are_in_order(readings: [Reading]) -> Bool {
  every later in 0..readings.size {
    every earlier in 0..later { readings[earlier].at < readings[later].at }
  }
}
