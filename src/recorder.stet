// Measures the string by the recorded depth, where the hoist's travel can't: at the start of the
// day, and across a gap in the records.
import ./units { Metres }
import ./well { Well }

// A recorded depth, and how far above the floor the top of the string was then.
pub data Recorded { depth: Metres, top: Metres }

pub fn Recorded.string_length(self) -> Metres { @depth + @top }

// The latest depth that was recorded while the hoist carried the string, and where the bit was.
pub data LastDepth { recorded: Metres, bit: Metres }

// The gaps since the hoist last carried the string.
pub data Unseen { time: Duration = 0s, ends_in_slips: Int = 0 }

// No crew adds or removes more pipe than this in a second, over a whole stand.
const fastest_trip: Metres = 0.5

// A spell in the slips that a gap cuts into may add or remove a stand too.
const longest_stand: Metres = 30

fn Unseen.most_change(self) -> Metres {
  fastest_trip * @time.seconds() + longest_stand * @ends_in_slips
}

// How much longer the string is than `well` has it from before the gaps. It's none if no crew could
// have made that change, which is then the recorder's own, as when it restarts from 0.
pub fn growth_across(unseen: Unseen, before: LastDepth, after: Recorded, well: Well) -> Metres? {
  growth = match way_to_count(before.recorded == 0, before.bit < 0, after.depth == 0) {
    :change_in_depth => {
      error = before.recorded - before.bit
      after.string_length() - error - well.tally.length()
    }
    :depth_after => after.string_length() - well.tally.length()
    :most_at_surface => well.tally.most_growth_within(after.string_length() + well.tolerance)
  }

  if growth.abs() <= unseen.most_change() { growth } else { none }
}

type WayToCount =
  // The recorder is taken to be as far out as it was before, so that no disagreement is hidden.
  | change_in_depth
  // The recorder wasn't out before, so the depth after the gap is believed as it is.
  | depth_after
  // The bit is somewhere at the surface, so the most pipes are counted that leave it there.
  | most_at_surface

// A recorder stops at 0, so a 0 may be a bit that's any distance above the floor.
table way_to_count(was_zero: Bool, was_above_floor: Bool, is_zero: Bool) -> WayToCount {
  // Neither depth is cut off.
  false | _     | false => :change_in_depth
  // The bit has come up, and the 0 doesn't say how far.
  false | _     | true  => :most_at_surface
  // The 0 was as near as the recorder could get to the bit, and no error.
  true  | true  | false => :depth_after
  // The bit was in the hole, so the 0 was an error like any other.
  true  | false | false => :change_in_depth
  // With nothing else to go by, the bit is taken not to have moved.
  true  | _     | true  => :change_in_depth
}
