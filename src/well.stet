// Where the bit and the bottom of the hole are, and the few things that can change that. Depths are
// below the rig floor, and heights are of the top of the pipe above it.
import ./pipe_list { Pipe }
import ./tally { Recount, Tally }
import ./units { Distance, Metres }

pub type Well {
  pub readonly tally: Tally,
  pub readonly tolerance: Distance,
  // Whether the string hangs from the hoist. If not, it rests in the slips at the rig floor.
  pub readonly is_carried: Bool,
  pub readonly bit: Metres,
  pub readonly hole: Metres,
}
  claim @bit <= @hole
  claim every method { @hole >= old @hole }

pub fn Well.new(
  take tally: Tally,
  tolerance: Distance,
  is_carried: Bool,
  bit: Metres,
  known_hole: Distance,
) -> Well {
  Well { tally, tolerance, is_carried, bit, hole: max(bit, known_hole) }
}

pub fn is_at_surface(bit: Metres, tolerance: Distance) -> Bool { bit <= tolerance }

pub fn Well.move_hoist(edit self, height: Metres) {
  claim if not old @is_carried { identical(self, old self) }
  claim if @is_carried { @bit.units == @tally.exact_length() - height.units }
  claim @hole == max(old @hole, @bit)
  claim @is_carried == old @is_carried and identical(@tally, old @tally)

  if not @is_carried { return }
  @bit = @tally.length() - height
  @hole = max(@hole, @bit)
}

// The hoist lets go of the string at this height.
pub fn Well.set_down(edit self, at: Moment, height: Metres) {
  claim not @is_carried

  @move_hoist(height)
  @is_carried = false
  if is_at_surface(@bit, @tolerance) { @tally.clear(at) }
}

// The hole is empty, and the next string will be made of these pipes.
pub fn Well.next_list(edit self, pipes: [Pipe]) {
  proved require @tally.count == 0

  @tally.next_list(pipes)
}

// How far above the floor the bit may hang, when it's picked up from out of the hole.
const highest_pick_up: Metres = 5

// The hoist takes the string's weight at this height. The bit hasn't moved since the hoist let go,
// so any difference in height is pipe that was added or removed. Out of the hole the crew may have
// moved it, so the list says where it is, if that's near the floor.
pub fn Well.pick_up(edit self, at: Moment, height: Metres) -> Recount {
  claim @is_carried and @bit == old @bit

  // A bit that the list puts near the floor, as it's picked up from out of the hole, is there.
  claim if (old @tally).count == 0
      and (old @tally).exact_length() == 0
      and -500 <= @tally.totals[@tally.count].units - height.units <= @tolerance.units {
    @tally.is_all_listed() and result.fits_list
  } else {
    // Wherever the empty hoist went, the string that hangs from it reaches to where the bit was.
    (@tally.exact_length() - height.units - @bit.units).abs() <= @tolerance.units
  }

  was_out_of_hole = @tally.is_empty()
  @is_carried = true
  var recount = @tally.recount(at, @bit + height - @tally.length(), @tolerance)
  if was_out_of_hole and -highest_pick_up <= @tally.listed_length() - height <= @tolerance {
    @tally.believe_list()
    recount.fits_list = true
  }

  recount
}

// After a gap in the records, the hoist is found carrying a string that's about this much longer.
pub fn Well.resume(edit self, at: Moment, growth: Metres) -> Recount {
  claim @is_carried

  @is_carried = true
  @tally.recount(at, @tally.in_whole_pipes(growth, @tolerance), @tolerance)
}
