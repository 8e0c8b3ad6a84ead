// The depths of the bit and the hole, as the log and the recognition of activities both need them.
import ./reading { Reading }
import ./rig { Rig }
import ./tracking { Position }
import ./units { Metres }

// `added` is the part of the hole that the driller's book has added.
pub data Depths { bit: Metres, hole: Metres, added: Metres }

pub fn Depths.of(position: Position) -> Depths {
  Depths { bit: position.bit, hole: position.hole, added: position.added }
}

// The hole that the bit made. What the driller's book added isn't drilling.
pub fn made_by_bit(from: Depths, to: Depths) -> Metres {
  to.hole - from.hole - (to.added - from.added)
}

// The reading whose depths the work after reading `index` starts from. By the first loaded reading
// after the slips, the string may already have moved. That travel belongs to the work that follows,
// which so starts from where the bit rested, if that's known.
pub fn starting_reading(readings: [Reading], positions: [Position], rig: Rig, index: Size) -> Size {
  was_resting = positions.get(index - 1) is some(before)
    and not before.is_carried
    and before.counted_depth is not none
    and not rig.has_gap_before(readings, index)
  if was_resting { index - 1 } else { index }
}
