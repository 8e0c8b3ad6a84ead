// What follows from the rules for neighboring readings, over a whole spell in the slips.
part of track_rules

pub proof fn bit_is_found(
  readings: [Reading],
  rig: Rig,
  is_carried: [Bool],
  positions: [Position],
) {
  require is_carried == positions.map(position => position.is_carried)
  require keeps_rules(positions), keeps_count(readings, rig, positions)
  require if is_carried.first() == true { positions[0].counted_depth is not none }
  require hands_over_in_place(readings, rig, is_carried, positions)
  claim finds_bit_where_left(readings, rig, is_carried, positions)

  prove every found in 0..positions.size {
    every left in 0..found - 1 {
      if is_carried[left]
          and (every i in left + 1..found { not is_carried[i] })
          and is_unbroken(readings, rig, left, found) {
        positions[found - 1].bit == positions[left + 1].bit
          and positions[found - 1].counted_depth is not none
      }
    }
  }
}

pub proof fn bit_rests(
  readings: [Reading],
  rig: Rig,
  positions: [Position],
  first: Int,
  last: Int,
) {
  require 0 <= first <= last < positions.size
  require keeps_rules(positions), keeps_count(readings, rig, positions)
  require every i in first..=last { not positions[i].is_carried }
  require is_unbroken(readings, rig, first, last)
  claim positions[last].bit == positions[first].bit
  claim (positions[last].counted_depth is none) == (positions[first].counted_depth is none)

  if first < last { bit_rests(readings, rig, positions, first, last - 1) }
}
