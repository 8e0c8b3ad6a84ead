part of activity_rules

// A connection that ends within a whole spell, loaded or empty, is that spell.
pub proof fn is_one_spell(readings: [Reading], positions: [Position], rig: Rig, spell: Run) {
  require spell.end <= positions.size

  spec is_carried = positions[spell.first].is_carried

  require every i in spell.first..spell.end { positions[i].is_carried == is_carried }
  require spell.first == 0 or positions[spell.first - 1].is_carried != is_carried
  require spell.end == positions.size or positions[spell.end].is_carried != is_carried

  claim every end in spell.first + 1..=spell.end {
    every first in 0..end {
      if is_connection(readings, positions, rig, first, end) {
        first == spell.first and end == spell.end
      }
    }
  }

  claim if is_connection(readings, positions, rig, spell.first, spell.end) {
    every i in spell.first..spell.end { is_in_connection(readings, positions, rig, i) }
  }
}
