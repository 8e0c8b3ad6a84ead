// Takes the hole's depth from the driller's book, once the bit and the pipe have been followed.
import ./records { Reading }
import ./tracking { Position }
import ./units { Distance, Metres }

// The hole's depth at a time on the rig's clock.
pub data Entry { at: Moment, depth: Distance }

pub type Reason = after_last_reading | shallower_than(Metres)
pub data LeftOut { entry: Entry, reason: Reason }

// Each entry sets the hole's depth at the first reading at or after its time. Returns those that
// can't be used, in order of time.
pub fn apply(
  entries: [Entry],
  readings: [Reading],
  edit positions: List<Position>,
) -> List<LeftOut> {
  require readings.size == positions.size > 0

  in_order = entries.sorted_by(entry => entry.at)
  var left_out = List<LeftOut>(), next: Size = 0, hole = positions[0].hole, added: Metres = 0
  for index, reading in readings {
    hole = max(hole, positions[index].hole)
    var is_booked = false
    while next < in_order.size and in_order[next].at <= reading.at {
      entry = in_order[next]
      if entry.depth < hole {
        left_out.push(LeftOut { entry, reason: :shallower_than(hole) })
      } else {
        added += entry.depth - hole
        hole = entry.depth
        is_booked = true
      }

      next += 1
    }

    positions[index] = Position { ..positions[index], hole, added, is_booked }
  }

  left_out + in_order[next..].map(entry => LeftOut { entry, reason: :after_last_reading })
}
