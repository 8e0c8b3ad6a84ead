// Takes the hole's depth from the driller's book, once the bit and the pipe have been followed.
import zone
import ./records { Reading }
import ./tracking { Position }
import ./units { Distance, Metres }

// The hole's depth at a time on the rig's clock.
pub data Entry { at: Moment, depth: Distance }

pub Entry is Shown {
  fn text(self) -> Text { "{records.exact_time(@at)}={@depth}" }
}

pub Entry is FromText {
  misfit = "must look like \"2027-01-08 02:55:00=1457.73\", with a depth from 0 to 100000"

  fn read(text: Str) -> Entry? {
    (time, metres) = text.cut('=')
    Entry { at: try read_time(time), depth: try Distance.of(try Metres.read(try metres)) }
  }
}

// The pattern alone would also take a missing zero or space, and less than a millisecond.
fn read_time(text: Str) -> Moment? {
  wall = (try zone.parse("%F %T%.f", text)).local_time()
  at = wall.date.at(wall.time)
  fraction = try text.strip_prefix(zone.format("%F %T", at))
  if fraction.size <= ".000".size { at } else { none }
}

pub type Reason = after_last_reading | shallower_than(Metres)
pub data LeftOut { entry: Entry, reason: Reason }

// Each entry sets the hole's depth at the first reading at or after its time. Returns those that
// can't be used, in order of time.
pub fn apply(
  entries: [Entry],
  readings: [Reading],
  edit positions: List<Position>,
) -> List<LeftOut> {
  require readings.size == positions.size > 0

  in_order = entries.sorted_by(entry => entry.at)
  var left_out = List<LeftOut>(), next: Size = 0, hole = positions[0].hole, added: Metres = 0
  for index, reading in readings {
    hole = max(hole, positions[index].hole)
    var is_booked = false
    while next < in_order.size and in_order[next].at <= reading.at {
      entry = in_order[next]
      if entry.depth < hole {
        left_out.push(LeftOut { entry, reason: :shallower_than(hole) })
      } else {
        added += entry.depth - hole
        hole = entry.depth
        is_booked = true
      }

      next += 1
    }

    positions[index] = Position { ..positions[index], hole, added, is_booked }
  }

  left_out + in_order[next..].map(entry => LeftOut { entry, reason: :after_last_reading })
}
