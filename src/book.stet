// Takes the hole's depth from the driller's book, once the bit and the pipe have been followed.
import zone
import ./reading { Reading, are_in_order }
import ./records
import ./track_rules
import ./tracking { Position }
import ./units { Distance, Metres }

// The hole's depth at a time on the rig's clock.
pub data Entry { at: Moment, depth: Distance }

pub Entry is Shown {
  fn text(self) -> Text { "{records.exact_time(@at)}={@depth}" }
}

pub Entry is FromText {
  misfit = "must look like \"2027-01-08 02:55:00=1457.73\", with a depth from 0 to 100000"

  fn read(text: Str) -> Entry? {
    (time, metres) = text.cut('=')
    Entry { at: try read_time(time), depth: try Distance.of(try Metres.read(try metres)) }
  }
}

// The pattern alone would also take a missing zero or space, and less than a millisecond.
fn read_time(text: Str) -> Moment? {
  wall = (try zone.parse("%F %T%.f", text)).local_time()
  at = wall.date.at(wall.time)
  fraction = try text.strip_prefix(zone.format("%F %T", at))
  if fraction.size <= ".000".size { at } else { none }
}

pub type Reason = after_last_reading | shallower_than(Metres)
pub data LeftOut { entry: Entry, reason: Reason }

// Each entry sets the hole's depth at the first reading at or after its time. Returns those that
// can't be used, in order of time.
pub fn apply(
  entries: [Entry],
  readings: [Reading],
  edit positions: List<Position>,
) -> List<LeftOut> {
  require readings.size == positions.size > 0
  proved require are_in_order(readings), track_rules.keeps_rules(positions)
  proved require every i in 1..positions.size {
    positions[i].hole == max(positions[i].bit, positions[i - 1].hole)
  }

  claim changes_only_the_hole(positions, old positions) and track_rules.keeps_rules(positions)
  claim sets_the_hole(entries, readings, positions, old positions)
  claim accounts_for_the_hole(positions)

  in_order = entries.sorted_by(entry => entry.at)
  var left_out = List<LeftOut>(), next: Size = 0, hole = positions[0].hole, added: Metres = 0
  for index, reading in readings {
    invariant every i in index..positions.size { positions[i] == (old positions)[i] }
    invariant hole == positions[max(index - 1, 0)].hole
    invariant index == 0 or added == positions[index - 1].added
    invariant every i in 0..next {
      index > 0 and in_order[i].at <= readings[index - 1].at and in_order[i].depth <= hole
    }

    invariant every i in 0..index {
      is_deepest(positions[i].hole, (old positions)[i].hole, in_order, readings[i].at)
    }

    hole = max(hole, positions[index].hole)
    var is_booked = false
    spec unbooked = hole
    spec added_before = added
    while next < in_order.size and in_order[next].at <= reading.at {
      invariant next <= in_order.size and hole >= unbooked
      invariant added.units - added_before.units == hole.units - unbooked.units
      invariant every i in 0..next { in_order[i].at <= reading.at and in_order[i].depth <= hole }
      invariant hole == unbooked or any i in 0..next { in_order[i].depth == hole }

      entry = in_order[next]
      if entry.depth < hole {
        left_out.push(LeftOut { entry, reason: :shallower_than(hole) })
      } else {
        added += entry.depth - hole
        hole = entry.depth
        is_booked = true
      }

      next += 1
    }

    positions[index] = Position { ..positions[index], hole, added, is_booked }
  }

  left_out + in_order[next..].map(entry => LeftOut { entry, reason: :after_last_reading })
}

// `plain` is how things stood without the book.
pub spec fn changes_only_the_hole(positions: [Position], plain: [Position]) -> Bool {
  positions.size == plain.size and every i, position in positions {
    position == Position {
      ..plain[i],
      hole: position.hole,
      added: position.added,
      is_booked: position.is_booked,
    }
  }
}

pub spec fn sets_the_hole(
  entries: [Entry],
  readings: [Reading],
  positions: [Position],
  plain: [Position],
) -> Bool {
  positions.size == plain.size == readings.size and every i, position in positions {
    is_deepest(position.hole, plain[i].hole, entries, readings[i].at)
  }
}

// The hole is as deep as it would be without the book, or as the deepest entry until then.
pub spec fn is_deepest(hole: Metres, plain: Metres, entries: [Entry], until: Moment) -> Bool {
  hole >= plain
    and (every entry in entries { entry.at > until or entry.depth <= hole })
    and (hole == plain or any entry in entries { entry.at <= until and entry.depth == hole })
}

pub spec fn accounts_for_the_hole(positions: [Position]) -> Bool {
  every i in 1..positions.size { accounts_for(positions[i - 1], positions[i]) }
}

// The bit is only credited with how far it went below the bottom. The rest is put down to the book.
pub spec fn accounts_for(before: Position, after: Position) -> Bool {
  by_book = after.added.units - before.added.units
  by_bit = max(after.bit.units - before.hole.units, 0)
  by_book >= 0 and after.hole.units - before.hole.units == by_bit + by_book
}
