import ./crew { Crew }
import ./rebuilt { entry, track_of }

// The bit drills from 105 m to 109 m, a metre for each reading, and those are 10 seconds apart.
fn holes_with(entries: [Entry]) -> (List<Metres>, List<Reason>) {
  var crew = Crew(10)
  crew.hoist_to("drilling", 5, 0.1)
  var positions = copy track_of(crew).positions
  left_out = apply(entries, crew.readings, edit positions)
  (positions.map(position => position.hole), left_out.map(each => each.reason))
}

test "an entry sets the hole's depth at the first reading at or after its time" {
  expect holes_with([]) == ([105, 106, 107, 108, 109], [])
  expect holes_with([entry(each(1, 10), 107.5)]) == ([105, 107.5, 107.5, 108, 109], [])
  expect holes_with([entry(each(-90_000, 0), 107)]) == ([107, 107, 107, 108, 109], [])
  expect holes_with([entry(40, 120), entry(20, 110)]) == ([105, 106, 110, 110, 120], [])
}

test "an entry that would make the hole shallower, or has no reading, is left out" {
  (plain, _) = holes_with([])
  expect holes_with([entry(20, 107)]) == (plain, [])
  expect holes_with([entry(20, 106.99)]) == (plain, [:shallower_than(107)])
  expect holes_with([entry(41, 120)]) == (plain, [:after_last_reading])
}

test "entries that share a reading are taken in order of time" {
  expect holes_with([entry(35, 120), entry(31, 110)]) == ([105, 106, 107, 108, 120], [])
  expect holes_with([entry(35, 110), entry(31, 120)])
    == ([105, 106, 107, 108, 120], [:shallower_than(120)])
}

test "an entry's time is read as the CSV tables print it" (ms: u32, depth: Distance) {
  given = Entry { at: Moment.from_ms(ms), depth }
  expect Entry.read("{given}") == given
}

test "a fraction of a second may have fewer digits" {
  expect Entry.read("1970-01-01 00:00:01.5=24") == Entry { at: Moment.from_ms(1500), depth: 24 }
}
