import ./crew { Crew, header, test_rig }
import ./rebuilt { day_of, end_of, track_of }
import ./records
import ./tracking { Position }

test "a height that no hoist could reach is a missing value" {
  height = each("100.01", "-9999", "1e12", "-1e300")
  text = "{header}2027-01-08 06:00,95,{height},0,0,1500\n2027-01-08 06:01,95,12,0,0,1500"
  parsed = records.parse(text, test_rig)
  expect parsed.skipped_rows == 1 and parsed.readings is [Reading { hoist_height: 12, .. }]
}

test "a few rows of zeros don't deepen the hole" {
  var crew = Crew()
  crew.spend("idle", 60)
  drops_load = each(false, true)
  for edit reading in crew.readings[20..each(21, 25)] {
    reading.hoist_height = 0
    if drops_load { reading.hook_load = 0.0 }
  }

  expect day_of(crew).track.positions.all(position => position.bit == 105 and position.hole == 105)
}

test "a glitch that leaps more than once doesn't deepen the hole" {
  var crew = Crew()
  crew.spend("idle", 60)
  (first, second) = each((20, 0), (5, 0), (0, 5))
  crew.readings[20].hoist_height = Metres(first)
  crew.readings[21].hoist_height = Metres(second)
  expect day_of(crew).track.positions.all(position => position.bit == 105 and position.hole == 105)
}

test "a leap in height that lasts is believed" {
  var crew = Crew()
  crew.spend("idle", 60)
  for edit reading in crew.readings[20..40] { reading.hoist_height = 20 }
  expect day_of(crew).track.positions[30].bit == 95
}

test "a spike soon after the hoist lets go doesn't make it move the bit" {
  var crew = Crew()
  crew.spend("idle", 60)
  crew.is_carried = false
  crew.hoist_to("in slips", 1)
  crew.spend("in slips", 60)
  crew.readings[60 + each(2..15)].hook_load = 90.0
  expect track_of(crew).positions.all(position => position.bit == 105 and position.hole == 105)
}

test "a spike soon after the hoist takes hold doesn't lose the string's travel" {
  var crew = Crew()
  crew.drill_down()
  crew.connect(3)
  taken = crew.readings.size
  crew.hoist_to("running in", 1)
  crew.spend("idle", 1)
  crew.readings[taken + each(2..15)].hook_load = 20.0
  expect end_of(track_of(crew)) is Position { bit: 142.75, pipes: 15, .. }
}
