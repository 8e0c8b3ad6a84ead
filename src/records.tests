import ./crew { header, test_rig }

test "a row becomes a reading" {
  text = "{header}1970-01-01 06:00:00.5,95.5,12.345678,120,2000,1500"
  expect parse(text, test_rig).readings[0] == Reading {
    at: Moment.epoch() + 6h + 500ms,
    hook_load: 95.5,
    hoist_height: 12.35,
    rotation: 120.0,
    pump_flow: 2000.0,
    recorded_depth: 1500,
  }
}

test "a missing value isn't taken for a zero" {
  gap = each("", "NaN", "-999.25", "-999.2500")
  text = """
    {header}2027-01-08 06:00,95,12,{gap},{gap},{gap}
    2027-01-08 06:01,{gap},12,0,0,1500
    2027-01-08 06:02,95,{gap},0,0,1500
    """
  records = parse(text, test_rig)
  expect records.skipped_rows == 2
  expect records.readings is [Reading { rotation: none, pump_flow: none, recorded_depth: none, .. }]
}

test "the clock keeps the first row's offset when summer time ends" {
  text = """
    {header}2027-10-31T02:59:55+02:00,95,12,0,0,1500
    2027-10-31T02:00:00+01:00,95,12,0,0,1500
    """
  records = parse(text, test_rig)
  expect records.readings.map(reading => zone.format("%T", reading.at)) == ["02:59:55", "03:00:00"]
}

fn problem_with(second_row: Str) -> Text {
  _ = parse("{header}2027-01-08 06:00,95,12,0,0,1500\n{second_row}", test_rig) catch e {
    return "{e.line}: {e.problem}"
  }

  "none"
}

test "a mistake is reported with its line" {
  expect problem_with("06:01,95,12,0,0,1500") == "3: time must look like 2027-01-08 06:00:00"
  expect problem_with("2027-01-08 {each("06:00", "05:59")},95,12,0,0,1500")
    == "3: time must be later than in the row before"
  expect problem_with("2027-01-08 06:01Z,95,12,0,0,1500")
    == "3: either every time must have an offset from UTC, or none"
  expect problem_with("2027-01-08 06:01,,12,0,off,1500") == "3: pump_flow isn't a number"
  expect problem_with("2027-01-08 06:01,95,12,0,0,1e12") == "3: bit_depth is beyond 100 km"
  expect parse(header, test_rig) fails BadInput { line: 1, .. }
}
