import zone
import ./crew { header, test_rig }

fn records_at(times: [Str]) -> Records {
  rows = times.map(at => "2027-01-{at},90,10,0,0,100\n").join("")
  records.parse(header + rows, test_rig)
}

fn log_of(times: [Str], activities: [Activity], day_starts: Str = "00:00") -> List<Text> {
  given = records_at(times)
  day = day_of(given, time.TimeOfDay.parse(day_starts) else panic("that's a time"))
  lay_out(day, given, activities).map(span => {
    "{zone.format("%d %R", span.from)} to {zone.format("%d %R", span.to)} {span.activity.label}"
  })
}

test "the day is unknown outside the records, and like activities are joined" {
  expect log_of(["08 06:00", "08 06:01", "08 06:02", "08 06:03"], [:drilling, :drilling, :unknown])
    == [
      "08 00:00 to 08 06:00 unknown",
      "08 06:00 to 08 06:02 drilling",
      "08 06:02 to 09 00:00 unknown",
    ]
}

test "records that fill the day, or outlast it, leave nothing unknown" {
  end = each("09 00:00", "10 03:00")
  expect log_of(["08 00:00", end], [:idle]) == ["08 00:00 to {end} idle"]
}

test "the day may start at another hour" {
  expect log_of(["08 05:59"], [], "06:00") == ["07 06:00 to 08 06:00 unknown"]
  expect log_of(["08 06:00"], [], "06:00") == ["08 06:00 to 09 06:00 unknown"]
}
