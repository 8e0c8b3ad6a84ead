// The options, where the input comes from, and the ways that a run can fail.
import server/scenarios { CommandResult, run_command, start_command }
import ../crew { Crew }
import ./runner { Input, from_crew, from_rows, printed, refusal, rigday, six_pipes, with_files }

fn short_day() -> Input {
  var crew = Crew(10)
  crew.drill_down()
  crew.connect(1)
  crew.recorder_error = 2
  crew.drill_down()
  crew.round_trip(2)
  from_crew(crew)
}

test "the records come from a file or from standard input" with scenarios {
  input = short_day()
  result = rigday(input)
  expect result.exit_code == 0 and result.stdout.contains("105.00 m to 123.56 m")
  with_files(input, () => {
    expect run_command("- pipes.csv --empty-load 30", input: input.records) == result
  })
}

test "--day-starts goes by the first row's clock when summer time ends" with scenarios {
  records = """
    time,hook_load,hoist_height,rotation,pump_flow,bit_depth
    2027-10-31T02:59:40+02:00,40,19,100,2000,18
    2027-10-31T02:59:50+02:00,40,18,100,2000,19
    2027-10-31T02:00:00+01:00,40,17,100,2000,20
    2027-10-31T02:00:10+01:00,40,16,100,2000,21

    """
  log = """
    from,to,duration,activity,bit_from,bit_to,hole
    2027-10-30 06:00:00,2027-10-31 02:59:40,75580,unknown,,18.00,18.00
    2027-10-31 02:59:40,2027-10-31 03:00:10,30,drilling,18.00,21.00,21.00
    2027-10-31 03:00:10,2027-10-31 06:00:00,10790,unknown,21.00,,

    """
  options = "--empty-load 27 --day-starts 06:00 --floor-height 7 --csv activities"
  with_files(from_rows("", [six_pipes]), () => {
    expect run_command("- pipes.csv {options}", input: records) == printed(log)
  })
}

table Effect      | option: Str             | shows: Str {
  empty_load      | "--empty-load 10"       | "Connections\nnone"
  min_load        | "--min-load 25"         | "Connections\nnone"
  in_hole         | "--in-hole 15"          | "15 to 16\n"
  hole_depth      | "--hole-depth 500"      | "500.00 m to 500.00 m"
  floor_height    | "--floor-height -3"     | "Bit depth      102.00 m"
  day_starts      | "--day-starts 06:00"    | "to 1970-01-02 06:00:00"
  each_stand      | "--each-stand"          | "removing pipe   0:02:"
  csv             | "--csv pipes"           | ",P13,9.60,entered"
  depth_tolerance | "--depth-tolerance 2.5" | "disagree\nnone"
  pipe_tolerance  | "--pipe-tolerance 70"   | "out of hole"
  min_flow        | "--min-flow 3000"       | "0:16:20  running in"
  min_rotation    | "--min-rotation 200"    | "slide drilling"
  max_gap         | "--max-gap 9s"          | "24:00:00  unknown"
  max_spike       | "--max-spike 2m"        | "Connections\nnone"
}

test "each option has its effect" with scenarios {
  effect = each(Effect.all)
  expect rigday(short_day(), effect.option).stdout.contains(effect.shows)
  expect not rigday(short_day()).stdout.contains(effect.shows)
}

test "--min-load has to be below --empty-load, even by default" with scenarios {
  loads = each("--empty-load 30 --min-load 30", "--empty-load 30 --min-load 31", "--empty-load 0")
  expect rigday(Input { ..short_day(), options: loads })
    == refusal(2, "--min-load must be below --empty-load (see --help)")
  expect rigday(Input { ..short_day(), options: "--empty-load -1 --min-load -2" }).exit_code == 0
}

test "each failure has its message and exit code" with scenarios {
  input = short_day()
  with_files(input, () => {
    expect run_command("x pipes.csv --empty-load 30") == refusal(2, "\"x\": no such file or folder")
    expect run_command("pipes.csv day --empty-load 30")
      == refusal(1, "day: line 1: there's no column named id")
    expect run_command("day pipes.csv").exit_code == 2
  })

  expect rigday(input, "--in-hole 61")
    == refusal(1, "--in-hole is more than the number of pipes in the list")
  for wrong in ["--in-hole -1", "--hole-depth 1000000", "--min-flow nan", "--csv x"] {
    expect rigday(input, wrong).exit_code == 2
  }

  expect rigday(Input { ..input, records: [255] }) == refusal(1, "day: this isn't UTF-8 text")
}

test "damaged records are rebuilt or refused" (position: u16, new_byte: u8?) with scenarios {
  var input = short_day()
  index = Int(position) % input.records.size
  if new_byte is some(byte) { input.records[index] = byte } else { input.records.truncate(index) }
  expect rigday(input) is CommandResult { exit_code: 0, stderr: "", .. }
    | CommandResult { exit_code: 1, stdout: "", .. }
}

test "a reader that goes away ends the tool with 141" with scenarios {
  with_files(short_day(), () => {
    process = start_command("day pipes.csv --empty-load 30")
    process.close_output()
    expect process.wait_for_exit(1m) == 141
  })
}
