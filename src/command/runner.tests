// Runs the real main on a simulated machine, for the tests in this folder.
import server/scenarios { CommandResult, run_command }
import ../crew { Crew, header }
import ../main

// A pipe list's file, without its header.
pub data ListFile { name: Text = "pipes.csv", rows: Text }

// A day's files, and the options that every run on them needs. The records are in a file named
// `day`.
pub data Input { records: List<u8>, lists: List<ListFile>, options: Text }

pub const ten_pipes = ListFile { rows: List.filled_by(10, i => "P{i + 1},10\n").join("") }
pub const six_pipes = ListFile { rows: "BHA,10\nDP1,10\nDP2,10\nDP3,10\nDP4,10\nDP5,10\n" }

// Each row's time is in minutes and seconds after midnight.
pub fn from_rows(rows: Str, lists: [ListFile] = [ten_pipes]) -> Input {
  records = header + rows.lines().map(row => "2027-01-08 00:{row}\n").join("")
  Input { records: records.into_bytes(), lists, options: "--empty-load 27" }
}

pub fn from_crew(crew: Crew) -> Input {
  rows = crew.pipes.map(pipe => "{pipe.id},{pipe.length}\n").join("")
  Input {
    records: crew.records_file().into_bytes(),
    lists: [ListFile { rows }],
    options: "--empty-load 30",
  }
}

pub fn rigday(input: Input, more_options: Str = "") -> CommandResult {
  lists = input.lists.map(list => list.name).join(" ")
  var result: CommandResult? = none
  with_files(input, () => {
    result = run_command("day {lists} {input.options} {more_options}")
  })

  result else panic("the scene has run")
}

// A test of the command line itself can spell that out in `scene`.
pub fn with_files(input: Input, scene: fn()) {
  scenarios.run(main.main, autostart: false, files: [("day", input.records)], () => {
    for list in input.lists { scenarios.write_file(list.name, "id,length\n{list.rows}") }
    scene()
  })
}

pub fn printed(stdout: Str, stderr: Str = "") -> CommandResult {
  CommandResult { exit_code: 0, stdout, stderr }
}

pub fn refusal(exit_code: u8, message: Str) -> CommandResult {
  CommandResult { exit_code, stderr: "rigday: {message}\n" }
}
