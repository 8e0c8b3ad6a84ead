// The examples in README.md.
import server/scenarios { run_command, write_file }
import ./runner { from_rows, with_files }

const example_day: [u8] = embed "../../example/day.csv"
const example_pipes: [u8] = embed "../../example/pipes.csv"
const readme: [u8] = embed "../../README.md"

test "the example prints what the README shows" with scenarios {
  with_files(from_rows(""), () => {
    write_file("day", example_day)
    write_file("example/pipes.csv", example_pipes)
    result = run_command("day example/pipes.csv --empty-load 27 --day-starts 06:00")
    expect readme.contains("```\n{result.stdout}```")
  })
}

const example_trip = embed "../../example/trip/"

test "the example with two lists prints the tables that the README shows" with scenarios {
  with_files(from_rows(""), () => {
    for (name, bytes) in example_trip { write_file(name, bytes) }
    result = run_command("day.csv first.csv second.csv --empty-load 27")
    tables = result.stdout.split_text("\n\n").list()
    expect readme.contains("```\n{tables[3]}\n\n{tables[6]}```")
  })
}
