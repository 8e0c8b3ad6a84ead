// The examples in README.md.
import server/scenarios { CommandResult, run_command, write_file }
import ./runner { from_rows, with_files }

const readme: Str = embed "../../README.md"
const example_files = embed "../../example/"

// Runs each command that the README shows, as from the top of the project.
fn examples() -> List<CommandResult> {
  var results = List<CommandResult>()
  with_files(from_rows(""), () => {
    for (name, bytes) in example_files { write_file("example/{name}", bytes) }
    for line in readme.lines() {
      if line.strip_prefix("    tmp/main ") is some(arguments) {
        results.push(run_command(arguments))
      }
    }
  })

  results
}

test "every example in the README runs as it's shown" with scenarios {
  results = examples()
  expect results.size == readme.count("tmp/main")
  for result in results {
    expect result is CommandResult { exit_code: 0, stderr: "", .. }
  }
}

test "the example prints what the README shows" with scenarios {
  expect readme.contains("```\n{examples()[0].stdout}```")
}

test "the example with two lists prints the tables that the README shows" with scenarios {
  tables = examples()[3].stdout.split_text("\n\n").list()
  expect readme.contains("```\n{tables[3]}\n\n{tables[6]}```")
}

test "the example with an entry ends with the hole that the README says" with scenarios {
  expect examples()[4].stdout.contains("Hole depth     420.03 m to 445.50 m\n")
}
