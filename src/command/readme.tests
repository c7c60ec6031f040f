// README.md's examples run as they're shown.
import server/scenarios { write_file }
import ./helpers { output_of, with_tool }

const readme: Str = embed "../../README.md"
const example_files = embed "../../example/"

test "the first club's files are shown in full" {
  first_files = example_files.filter(file => file.0.starts_with("first-"))
  expect first_files.size == 2
  for (_, contents) in first_files { expect readme.contains("\n{contents.utf8_lossy()}```\n") }
}

test "each command succeeds, and prints what's shown right below it" with scenarios {
  with_tool(() => {
    for (name, contents) in example_files { write_file("example/{name}", contents) }
    commands = readme.lines().filter_map(line => line.strip_prefix("tmp/handicap "))
    expect commands.map(command => command.cut(' ').0) == ["list", "show", "history", "results"]
    for command in commands {
      output = output_of(command)

      // A history is too long to show. reports.tests has Ann's.
      if command.starts_with("history") { continue }
      expect readme.contains("{command}\n```\n\n```text\n{output}```\n")
    }
  })
}
