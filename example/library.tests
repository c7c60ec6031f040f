import server/scenarios { CommandResult, run_command }

const readme: Str = embed "../README.md"
const source: Str = embed "library.stet"

test "README.md shows this program, and just what it prints" with scenarios {
  expect readme.contains("```stet\n{source}```\n")
  scenarios.run(main, autostart: false, () => {
    run = run_command("")
    expect run.exit_code == 0 and run.stderr == "" and readme.contains("```text\n{run.stdout}```\n")
  })
}
