// These tests run the real main on a simulated machine.
import tasks
import server/scenarios { CommandResult, run_command, start_command, write_file }

const club_json: [u8] = embed "../example/club.json"
const scores_csv: [u8] = embed "../example/scores.csv"

fn with_tool(scene: fn()) {
  scenarios.run(main, autostart: false, files: [("club", club_json), ("scores", scores_csv)], scene)
}

fn printed(lines: Str) -> CommandResult { CommandResult { stdout: "{lines}\n" } }

fn failed(exit_code: u8, message: Str) -> CommandResult {
  CommandResult { exit_code, stderr: "handicap: {message}\n" }
}

test "list has a line for each player" with scenarios {
  expected = """
    Handicaps on the morning of 2026-06-15

    Player  Handicap   Low  Rounds  Last course  To keep it
    Ann         13.9  10.2      13  Meadow       37 or better
    Bo          17.8  17.8       5  Heath        any score
    Cy          24.0  24.0       1  Heath        set by the committee
    Di          none  none       0

    Not counted yet: 1 card dated 2026-06-15 or later.
    """
  with_tool(() => {
    expect run_command("list club scores --on 2026-06-15") == printed(expected)
  })
}

test "with no date, it's today where the user is" with scenarios {
  with_tool(() => {
    (setting, offset) = each(("TZ=EAST-14", 14h), ("TZ=WEST12", -12h))
    heading = "Handicaps on the morning of {time.date(Clock.now() + offset)}\n"
    expect run_command("{setting} list club scores").stdout.starts_with(heading)
  })
}

test "a mistake in a file exits with 1, and one that can't be read with 2" with scenarios {
  with_tool(() => {
    write_file("bad", "date,player,course,scores\n2026-01-01,Ann,Links,4\n")
    expect run_command("list club bad")
      == failed(1, `bad: there's no course called "Links", on line 2`)
    write_file("bad", "\{}")
    expect run_command("list bad scores") == failed(1, `bad: "courses": is needed`)
    expect run_command("list club x") == failed(2, `"x": no such file or folder`)
    expect run_command("list club scores --on soon").exit_code == 2
  })
}

// Changes one byte of a valid file, or truncates the file there.
fn damaged(valid: [u8], position: u16, new_byte: u8?) -> Text {
  var bytes = copy valid
  index = Int(position) % bytes.size
  if new_byte is some(byte) { bytes[index] = byte } else { bytes.truncate(index) }
  bytes.utf8_lossy()
}

fn every_report(club_text: Str, scores_text: Str) -> Text {
  loaded = reading.with_cards(reading.read_club(club_text), scores_text) catch e {
    return e.message
  }

  morning = Date { year: 9999, month: 12, day: 31 }
  reports.list(loaded, morning)
}

test "damaged input never panics or hangs" (position: u16, new_byte: u8?) {
  _ = tasks.isolated(limits: tasks.Limits { cpu: :total(5s), memory: 1 << 28 }, () => {
    every_report(damaged(club_json, position, new_byte), scores_csv.utf8_lossy()).size
      + every_report(club_json.utf8_lossy(), damaged(scores_csv, position, new_byte)).size
  })
}

test "a reader that goes away ends the tool with 141" with scenarios {
  with_tool(() => {
    process = start_command("list club scores")
    process.close_output()
    expect process.wait_for_exit(1m) == 141
  })
}
