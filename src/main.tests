// The command's options and exit codes. The tests of each other subject are in command/.
import tasks
import server/scenarios { run_command, start_command, write_file }
import ./command/helpers {
  example_club, example_cup_club, example_cup_scores, example_scores, failed, output_of, with_tool,
}

test "with no date, it's today where the user is" with scenarios {
  with_tool(() => {
    (setting, offset) = each(("TZ=EAST-14", 14h), ("TZ=WEST12", -12h))
    heading = "Handicaps on the morning of {time.date(Clock.now() + offset)}\n"
    expect output_of("{setting} list club scores").starts_with(heading)
  })
}

test "a mistake in a file exits with 1, and one that can't be read with 2" with scenarios {
  with_tool(() => {
    write_file("bad", "date,player,course,scores\n2026-01-01,Ann,Links,4\n")
    expect run_command("list club bad")
      == failed(1, `bad: there's no course called "Links", on line 2`)
    write_file("bad", "\{}")
    expect run_command("list bad scores") == failed(1, `bad: "courses": is needed`)
    expect run_command("list club x") == failed(2, `"x": no such file or folder`)
    expect run_command("list club scores --on soon").exit_code == 2
  })
}

test "a reader that goes away ends the tool with 141" with scenarios {
  with_tool(() => {
    process = start_command("list club scores")
    process.close_output()
    expect process.wait_for_exit(1m) == 141
  })
}

// Changes one byte of a valid file, or truncates the file there.
fn damaged(valid: [u8], position: u16, new_byte: u8?) -> Text {
  var bytes = copy valid
  index = Int(position) % bytes.size
  if new_byte is some(byte) { bytes[index] = byte } else { bytes.truncate(index) }
  bytes.utf8_lossy()
}

fn every_report(club_text: Str, scores_text: Str) -> Text {
  loaded = reading.with_cards(reading.read_club(club_text), scores_text) catch e {
    return e.message
  }

  morning = Date { year: 9999, month: 12, day: 31 }
  var out = reports.list(loaded, morning)
  for name in loaded.player_names() {
    out.add(reports.show(loaded, name, morning) + reports.full_history(loaded, name, morning))
  }

  for competition in loaded.competition_list() {
    out.add(results.report(loaded.results(competition.name)))
  }

  out
}

test "damaged input never panics or hangs" (position: u16, new_byte: u8?) {
  _ = tasks.isolated(limits: tasks.Limits { cpu: :total(5s), memory: 1 << 28 }, () => {
    [(example_club, example_scores), (example_cup_club, example_cup_scores)].sum(
      ((club_text, scores_text)) => {
        every_report(damaged(club_text, position, new_byte), scores_text.utf8_lossy()).size
          + every_report(club_text.utf8_lossy(), damaged(scores_text, position, new_byte)).size
      }
    )
  })
}
