// The command, which reads a club's two files and prints a report. The library is in handicap/.
import cli
import io
import system
import time { Date }
import zone
import ./handicap/club { Club }
import ./handicap/reading
import ./reports
import ./results

// Replays golfers' rounds into handicaps, by the club's own formula.
data Options {
  on: Date?,  // the morning to report on, such as 2026-07-01 (default: today)
  command: Command,
}
  where on is none or command is not :results(_, _, _),
    "results counts every card that's entered, so it doesn't take --on"

type Command =
  | list(club: cli.File, scores: cli.File)                        // list every player's handicap
  | show(club: cli.File, scores: cli.File, player: Text)          // explain a player's handicap
  | history(club: cli.File, scores: cli.File, player: Text)       // list their rounds and handicaps
  | results(club: cli.File, scores: cli.File, competition: Text)  // print a competition's results

Options is cli.Cli { on as "--on DATE", command as "COMMAND" }

// The input could be read, but can't be used.
data Refused { message: Text }

fn load(club_file: cli.File, scores_file: cli.File) -> Club {
  club_text = io.read_text(club_file.path())
  scores_text = io.read_text(scores_file.path())
  empty = reading.read_club(club_text) catch e {
    fail Refused { message: "{club_file.text()}: {e.message}" }
  }

  reading.with_cards(empty, scores_text) catch e {
    fail Refused { message: "{scores_file.text()}: {e.message}" }
  }
}

fn today() -> Date { zone.local(system.time_zone()).to_local(Clock.now()).date }

fn Options.morning(self) -> Date { @on else today() }

fn report_for(options: Options) -> Text {
  match options.command {
    :list(club_file, scores_file) => {
      morning = options.morning()
      reports.list(load(club_file, scores_file), morning)
    }
    :show(club_file, scores_file, player) => {
      morning = options.morning()
      reports.show(load(club_file, scores_file), player, morning)
    }
    :history(club_file, scores_file, player) => {
      morning = options.morning()
      reports.full_history(load(club_file, scores_file), player, morning)
    }
    :results(club_file, scores_file, competition) =>
      results.report(load(club_file, scores_file).results(competition))
  }
}

fn complain(exit_code: u8, message: Str) -> u8 {
  io.report(exit_code, "handicap: {system.unquoted_line(message)}")
}

internal fn main() -> u8 {
  options = cli.read<Options>("handicap") catch e { return cli.report(e) }
  report = report_for(options) catch e {
    return match e {
      Refused(refused) => complain(1, refused.message)
      club.Problem(problem) => complain(1, "{problem}")
      io.Error(error) => complain(2, "{error}")
      zone.UnknownZone(error) => complain(2, "{error}")
    }
  }

  io.with_stdout(add => add(report)) catch e { return complain(3, "the output is incomplete: {e}") }
  0
}
