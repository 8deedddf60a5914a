// The command line: reads the matches and the rules, and prints what was asked for.
import cli
import glue
import io
import system
import ./display
import ./old_display
import ./ranking
import ./rulebook { Rulebook }
import ./season { Match }

// Shows a league table as it stands, with ties broken by mini-tables.
data Options {
  command: Command,
  matches: cli.File,  // the season's matches, as CSV
  rules: cli.File,    // the points and tiebreakers, as JSON
}

type Command =
  | table  // print the table

Options is cli.Cli { command as "COMMAND" }

// A mistake that the crew can put right.
type BadInput { message: Text }

fn read_matches(file: cli.File) -> List<Match> {
  text = io.read_text(file.path()) catch e { fail BadInput { message: "{e.unquoted()}" } }
  season.parse(text) catch e { fail BadInput { message: "{file.text()}: {e}" } }
}

fn read_rules(file: cli.File) -> Rulebook {
  text = io.read_text(file.path()) catch e { fail BadInput { message: "{e.unquoted()}" } }
  rulebook.parse(text) catch e { fail BadInput { message: "{file.text()}: {e}" } }
}

fn run(options: Options) -> Text {
  matches = read_matches(options.matches)
  book = read_rules(options.rules)
  match options.command {
    :table => display.league_table(ranking.standings(matches, book))
  }
}

fn report(exit_code: u8, message: Str) -> u8 {
  io.report(exit_code, "standings: {system.unquoted_line(message)}")
}

fn main() -> u8 {
  options = cli.read<Options>("standings") catch e { return cli.report(e) }
  output = run(options) catch failure {
    return match failure {
      BadInput(e) => report(2, e.message)
      glue.LibraryError(e) => report(1, "the older module failed: {e}")
      old_display.WrongTeams(_) => report(1, "the older module didn't list every team exactly once")
    }
  }

  io.with_stdout(add => add(output)) catch e { return report(1, "the output is incomplete: {e}") }
  0
}
