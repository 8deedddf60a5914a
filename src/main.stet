// The command line: reads the matches and the rules, and prints what was asked for.
import cli
import glue
import io
import system
import ./captions
import ./deductions
import ./display
import ./forecast { MoreGoals }
import ./live { LiveMatch }
import ./matches_file { Schedule }
import ./old_display { OldModule }
import ./qualifying
import ./ranking
import ./rulebook { RulesFile }
import ./season { Match, Score }
import ./slips

// Shows a league table as it stands, with ties broken by mini-tables.
data Options {
  command: Command,
  matches: cli.File,  // the season's matches, as CSV
  rules: cli.File,    // the points and tiebreakers, as JSON
  home: Text?,        // the live match's home team
  away: Text?,        // the live match's away team
  score: Score?,      // the live score, home team first (0-0 if left out)
}
  where (home is none) == (away is none), "--home and --away go together",
    score is none or home is not none, "--score needs --home and --away"

type Command =
  | table             // print the table
  | captions          // print a caption that explains each team's position
  | compare(Compare)  // list the scorelines on which the old display would be wrong

data Compare {
  more: More = More { goals: 3 },  // how many more goals each team might score (0 to 20)
}

Compare is cli.Cli { more as "--more N" }

// This reads its own number, since cli's refusal of one that's too long for an Int gives no limit.
data More { goals: MoreGoals }

More is Shown {
  fn text(self) -> Text { "{@goals}" }
}

More is FromText {
  misfit = "must be a whole number from 0 to 20"

  fn read(text: Str) -> More? { More { goals: try MoreGoals.of(try text.to_int()) } }
}

Options is cli.Cli {
  command as "COMMAND", home as "--home TEAM", away as "--away TEAM", score as "--score H-A"
}

// A mistake that the crew can put right.
type BadInput { message: Text }

fn read_matches(file: cli.File) -> Schedule {
  text = io.read_text(file.path()) catch e { fail BadInput { message: "{e.unquoted()}" } }
  schedule = matches_file.parse(text) catch e { fail BadInput { message: "{file.text()}: {e}" } }
  if schedule.matches.is_empty() {
    fail BadInput { message: "{file.text()}: it lists no matches" }
  }

  schedule
}

fn read_rules(file: cli.File) -> RulesFile {
  text = io.read_text(file.path()) catch e { fail BadInput { message: "{e.unquoted()}" } }
  rulebook.parse(text) catch e { fail BadInput { message: "{file.text()}: {e}" } }
}

// Refuses files that each make sense, but don't fit each other.
fn check_files_agree(options: Options, schedule: Schedule, rules: RulesFile) {
  {
    if rules.teams is some(listed) { slips.check_listed_teams(schedule, listed) }
    if rules.fixture_limit is some(limit) { slips.check_fixtures(schedule, limit) }
    deductions.check_names(rules.book.value, schedule.matches)
    if rules.qualify is some(qualify) { qualifying.check(qualify, schedule.matches) }
  } catch failure {
    at_fault = if failure is slips.Slip(_) { options.matches } else { options.rules }
    fail BadInput { message: "{at_fault.text()}: {failure}" }
  }
}

fn find_live_match(options: Options, matches: [Match]) -> LiveMatch? {
  home = try options.home
  away = try options.away
  LiveMatch.find(matches, home, away) catch refusal {
    fail BadInput { message: "{home} v {away} {refusal.message}" }
  }
}

fn run(options: Options) -> Text {
  // No failure of the older module is passed over.
  claim if succeeds {
    OldModule.totals never failed
      and OldModule.order never failed
      and old_display.check_each_team_once never failed
  }

  // Both tables always go by the rules that were supplied.
  claim before ranking.standings(_, given) {
    any read_rules(file) returned supplied {
      file == options.rules and given == supplied.book.value
    }
  }

  claim before OldModule.totals(_, given) {
    any read_rules(file) returned supplied {
      file == options.rules and given.are_from(supplied.book.value)
    }
  }

  claim before OldModule.order(_, given) {
    any read_rules(file) returned supplied {
      file == options.rules and given.are_from(supplied.book.value)
    }
  }

  // If the teams are listed, every table is drawn up for exactly those teams.
  claim before ranking.standings(counted, _) {
    any read_rules(_) returned supplied {
      if supplied.teams is some(listed) { slips.has_listed_teams(counted, listed) }
    }
  }

  // If there's a fixture limit, no table counts a fixture more often, the live match included.
  claim before ranking.standings(counted, _) {
    any read_rules(_) returned supplied {
      if supplied.fixture_limit is some(limit) { slips.is_within_limit(counted, limit) }
    }
  }

  // No table has to choose between two deductions for one team.
  claim before ranking.standings(_, given) { deductions.names_no_team_twice(given) }

  // Every command goes by the supplied `qualify`.
  claim before display.league_table(_, given) {
    any read_rules(_) returned supplied { given == supplied.qualify }
  }

  claim before captions.caption(_, _, given) {
    any read_rules(_) returned supplied { given == supplied.qualify }
  }

  schedule = read_matches(options.matches)
  rules = read_rules(options.rules)
  check_files_agree(options, schedule, rules)
  matches = schedule.matches
  book = rules.book.value
  live_match = find_live_match(options, matches)
  score = options.score else Score { home: 0, away: 0 }
  heading = live_match.map(game => "As it stands: {game.scoreline(score)}\n\n") else ""
  as_it_stands = live_match.map(game => game.season_at(score)) else matches
  match options.command {
    :table => heading + display.league_table(ranking.standings(as_it_stands, book), rules.qualify)
    :captions =>
      heading + display.caption_lines(ranking.standings(as_it_stands, book), rules.qualify)
    :compare(compare) => {
      game = live_match else fail BadInput { message: "compare needs --home and --away" }

      // The teams were checked with no score in the live match, but each table here has one.
      if rules.teams is some(listed) {
        proof slips.live_score_keeps_teams(game, listed)
      }

      outcomes = forecast.outcomes(game, book, rules.qualify, score, compare.more.goals)
      has_deductions = not book.deductions.is_empty()
      heading + display.forecast_report(game, outcomes, has_deductions)
    }
  }
}

fn report(exit_code: u8, message: Str) -> u8 {
  io.report(exit_code, "standings: {system.unquoted_line(message)}")
}

fn main() -> u8 {
  // No failure passes for a success, and the older module's are told apart from the crew's.
  claim if run failed _ { result != 0 }
  claim if run failed glue.LibraryError(_) | old_display.WrongTeams(_) { result == 1 }
  claim before io.with_stdout(_) { run returned _ }

  options = cli.read<Options>("standings") catch e { return cli.report(e) }
  output = run(options) catch failure {
    return match failure {
      BadInput(e) => report(2, e.message)
      forecast.TooManyGoals(_) =>
        report(2, "--score and --more add up to over {season.max_goals} goals")
      glue.LibraryError(e) => report(1, "the older module failed: {e}")
      old_display.WrongTeams(_) => report(1, "the older module didn't list every team exactly once")
    }
  }

  io.with_stdout(add => add(output)) catch e { return report(1, "the output is incomplete: {e}") }
  0
}
