// Calls the crew's older Python module, legacy/scoreboard.py, by way of old_display.py.
import glue
import ./rulebook { Points, Rule, Rulebook }
import ./season { Match }
import ./team_totals { Totals }

// As much of the rules as the older module understands. Each block is opened out in order.
pub data OldRules { win: Points, draw: Points, tiebreakers: List<Rule> }

pub spec fn OldRules.are_from(self, book: Rulebook) -> Bool {
  @win == book.win
    and @draw == book.draw
    and @tiebreakers == book.tiebreakers.flat_map(step => step.rules())
}

fn rules_from(book: Rulebook) -> OldRules {
  claim result.are_from(book)

  OldRules {
    win: book.win,
    draw: book.draw,
    tiebreakers: book.tiebreakers.flat_map(step => step.rules()),
  }
}

pub port OldModule {
  totals(matches: [Match], rules: OldRules) readonly -> List<Totals> fails glue.LibraryError
  order(matches: [Match], rules: OldRules) readonly -> List<Text> fails glue.LibraryError
}

// The older module left out a team, repeated one or made one up.
pub data WrongTeams {}

fn check_each_team_once(listed: [Text], matches: [Match]) {
  claim if succeeds { is_permutation(listed, season.teams(matches).keys()) }
  claim if succeeds { listed.all_distinct(team => team) }

  teams = season.teams(matches).keys()
  prove teams.all_distinct(team => team)
  if listed.sorted() != teams.sorted() { fail WrongTeams {} }
}

// The older module's totals. It lists the teams as they come in the matches, so they're sorted by
// name here, which is the order that level teams are shown in.
pub fn totals(matches: [Match], book: Rulebook) -> List<Totals> {
  claim if succeeds {
    is_permutation(result.map(each => each.team), season.teams(matches).keys())
      and result.all_distinct(each => each.team)
  }

  claim if succeeds {
    any OldModule.totals(given, rules) returned listed {
      given == matches and rules.are_from(book) and is_permutation(result, listed)
    }
  }

  by_name = OldModule.totals(matches, rules_from(book)).sorted_by(each => each.team[..])
  check_each_team_once(by_name.map(each => each.team), matches)
  by_name
}

// The teams from top to bottom, as the old display would show them for the matches in this order.
pub fn order(matches: [Match], book: Rulebook) -> List<Text> {
  claim if succeeds { is_permutation(result, season.teams(matches).keys()) }

  teams = OldModule.order(matches, rules_from(book))
  check_each_team_once(teams, matches)
  teams
}
