// Judges the old display against the proper table.
import ./old_display { OldModule }
import ./ranking { Row }
import ./rulebook { Rulebook }
import ./season { Match }

pub table Verdict    | label: Str {
  right              | "right"
  splits_level_teams | "WRONG: splits level teams"
  out_of_order       | "WRONG: out of order"
}

// A row of the proper table, and the place that the old display gives its team.
pub data Placing { row: Row, old_place: Int }

pub fn Placing.is_wrong(self) -> Bool { @old_place != @row.place }

// The old display numbers the teams in `shown` from 1, and each old place is that team's number.
pub spec fn has_old_places(teams: [Placing], shown: [Text]) -> Bool {
  every team in teams {
    1 <= team.old_place <= shown.size and shown[team.old_place - 1] == team.row.totals.team
  }
}

// Every team's placing, in the order of the proper table.
pub fn placings(matches: [Match], book: Rulebook) -> List<Placing> {
  // Both tables are for these matches and these rules.
  claim if succeeds {
    any ranking.standings(given, rules) returned rows {
      given == matches and rules == book and result.map(team => team.row) == rows
    }
  }

  claim if succeeds {
    any OldModule.order(given, rules) returned shown {
      given == matches and rules.are_from(book) and has_old_places(result, shown)
    }
  }

  // These and `has_old_places` are what `right_means_same_table` needs.
  claim if succeeds {
    ranking.is_numbered_from(1, result.map(team => team.row))
      and result.all_distinct(team => team.row.totals.team)
  }

  old_order = old_display.order(matches, book)
  ranking.standings(matches, book).map(row => {
    at = old_order.find(row.totals.team) else panic("both tables have every team")
    Placing { row, old_place: at + 1 }
  })
}

pub fn verdict(teams: [Placing]) -> Verdict {
  claim (result is :right) == every team in teams { team.old_place == team.row.place }
  claim (result is :out_of_order) == any upper in teams {
    any lower in teams {
      upper.old_place < lower.old_place and upper.row.place > lower.row.place
    }
  }

  if not teams.any(team => team.is_wrong()) { return :right }
  as_shown = teams.map(team => (team.old_place, team.row.place)).sorted()
  if as_shown.map(((_, place)) => place).is_sorted() { :splits_level_teams } else { :out_of_order }
}

// The old display is called right only if it's the proper table line for line, with no level teams.
pub proof fn right_means_same_table(teams: [Placing], shown: [Text]) {
  require ranking.is_numbered_from(1, teams.map(team => team.row))
  require teams.all_distinct(team => team.row.totals.team), has_old_places(teams, shown)
  require verdict(teams) is :right
  claim every at, team in teams {
    team.row.place == at + 1 and shown[at] == team.row.totals.team
  }
}
