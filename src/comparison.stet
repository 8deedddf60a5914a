// Judges the old display against the proper table.
import ./old_display
import ./ranking { Row }
import ./rulebook { Rulebook }
import ./season { Match }

pub table Verdict    | label: Str {
  right              | "right"
  splits_level_teams | "WRONG: splits level teams"
  out_of_order       | "WRONG: out of order"
}

// A row of the proper table, and the place that the old display gives its team.
pub data Placing { row: Row, old_place: Int }

pub fn Placing.is_wrong(self) -> Bool { @old_place != @row.place }

// Every team's placing, in the order of the proper table.
pub fn placings(matches: [Match], book: Rulebook) -> List<Placing> {
  old_order = old_display.order(matches, book)
  ranking.standings(matches, book).map(row => {
    at = old_order.find(row.totals.team) else panic("both tables have every team")
    Placing { row, old_place: at + 1 }
  })
}

pub fn verdict(teams: [Placing]) -> Verdict {
  claim (result is :right) == every team in teams { team.old_place == team.row.place }

  if not teams.any(team => team.is_wrong()) { return :right }
  as_shown = teams.map(team => (team.old_place, team.row.place)).sorted()
  if as_shown.map(((_, place)) => place).is_sorted() { :splits_level_teams } else { :out_of_order }
}
