// Who would go through from the top of the table.
import ./ranking { Row }
import ./rulebook { Qualify }
import ./season { Match }

pub data NobodyMissesOut { teams: Int }

pub NobodyMissesOut is Shown {
  fn text(self) -> Text {
    "\"qualify\": must be less than the number of teams, which is {@teams}"
  }
}

pub fn check(qualify: Qualify, matches: [Match]) {
  teams = season.teams(matches).size
  if qualify >= teams { fail NobodyMissesOut { teams } }
}

// Level teams are undecided when there's room for some of them, but not for all.
pub type Fate = goes_through | undecided | misses_out

// How many teams go through from the top of the table. It's fewer than `qualify` if that would part
// level teams, whose order is only that of their names.
pub fn teams_through(rows: [Row], qualify: Qualify) -> Int {
  require qualify < rows.size

  // This is the best row that there's no room for, and its place counts the teams that beat it.
  rows[qualify].place - 1
}

pub fn fate(row: Row, rows: [Row], qualify: Qualify) -> Fate {
  require qualify < rows.size

  if row.place <= teams_through(rows, qualify) { return :goes_through }
  if row.place <= qualify { :undecided } else { :misses_out }
}
