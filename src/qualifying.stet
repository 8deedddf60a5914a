// Who would go through from the top of the table.
import ./ranking { Row }
import ./rulebook { Qualify }
import ./season { Match }

pub data NobodyMissesOut { teams: Int }

pub NobodyMissesOut is Shown {
  fn text(self) -> Text {
    "\"qualify\": must be less than the number of teams, which is {@teams}"
  }
}

pub fn check(qualify: Qualify, matches: [Match]) {
  claim succeeds == (qualify < season.teams(matches).size)

  teams = season.teams(matches).size
  if qualify >= teams { fail NobodyMissesOut { teams } }
}

// Level teams are undecided when there's room for some of them, but not for all.
pub type Fate = goes_through | undecided | misses_out

// How many teams go through from the top of the table. It's fewer than `qualify` if that would part
// level teams, whose order is only that of their names.
pub fn teams_through(rows: [Row], qualify: Qualify) -> Int {
  require qualify < rows.size

  // This is the best row that there's no room for, and its place counts the teams that beat it.
  rows[qualify].place - 1
}

pub fn fate(row: Row, rows: [Row], qualify: Qualify) -> Fate {
  require qualify < rows.size

  if row.place <= teams_through(rows, qualify) { return :goes_through }
  if row.place <= qualify { :undecided } else { :misses_out }
}

// A team goes through just when there's room for it and for all that are level with it or above it.
// It misses out just when better teams take all the room.
pub proof fn fate_goes_by_place(rows: [Row], qualify: Qualify, at: Int) {
  require ranking.is_numbered_from(1, rows), qualify < rows.size, 0 <= at < rows.size

  spec row = rows[at]
  claim (fate(row, rows, qualify) is :goes_through)
    == (rows.count(other => other.place <= row.place) <= qualify)
  claim (fate(row, rows, qualify) is :misses_out)
    == (rows.count(other => other.place < row.place) >= qualify)

  ranking.place_counts_better_teams(rows, qualify)
  line_agrees_with_fates(rows, qualify)
  if row.place >= rows[qualify].place {
    prove every i in 0..=qualify { rows[i].place <= rows[qualify].place }

    prove rows[..qualify + 1].count(other => other.place <= row.place) == qualify + 1
  }
}

// The teams above the table's line are the ones whose fate is to go through.
pub proof fn line_agrees_with_fates(rows: [Row], qualify: Qualify) {
  require ranking.is_numbered_from(1, rows), qualify < rows.size
  claim every at, row in rows {
    (fate(row, rows, qualify) is :goes_through) == (at < teams_through(rows, qualify))
  }

  ranking.place_begins_at_its_row(rows, qualify)
}

// Unless that would part level teams, exactly the top `qualify` go through, and the rest miss out.
pub proof fn top_teams_go_through(rows: [Row], qualify: Qualify) {
  require ranking.is_numbered_from(1, rows), qualify < rows.size
  require rows[qualify - 1].place != rows[qualify].place
  claim teams_through(rows, qualify) == qualify
  claim every at, row in rows {
    fate(row, rows, qualify) == if at < qualify { Fate.goes_through } else { :misses_out }
  }
}

// Nobody is promised a place that isn't there, or does worse than a team that hasn't beaten it.
pub proof fn nobody_is_wronged(rows: [Row], qualify: Qualify) {
  require ranking.is_numbered_from(1, rows), qualify < rows.size
  claim rows.count(row => fate(row, rows, qualify) is :goes_through) <= qualify
  claim every upper in rows {
    every lower in rows {
      if upper.place <= lower.place {
        (fate(upper, rows, qualify) is :goes_through
            or fate(lower, rows, qualify) is not :goes_through)
          and (fate(lower, rows, qualify) is :misses_out
            or fate(upper, rows, qualify) is not :misses_out)
      }
    }
  }

  ranking.place_counts_better_teams(rows, qualify)
  ranking.place_begins_at_its_row(rows, qualify)
}
