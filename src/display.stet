// Lays out what the commands print.
import unicode
import ./captions
import ./forecast { Outcome }
import ./live { LiveMatch }
import ./qualifying
import ./ranking { Row }
import ./rulebook { Figure, Qualify }

// A shared place is marked as in "=2".
fn place_label(row: Row, rows: [Row]) -> Text {
  if row.level_with(rows).is_empty() { "{row.place}" } else { "={row.place}" }
}

pub fn league_table(rows: [Row], qualify: Qualify?) -> Text {
  var lines: List<List<Text>> = [["Pos", "Team", "P", "W", "D", "L", "GF", "GA", "GD", "Pts"]]
  for row in rows {
    totals = row.totals
    lines.push([
      place_label(row, rows),
      totals.team,
      "{totals.played()}",
      "{totals.wins}",
      "{totals.draws}",
      "{totals.losses}",
      "{totals.goals_scored}",
      "{totals.goals_conceded}",
      Figure.goal_difference.show(totals.goal_difference()),
      "{totals.points()}",
    ])
  }

  alignments = lines[0].map(title => if title == "Team" { unicode.Align.left } else { :right })
  var grid = unicode.format_table(lines, alignments), notes = deduction_notes(rows)
  if qualify is some(places) {
    grid = with_line_under(qualifying.teams_through(rows, places), grid)
    notes = undecided_note(rows, places) + notes
  }

  if notes.is_empty() { grid } else { "{grid}\n{notes}" }
}

// Draws a line under that many of the teams, if any. The grid begins with the column headings.
fn with_line_under(teams: Int, grid: Str) -> Text {
  if teams == 0 { return grid }
  var lines = grid.lines().map(line => "{line}\n")
  lines.insert(1 + teams, "{"-".repeat(grid.find_or_end('\n'))}\n")
  lines.join("")
}

fn undecided_note(rows: [Row], qualify: Qualify) -> Text {
  level = rows.count(row => qualifying.fate(row, rows, qualify) is :undecided)
  if level == 0 { return "" }
  places = qualify - qualifying.teams_through(rows, qualify)
  "Undecided: {level.with_commas()} teams are level for {places.with_noun("place", "places")}\n"
}

fn deduction_notes(rows: [Row]) -> Text {
  rows
    .filter(row => row.totals.points_deducted > 0)
    .map(row => {
      "{row.totals.team}: {row.totals.points_deducted.with_noun("point", "points")} deducted\n"
    })
    .join("")
}

pub fn caption_lines(rows: [Row], qualify: Qualify?) -> Text {
  rows.map(row => "{captions.caption(row, rows, qualify)}\n").join("")
}

// A line for each score, and then what's wrong on each one that the old display gets wrong.
pub fn forecast_report(game: LiveMatch, outcomes: [Outcome], has_deductions: Bool) -> Text {
  var lines: List<List<Text>> = [["Score", game.home, game.away, "Old display"]]
  for outcome in outcomes {
    lines.push([
      "{outcome.score}",
      outcome.home_position,
      outcome.away_position,
      outcome.verdict.label,
    ])
  }

  wrong = outcomes.filter(outcome => outcome.verdict is not :right)
  tried = outcomes.size.with_noun("scoreline", "scorelines")
  var report = unicode.format_table(lines, [])
  report.add("\nThe old display would be wrong on {wrong.size.with_commas()} of {tried}.\n")
  if has_deductions {
    report.add(
      "That counts places only. It also shows too many points for any team with a deduction.\n"
    )
  }

  for outcome in wrong {
    report.add("\n{game.scoreline(outcome.score)}\n")
    for correction in outcome.corrections {
      report.add("  Shown {captions.ordinal(correction.old_place)}, but {correction.caption}\n")
    }
  }

  report
}
