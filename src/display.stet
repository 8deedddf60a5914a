// Lays out what the commands print.
import unicode
import ./captions
import ./ranking { Row }
import ./rulebook { Figure }

// A shared place is marked as in "=2".
fn place_label(row: Row, rows: [Row]) -> Text {
  if row.level_with(rows).is_empty() { "{row.place}" } else { "={row.place}" }
}

pub fn league_table(rows: [Row]) -> Text {
  var lines: List<List<Text>> = [["Pos", "Team", "P", "W", "D", "L", "GF", "GA", "GD", "Pts"]]
  for row in rows {
    totals = row.totals
    lines.push([
      place_label(row, rows),
      totals.team,
      "{totals.played()}",
      "{totals.wins}",
      "{totals.draws}",
      "{totals.losses}",
      "{totals.goals_scored}",
      "{totals.goals_conceded}",
      Figure.goal_difference.show(totals.goal_difference()),
      "{totals.points}",
    ])
  }

  unicode.format_table(lines, lines[0].map(title => if title == "Team" {
    unicode.Align.left
  } else {
    :right
  }))
}

pub fn caption_lines(rows: [Row]) -> Text {
  rows.map(row => "{captions.caption(row, rows)}\n").join("")
}
