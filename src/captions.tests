import ./model
import ./rulebook { Rule, Rulebook }
import ./samples {
  circle, one_by_one, played, random_regulations, round_robin, tie_within_a_tie, unfinished_season,
  unplayed, usual_rules,
}
import ./season { Match }

fn captions_for(matches: [Match]) -> List<Text> {
  rows = ranking.standings(matches, usual_rules)
  rows.map(row => caption(row, rows, qualify: none))
}

expect [1, 2, 3, 4, 11, 12, 13, 21, 102, 111].map(ordinal).join(" ")
  == "1st 2nd 3rd 4th 11th 12th 13th 21st 102nd 111th"

test "a caption gives the points, and names any teams that are level" {
  expect captions_for([played("A", 1, 1, "B"), unplayed("A", "C")]) == [
    "A are joint 1st with 1 point. No rule separates them from B.",
    "B are joint 1st with 1 point. No rule separates them from A.",
    "C are 3rd with 0 points.",
  ]
}

test "the middle of a tie names both sides" {
  expect captions_for(circle())[1]
    == "B are 2nd with 3 points. "
      + "On goal difference in a mini-table of 3, B (+1) are behind C (+2) but ahead of A (-3)."
}

test "rivals are listed from best to worst, on both sides" {
  // Each of these beat Z, by margins that follow neither the names nor the order of the matches.
  margins = [("A", 2), ("B", 4), ("C", 3), ("D", 5), ("E", 1)]
  matches = margins.map(((team, goals)) => played(team, goals, 0, "Z"))
  expect captions_for(matches)[2]
    == "C are 3rd with 3 points. On overall goal difference, "
      + "C (+3) are behind D (+5) and B (+4) but ahead of A (+2) and E (+1)."
}

test "each mini-table gets a sentence" {
  expect captions_for(tie_within_a_tie())[1]
    == "B are 2nd with 3 points. "
      + "On goal difference in a mini-table of 3, B (+1) are ahead of C (-2). "
      + "On points in a mini-table of 2, B (0) are behind A (3)."
}

test "a season's total is called overall" {
  expect captions_for([played("A", 1, 0, "B"), played("C", 2, 1, "D")])[0]
    == "C are 1st with 3 points. On overall goals scored, C (2) are ahead of A (1)."
}

test "a caption names the figure that decided" {
  // Both have 3 points, from A's one win and B's three draws.
  matches = [
    played("C", 0, 5, "A"),
    played("B", 1, 1, "D"),
    played("B", 0, 0, "D"),
    played("B", 0, 0, "C"),
  ]
  (rule, reason) = each(
    (Rule.goal_difference, "goal difference, A (+5) are ahead of B (0)"),
    (Rule.goals_scored, "goals scored, A (5) are ahead of B (1)"),
    (Rule.away_goals, "away goals, A (5) are ahead of B (0)"),
    (Rule.wins, "wins, A (1) are ahead of B (0)"),
  )
  rows = ranking.standings(matches, Rulebook { tiebreakers: [:single(rule)] })
  expect caption(rows[0], rows, qualify: none) == "A are 1st with 3 points. On overall {reason}."
}

test "a caption says that a mini-table doesn't count only if the tie reached it" {
  (rule, reasons) = each(
    (Rule.goals_scored, "On overall goals scored, A (2) are ahead of C (1)."),
    (Rule.wins, "A mini-table of 2 doesn't count yet. No rule separates them from C."),
  )
  book = Rulebook {
    tiebreakers: one_by_one([rule, :head_to_head_points, :head_to_head_wins]),
    min_meetings: 1,
  }

  matches = [played("A", 2, 0, "B"), played("C", 1, 0, "B"), unplayed("A", "C")]
  rows = ranking.standings(matches, book)
  expect caption(rows[0], rows, qualify: none).cut_text(". ").1 == reasons
  expect caption(rows[2], rows, qualify: none) == "B are 3rd with 0 points."
}

test "a long list of teams is counted" {
  matches = ["B", "C", "D", "E", "F"].map(away => unplayed("A", away))
  expect captions_for(matches[..4])[0].ends_with("from B, C, D and E.")
  expect captions_for(matches)[0].ends_with("from 5 other teams.")
}

test "a caption accounts once for each rival on the same points" (seed: u64, book: Rulebook) {
  matches =
    round_robin(seed).map(game => Match { ..game, home: "<{game.home}>", away: "<{game.away}>" })
  rows = ranking.standings(matches, book)
  for row in rows {
    for rival in rows.filter(other => other != row) {
      expect caption(row, rows, qualify: none).count(rival.totals.team)
        == Int(rival.totals.points() == row.totals.points())
    }
  }
}

// Returns the captions that it checked.
fn check_against_model(matches: [Match], book: Rulebook) -> List<Text> {
  rows = ranking.standings(matches, book)
  expect rows.map(row => (row.place, row.totals.team)) == model.places(matches, book)
  for row in rows {
    expect caption(row, rows, qualify: none).cut('.').1
      == model.reasons(row.totals.team, matches, book)
  }

  rows.map(row => caption(row, rows, qualify: none))
}

test "places and their reasons match the model, under any regulations" {
  for seed in 0..1500 {
    book = random_regulations(u64(seed + 5000))
    _ = check_against_model(round_robin(u64(seed)), book)
    _ = check_against_model(unfinished_season(u64(seed)), book)
  }
}

test "places and their reasons match the model while return matches are still to come" {
  book = Rulebook { ..usual_rules, min_meetings: 2, start_again: each(rulebook.StartAgain.all) }
  var said = List<Text>()
  for seed in 0..1000 {
    said.append(check_against_model(unfinished_season(u64(seed)), book))
  }

  // Only going back can bring a smaller tie to these rules' mini-tables.
  passed_over_twice = said.count(line => line.count("count yet") >= 2)
  counts_later = said.count(line => line.contains("count yet") and line.contains("in a mini-table"))
  expect passed_over_twice >= 10 and counts_later >= 10
}
