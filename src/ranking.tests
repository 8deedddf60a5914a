import ./samples { circle, played, unplayed, usual_rules }

fn places(matches: [Match], book: Rulebook = usual_rules) -> Text {
  standings(matches, book).map(row => "{row.place}{row.totals.team}").join(" ")
}

test "a circle has one answer, whichever match comes first" {
  start = each(0..3)
  matches = circle()
  expect places(matches[start..] + matches[..start]) == "1C 2B 3A"
}

test "teams that are still tied get a mini-table of their own" {
  // Among all three, A and B are both +1, and B scored more. But A beat B.
  matches = [played("A", 2, 0, "B"), played("B", 6, 3, "C"), played("C", 1, 0, "A")]
  expect places(matches) == "1A 2B 3C"
  expect standings(matches, usual_rules)[0].splits.map(split => split.rule)
    == [:head_to_head_goal_difference, :head_to_head_points]
}

test "the rules start again after a season's total splits a tie, too" {
  matches = [played("A", 2, 0, "B"), played("B", 6, 3, "C"), played("C", 1, 0, "A")]
  book = Rulebook { tiebreakers: [:head_to_head_points, :goal_difference, :goals_scored] }
  expect places(matches, book) == "1A 2B 3C"
}

test "a perfect circle is level, and the next team skips the shared places" {
  matches = [
    played("C", 1, 0, "B"),
    played("B", 1, 0, "A"),
    played("A", 1, 0, "C"),
    unplayed("D", "A"),
  ]
  expect places(matches) == "1A 1B 1C 4D"
  rows = standings(matches, usual_rules)
  expect rows[1].level_with(rows) == ["A", "C"]
  expect rows[3].level_with(rows).is_empty()
}

test "with no tiebreakers, teams on the same points are level" {
  expect places(circle(), Rulebook { tiebreakers: [] }) == "1A 1B 1C"
}

test "no matches make an empty table" { expect places([]) == "" }
