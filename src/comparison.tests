import ./model
import ./samples { Game, circle, league_of, played, round_robin, usual_rules }

test "the old display gets a circle out of order" {
  teams = placings(circle(), usual_rules)
  expect teams.map(team => (team.row.totals.team, team.old_place)) == [("C", 3), ("B", 2), ("A", 1)]
  expect verdict(teams) == :out_of_order
}

test "the old display can't show teams as level" {
  expect verdict(placings([played("B", 0, 0, "A")], usual_rules)) == :splits_level_teams
  expect verdict(placings([played("B", 0, 1, "A")], usual_rules)) == :right
}

test "the verdict matches the model" (games: List<Game>, book: Rulebook) {
  matches = league_of(games)

  // The model has no order for a circle, so only then is it taken from the older module.
  old_order = model.old_order(matches, book) else old_display.order(matches, book)
  teams = placings(matches, book)
  expect verdict(teams) == model.verdict(old_order, matches, book)
  expect teams.all(team => old_order[team.old_place - 1] == team.row.totals.team)
}

// Comparing two at a time is sound for ties of two, so this checks that Python and Stet mean the
// same by each rule.
test "the old display is only out of order when three or more teams are tied" {
  book = Rulebook { tiebreakers: [:single(each(rulebook.Rule.all))] }
  for seed in 0..60 {
    teams = placings(round_robin(u64(seed)), book)
    points = teams.map(team => team.row.totals.points())
    if points.all(ours => points.count(theirs => theirs == ours) <= 2) {
      expect verdict(teams) != :out_of_order
    }
  }
}
