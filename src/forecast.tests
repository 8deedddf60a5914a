import ./samples { played, unplayed, usual_rules }

fn last_match() -> LiveMatch {
  LiveMatch.find([played("A", 1, 0, "B"), played("B", 1, 0, "C"), unplayed("C", "A")], "C", "A")
}

test "only the scores that close a circle catch the old display out" {
  found =
    outcomes(last_match(), usual_rules, qualify: none, now: Score { home: 1, away: 0 }, more: 1)
  expect found.map(each => ("{each.score}", each.home_position, each.verdict)) == [
    ("1-0", "joint 1st", :splits_level_teams),
    ("1-1", "3rd", :right),
    ("2-0", "1st", :out_of_order),
    ("2-1", "1st", :out_of_order),
  ]
  expect found.map(each => each.corrections.size) == [2, 0, 2, 3]
}

test "the range may reach the highest score, but not pass it" {
  now = Score { home: 0, away: season.max_goals - 1 }
  expect outcomes(last_match(), usual_rules, qualify: none, now: now, more: 1).size == 4
  expect outcomes(last_match(), usual_rules, qualify: none, now: now, more: 2) fails TooManyGoals {}
}

test "a level team has the shared place, whether it's at home or away" {
  (home, away) = each(("A", "B"), ("B", "A"))
  game = LiveMatch.find([unplayed(home, away)], home, away)
  found = outcomes(game, usual_rules, qualify: none, now: Score { home: 0, away: 0 }, more: 1)
  expect found.map(each => (each.home_position, each.away_position))
    == [("joint 1st", "joint 1st"), ("2nd", "1st"), ("1st", "2nd"), ("joint 1st", "joint 1st")]
}
