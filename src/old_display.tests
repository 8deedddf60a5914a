import ./samples { circle, played, unplayed, usual_rules }

const points_only = Rulebook { tiebreakers: [] }

test "the totals come from Python, sorted by name" {
  matches = [unplayed("C", "A"), played("B", 3, 3, "A"), played("A", 2, 1, "B")]
  expect totals(matches, Rulebook { win: 2, tiebreakers: [] }) == [
    Totals {
      team: "A",
      wins: 1,
      draws: 1,
      goals_scored: 5,
      goals_conceded: 4,
      away_goals: 3,
      points: 3,
    },
    Totals {
      team: "B",
      draws: 1,
      losses: 1,
      goals_scored: 4,
      goals_conceded: 5,
      away_goals: 1,
      points: 1,
    },
    Totals { team: "C" },
  ]
}

test "a goalless draw counts as played" {
  expect totals([played("A", 0, 0, "B")], points_only).map(each => each.played()) == [1, 1]
}

test "totals that lose, repeat or invent a team are refused" {
  names = each("A", "A A", "A B B", "A B C", "A C")
  OldModule.totals.answer_next(names.words().map(team => Totals { team }))
  expect totals([unplayed("A", "B")], points_only) fails WrongTeams {}
}

test "the old order of a circle depends on which match comes first" {
  expect order(circle(), usual_rules) == ["A", "B", "C"]
  expect order(circle().reversed(), usual_rules) == ["C", "A", "B"]
}

test "an old order that loses a team is refused" {
  OldModule.order.answer_next(["A", "B", "B"])
  expect order(circle(), usual_rules) fails WrongTeams {}
}
