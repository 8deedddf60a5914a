import ./model
import ./rulebook { Step }
import ./samples {
  Game, circle, league_of, played, random_rules, round_robin, unplayed, usual_rules,
}

const points_only = Rulebook { tiebreakers: [] }

test "the totals come from Python, sorted by name" {
  matches = [unplayed("C", "A"), played("B", 3, 3, "A"), played("A", 2, 1, "B")]
  expect totals(matches, Rulebook { win: 2, tiebreakers: [] }) == [
    Totals {
      team: "A",
      wins: 1,
      draws: 1,
      goals_scored: 5,
      goals_conceded: 4,
      away_goals: 3,
      points_earned: 3,
    },
    Totals {
      team: "B",
      draws: 1,
      losses: 1,
      goals_scored: 4,
      goals_conceded: 5,
      away_goals: 1,
      points_earned: 1,
    },
    Totals { team: "C" },
  ]
}

test "a goalless draw counts as played" {
  expect totals([played("A", 0, 0, "B")], points_only).map(each => each.played()) == [1, 1]
}

test "totals that lose, repeat or invent a team are refused" {
  names = each("A", "A A", "A B B", "A B C", "A C")
  OldModule.totals.answer_next(names.words().map(team => Totals { team }))
  expect totals([unplayed("A", "B")], points_only) fails WrongTeams {}
}

test "the old order of a circle depends on which match comes first" {
  expect order(circle(), usual_rules) == ["A", "B", "C"]
  expect order(circle().reversed(), usual_rules) == ["C", "A", "B"]
}

test "the old order goes by the supplied points" {
  // A has a win, and B has two draws.
  matches = [played("A", 1, 0, "C"), played("B", 0, 0, "C"), played("B", 0, 0, "D")]
  (win, draw, leader) = each((3, 1, "A"), (1, 1, "B"), (3, 2, "B"), (5, 2, "A"))
  expect order(matches, Rulebook { win, draw, tiebreakers: [] })[0] == leader
}

// Between two teams, only a win that's worth nothing can change who has more points.
test "the old display compares two teams' meetings by the supplied points" {
  book = Rulebook { win: 0, draw: 0, tiebreakers: [:single(:head_to_head_points)] }
  expect order([played("A", 0, 1, "B")], book) == ["A", "B"]
}

// Returns false if the league has a circle, where all that's certain is that points come first.
fn check_old_order(matches: [Match], book: Rulebook) -> Bool {
  shown = order(matches, book)
  as_earned = Rulebook { ..book, deductions: Map() }
  expect shown.map(team => -model.season_total(team, :points, matches, as_earned)).is_sorted()
  expected = model.old_order(matches, book) else return false
  expect shown == expected
  true
}

test "any league's old order matches the model" (games: List<Game>, book: Rulebook) {
  _ = check_old_order(league_of(games), book)
}

test "close-run leagues' old orders match the model" {
  var without_circles = 0
  for seed in 0..300 {
    without_circles += Int(check_old_order(round_robin(u64(seed)), random_rules(u64(seed + 1000))))
  }

  expect 200 <= without_circles < 300
}

test "an old order that loses a team is refused" {
  OldModule.order.answer_next(["A", "B", "B"])
  expect order(circle(), usual_rules) fails WrongTeams {}
}

test "the old display gets each block opened out in order" {
  block = Step.block([:head_to_head_wins, :head_to_head_points])
  _ = order(circle(), Rulebook { tiebreakers: [:single(:wins), block, :single(:away_goals)] })
  expect OldModule.order.calls[0].args.rules.tiebreakers
    == [:wins, :head_to_head_wins, :head_to_head_points, :away_goals]
}
