import ./samples { circle, played, unplayed, usual_rules }

fn tie_of(names: Str) -> List<Totals> { names.words().map(team => Totals { team }) }

fn first_split(tied: [Totals], matches: [Match], book: Rulebook) -> Split? {
  examine(tied, 0, matches, book).split
}

fn values(split: Split?) -> (Rule, List<Int>)? {
  found = try split
  :single(rule) = found.step else panic("these rules have no block")
  (rule, found.entries.flat_map(entry => entry.values))
}

test "a circle is split by the first rule that tells its teams apart" {
  expect values(first_split(tie_of("A B C"), circle(), usual_rules))
    == (:head_to_head_goal_difference, [-3, 1, 2])
}

test "matches against a team outside the tie don't count" {
  expect values(first_split(tie_of("A B"), circle(), usual_rules)) == (:head_to_head_points, [3, 0])
}

test "teams that haven't met are left to the season's totals" {
  matches = [unplayed("A", "B")]
  tied = [Totals { team: "A", goals_conceded: 2 }, Totals { team: "B", goals_scored: 1 }]
  expect values(first_split(tied, matches, usual_rules)) == (:goal_difference, [-2, 1])
  expect first_split(tie_of("A B"), matches, usual_rules) is none
}

test "each head-to-head rule reads its own column of the mini-table" {
  matches = [played("A", 4, 1, "B"), played("B", 2, 2, "A")]
  (rule, first, second) = each(
    (Rule.head_to_head_points, 7, 2),
    (Rule.head_to_head_goal_difference, 3, -3),
    (Rule.head_to_head_goals_scored, 6, 3),
    (Rule.head_to_head_away_goals, 2, 1),
    (Rule.head_to_head_wins, 1, 0),
  )
  book = Rulebook { win: 5, draw: 2, tiebreakers: [:single(rule)] }
  expect values(first_split(tie_of("A B"), matches, book)) == (rule, [first, second])
}
