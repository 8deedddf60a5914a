import random
import ./model
import ./samples {
  Game, circle, league_of, one_by_one, played, random_regulations, round_robin, tie_within_a_tie,
  unplayed, usual_rules,
}

fn places(matches: [Match], book: Rulebook = usual_rules) -> Text {
  standings(matches, book).map(row => "{row.place}{row.totals.team}").join(" ")
}

fn Row.deciding_steps(self) -> List<Step> { @ties.filter_map(tie => tie.split?.step) }

test "a circle has one answer, whichever match comes first" {
  start = each(0..3)
  matches = circle()
  expect places(matches[start..] + matches[..start]) == "1C 2B 3A"
}

test "teams that are still tied get a mini-table of their own" {
  matches = tie_within_a_tie()
  expect places(matches) == "1A 2B 3C"
  expect standings(matches, usual_rules)[0].deciding_steps()
    == [:single(:head_to_head_goal_difference), :single(:head_to_head_points)]
}

test "by default, the rules start again after an overall rule splits a tie" {
  matches = tie_within_a_tie()
  book = Rulebook {
    tiebreakers: one_by_one([:head_to_head_points, :goal_difference, :goals_scored]),
  }

  expect places(matches, book) == "1A 2B 3C"
}

test "teams that don't go back are level when the entries run out" {
  // Goal difference drops C, and then A's win over B counts only if the rules start again.
  matches = tie_within_a_tie()
  book = Rulebook { tiebreakers: one_by_one([:head_to_head_points, :goal_difference]) }
  expect places(matches, book) == "1A 2B 3C"
  expect places(matches, Rulebook { ..book, start_again: :after_head_to_head }) == "1A 1B 3C"
}

test "a head-to-head rule's split always starts again" {
  matches = tie_within_a_tie()
  expect places(matches, Rulebook { ..usual_rules, start_again: :after_head_to_head }) == "1A 2B 3C"
}

test "a mini-table counts even if its teams haven't all met" {
  // A, B and C have a win each. C's is the biggest, but only A's is against one of the three.
  matches = [played("A", 1, 0, "B"), played("B", 1, 0, "D"), played("C", 5, 0, "D")]
  expect places(matches) == "1A 2C 3B 4D"
}

test "a perfect circle is level, and the next team skips the shared places" {
  matches = [
    played("C", 1, 0, "B"),
    played("B", 1, 0, "A"),
    played("A", 1, 0, "C"),
    unplayed("D", "A"),
  ]
  expect places(matches) == "1A 1B 1C 4D"
  rows = standings(matches, usual_rules)
  expect rows[1].level_with(rows) == ["A", "C"]
  expect rows[3].level_with(rows).is_empty()
}

test "with no tiebreakers, teams on the same points are level" {
  expect places(circle(), Rulebook { tiebreakers: [] }) == "1A 1B 1C"
}

test "Euro 2004, group C, where goals in the mini-table put Italy out" {
  matches = [
    played("Denmark", 0, 0, "Italy"),
    played("Sweden", 5, 0, "Bulgaria"),
    played("Bulgaria", 0, 2, "Denmark"),
    played("Italy", 1, 1, "Sweden"),
    played("Italy", 2, 1, "Bulgaria"),
    played("Denmark", 2, 2, "Sweden"),
  ]
  expect places(matches) == "1Sweden 2Denmark 3Italy 4Bulgaria"
}

test "no matches make an empty table" { expect places([]) == "" }

fn placed_teams(matches: [Match], book: Rulebook) -> List<(Int, Text)> {
  standings(matches, book).map(row => (row.place, row.totals.team))
}

test "any league, under any rules, matches the model" (games: List<Game>, book: Rulebook) {
  matches = league_of(games)
  expect placed_teams(matches, book) == model.places(matches, book)
}

test "close-run leagues match the model" {
  var ties_within_ties = 0
  for seed in 0..500 {
    matches = round_robin(u64(seed))
    expect placed_teams(matches, usual_rules) == model.places(matches, usual_rules)
    ties_within_ties += Int(
      standings(matches, usual_rules).any(row => row.deciding_steps().size >= 3)
    )
  }

  expect ties_within_ties >= 10
}

test "close-run leagues match the model under any regulations" {
  for seed in 0..1000 {
    (matches, book) = (round_robin(u64(seed)), random_regulations(u64(seed + 1000)))
    expect placed_teams(matches, book) == model.places(matches, book)
  }
}

test "shuffling the matches changes nothing in the table" (
  league: u64,
  shuffle: u64,
  book: Rulebook,
) {
  var shuffled = round_robin(league), rng = random.new(shuffle)
  rng.shuffle(edit shuffled)
  expect standings(shuffled, book) == standings(round_robin(league), book)
}
