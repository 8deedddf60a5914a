// With no block, no `min_meetings` and the default `start_again`, a tie is split by the first rule
// that tells any of its teams apart, and those that are still tied start again from the first rule.
//
// This file says that in its own terms, with no steps or starting points, and proves that
// `teams_above` agrees. Keep the two definitions apart, so that one slip can't change both.
part of ranking

// The book has just these rules, points included, with no block and no other option for ties.
pub spec fn is_plain(book: Rulebook, rules: [Rule]) -> Bool {
  book.start_again is :always
    and book.min_meetings is none
    and rules.size == 1 + book.tiebreakers.size
    and every at, rule in rules { tiebreak.step_at(at, book) == :single(rule) }
}

spec fn rule_separates(rule: Rule, tied: [Totals], matches: [Match], book: Rulebook) -> Bool {
  any other in tied {
    worth(rule, other, tied, matches, book) != worth(rule, tied[0], tied, matches, book)
  }
}

// How many of the tied teams finish above this one, going by these rules one at a time.
pub spec fn plain_teams_above(
  team: Totals,
  tied: [Totals],
  rules: [Rule],
  matches: [Match],
  book: Rulebook,
) -> Int {
  decreases tied.size

  at = rules.find_where(rule => rule_separates(rule, tied, matches, book)) else return 0
  ours = worth(rules[at], team, tied, matches, book)
  still_tied = tied.filter(other => worth(rules[at], other, tied, matches, book) == ours)
  tied.count(other => worth(rules[at], other, tied, matches, book) > ours)
    + plain_teams_above(team, still_tied, rules, matches, book)
}

// Under plain rules, every team has the place that `plain_teams_above` gives it.
pub proof fn first_separating_rule_decides(
  team: Totals,
  tied: [Totals],
  rules: [Rule],
  matches: [Match],
  book: Rulebook,
) {
  require is_plain(book, rules)
  claim teams_above(team, tied, 0, matches, book)
    == plain_teams_above(team, tied, rules, matches, book)
  decreases tied.size

  same_rule_decides(tied, 0, rules, matches, book)
  at = rules.find_where(rule => rule_separates(rule, tied, matches, book)) else return
  one_rule_divides_alike(team, rules[at], tied, matches, book)
  still_tied = left_with(team, :single(rules[at]), tied, matches, book)
  first_separating_rule_decides(team, still_tied, rules, matches, book)
}
