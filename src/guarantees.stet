// What follows from `teams_above` and `is_numbered_from`, which `standings` is proved to go by.
//
// Two more guarantees each need a definition of the places to compare with, and have their own
// files:
// - guarantees/plain_rules.stet: with no option for ties, the first rule that separates any teams
//   decides, and those that it leaves tied start again.
// - guarantees/nothing_passed_over.stet: where no mini-table is passed over, `start_again` alone
//   says which teams start again.
//
// The lemmas for all of these are in proofs/ranking.stet.
part of ranking

// Given the same totals, the order of the matches never affects a team's place.
pub proof fn match_order_is_ignored(
  team: Totals,
  tied: [Totals],
  start: Int,
  matches: [Match],
  shuffled: [Match],
  book: Rulebook,
) {
  require is_permutation(matches, shuffled)
  claim teams_above(team, tied, start, matches, book)
    == teams_above(team, tied, start, shuffled, book)
  decreases tied.size

  prove every step: Step {
    every other: Totals {
      figures(step, other, tied, matches, book) == figures(step, other, tied, shuffled, book)
    }
  }

  prove every step: Step {
    separates(step, tied, matches, book) == separates(step, tied, shuffled, book)
  }

  prove deciding_step(tied, start, matches, book) == deciding_step(tied, start, shuffled, book)
  prove have_all_met(tied, matches, book) == have_all_met(tied, shuffled, book)
  prove next_start(tied, start, matches, book) == next_start(tied, start, shuffled, book)

  step = deciding_step(tied, start, matches, book) else return
  next = next_start(tied, start, matches, book)
  equal_values_divide_alike(
    team,
    tied,
    other => figures(step, other, tied, matches, book),
    other => figures(step, other, tied, shuffled, book),
  )
  match_order_is_ignored(
    team,
    left_with(team, step, tied, matches, book),
    next,
    matches,
    shuffled,
    book,
  )
}

// Nor does the order of the totals, which the older module lists as the teams come in the matches.
pub proof fn team_order_is_ignored(
  team: Totals,
  tied: [Totals],
  relisted: [Totals],
  start: Int,
  matches: [Match],
  book: Rulebook,
) {
  require is_permutation(tied, relisted)
  claim teams_above(team, tied, start, matches, book)
    == teams_above(team, relisted, start, matches, book)
  decreases tied.size

  same_teams_have_same_step(tied, relisted, start, matches, book)
  step = deciding_step(tied, start, matches, book) else return
  next = next_start(tied, start, matches, book)
  team_order_is_ignored(
    team,
    left_with(team, step, tied, matches, book),
    left_with(team, step, relisted, matches, book),
    next,
    matches,
    book,
  )
}

// No tiebreaker can lift a team level with, or above, one that has more points after deductions.
pub proof fn points_come_first(
  leader: Totals,
  chaser: Totals,
  league: [Totals],
  matches: [Match],
  book: Rulebook,
) {
  require league.has(leader), league.has(chaser), leader.points() > chaser.points()
  claim teams_above(leader, league, 0, matches, book)
    < teams_above(chaser, league, 0, matches, book)

  better_finishes_above(leader, chaser, :single(:points), league, 0, matches, book)
}

// Until two teams have met often enough, only an overall rule can put one above the other.
pub proof fn no_mini_table_decides_early(
  upper: Totals,
  lower: Totals,
  tied: [Totals],
  start: Int,
  matches: [Match],
  book: Rulebook,
) {
  require tied.has(upper), tied.has(lower), upper.team != lower.team
  require book.min_meetings is some(needed) and times_met(upper.team, lower.team, matches) < needed
  require teams_above(upper, tied, start, matches, book)
    < teams_above(lower, tied, start, matches, book)
  claim any rule: Rule { is_better_overall(upper, lower, rule, book) }
  decreases tied.size

  step = deciding_step(tied, start, matches, book) else return

  // While these two are both in the tie, it has no mini-table.
  prove not have_all_met(tied, matches, book) and not step.is_head_to_head()
  :single(rule) = step else return
  ours = figures(step, upper, tied, matches, book)
  theirs = figures(step, lower, tied, matches, book)
  prove ours == [worth(rule, upper, [], [], book)] and theirs == [worth(rule, lower, [], [], book)]
  if ours < theirs {
    better_finishes_above(lower, upper, step, tied, start, matches, book)
  } else if ours == theirs {
    equals_stay_together(upper, lower, step, tied, start, matches, book)
    still_tied = left_with(lower, step, tied, matches, book)
    next = next_start(tied, start, matches, book)
    no_mini_table_decides_early(upper, lower, still_tied, next, matches, book)
  }
}

// The rule is points or one of the book's overall rules, and `upper` has more by it.
pub spec fn is_better_overall(upper: Totals, lower: Totals, rule: Rule, book: Rulebook) -> Bool {
  (rule is :points or book.tiebreakers.has(:single(rule)))
    and not rule.is_head_to_head
    and worth(rule, upper, [], [], book) > worth(rule, lower, [], [], book)
}

pub spec fn sharing_place(
  team: Totals,
  tied: [Totals],
  start: Int,
  matches: [Match],
  book: Rulebook,
) -> [Totals] {
  tied.filter(
    other => teams_above(other, tied, start, matches, book)
      == teams_above(team, tied, start, matches, book)
  )
}

// The first step that's applied to the team's last tie. It's points if the rules always start
// again.
pub spec fn last_start(
  team: Totals,
  tied: [Totals],
  start: Int,
  matches: [Match],
  book: Rulebook,
) -> Int {
  claim if start == 0 and book.start_again is :always { result == 0 }
  decreases tied.size

  step = deciding_step(tied, start, matches, book) else return start
  next = next_start(tied, start, matches, book)
  last_start(team, left_with(team, step, tied, matches, book), next, matches, book)
}

// No rule that's applied to them separates the teams that share a place.
pub proof fn level_teams_are_inseparable(
  team: Totals,
  tied: [Totals],
  start: Int,
  matches: [Match],
  book: Rulebook,
) {
  require tied.has(team)
  claim deciding_step(
    sharing_place(team, tied, start, matches, book),
    last_start(team, tied, start, matches, book),
    matches,
    book,
  ) is none
  decreases tied.size

  step = deciding_step(tied, start, matches, book) else {
    prove sharing_place(team, tied, start, matches, book) == tied
    return
  }

  still_tied = left_with(team, step, tied, matches, book)
  place_is_shared_within_tie(team, step, tied, start, matches, book)
  level_teams_are_inseparable(
    team,
    still_tied,
    next_start(tied, start, matches, book),
    matches,
    book,
  )
}

// The team was in a tie whose teams had all met often enough, and were all equal by this step.
pub spec fn was_found_equal(
  team: Totals,
  tried: Step,
  tied: [Totals],
  start: Int,
  matches: [Match],
  book: Rulebook,
) -> Bool {
  decreases tied.size

  if have_all_met(tied, matches, book) and not separates(tried, tied, matches, book) { return true }
  step = deciding_step(tied, start, matches, book) else return false
  next = next_start(tied, start, matches, book)
  was_found_equal(team, tried, left_with(team, step, tied, matches, book), next, matches, book)
}

// Teams that have all met often enough are level only if each head-to-head rule and block has found
// them equal, in a mini-table that counted.
pub proof fn no_meeting_is_ignored(
  team: Totals,
  at: Int,
  tied: [Totals],
  start: Int,
  matches: [Match],
  book: Rulebook,
) {
  require tied.has(team), 0 <= start <= at, step_at(at, book).is_head_to_head()
  require have_all_met(sharing_place(team, tied, start, matches, book), matches, book)
  claim was_found_equal(team, step_at(at, book), tied, start, matches, book)
  decreases tied.size

  step = deciding_step(tied, start, matches, book) else {
    prove sharing_place(team, tied, start, matches, book) == tied
    return
  }

  if have_all_met(tied, matches, book) and not separates(step_at(at, book), tied, matches, book) {
    return
  }

  place_is_shared_within_tie(team, step, tied, start, matches, book)
  next = next_start(tied, start, matches, book)
  no_meeting_is_ignored(team, at, left_with(team, step, tied, matches, book), next, matches, book)
}

// No team is listed above one that has a better place.
pub proof fn rows_run_from_top_to_bottom(rows: [Row], upper: Int, lower: Int) {
  require is_numbered_from(1, rows), 0 <= upper <= lower < rows.size
  claim rows[upper].place <= rows[lower].place
  decreases lower

  if upper < lower { rows_run_from_top_to_bottom(rows, upper, lower - 1) }
}

// A team is 4th exactly when three teams have better places, whether or not those are level.
pub proof fn place_counts_better_teams(rows: [Row], at: Int) {
  require is_numbered_from(1, rows), 0 <= at < rows.size
  claim rows[at].place == 1 + rows.count(other => other.place < rows[at].place)
  decreases at

  if at > 0 and rows[at].place == rows[at - 1].place {
    place_counts_better_teams(rows, at - 1)
    return
  }

  prove every i in 0..at { rows[i].place <= at }
  prove every i in at..rows.size { rows[i].place > at }
}

// The first team that's 4th is in the fourth row.
pub proof fn place_begins_at_its_row(rows: [Row], at: Int) {
  require is_numbered_from(1, rows), 0 <= at < rows.size
  claim 1 <= rows[at].place <= at + 1 and rows[rows[at].place - 1].place == rows[at].place
  decreases at

  if at > 0 { place_begins_at_its_row(rows, at - 1) }
}
