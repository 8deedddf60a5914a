// Where no mini-table is passed over, `start_again` alone says which teams start again.
//
// Teams also start again after a tie that passed over a mini-table, whatever `start_again` says.
// This file proves that this exception moves no team whose own ties passed over none. Keep its
// definition apart from `teams_above` and `next_start`, so that one slip can't change both.
part of ranking

// None of the ties that the team is in passes over a mini-table.
pub spec fn never_passes_over(
  team: Totals,
  tied: [Totals],
  start: Int,
  matches: [Match],
  book: Rulebook,
) -> Bool {
  decreases tied.size

  if tiebreak.passes_over(tied, start, matches, book) { return false }
  step = deciding_step(tied, start, matches, book) else return true
  next = next_start(tied, start, matches, book)
  never_passes_over(team, left_with(team, step, tied, matches, book), next, matches, book)
}

// How many of the tied teams finish above this one, if only `start_again` says who starts again.
pub spec fn above_by_start_again(
  team: Totals,
  tied: [Totals],
  start: Int,
  matches: [Match],
  book: Rulebook,
) -> Int {
  decreases tied.size

  at = tiebreak.deciding_index(tied, start, matches, book) else return 0
  step = step_at(at, book)
  next = if book.start_again is :always or step.is_head_to_head() { 0 } else { at + 1 }
  tied.count(
    other => figures(step, other, tied, matches, book) > figures(step, team, tied, matches, book)
  ) + above_by_start_again(team, left_with(team, step, tied, matches, book), next, matches, book)
}

// If none of a team's ties passes over a mini-table, it has the place that `start_again` gives it.
pub proof fn start_again_alone_decides(
  team: Totals,
  tied: [Totals],
  start: Int,
  matches: [Match],
  book: Rulebook,
) {
  require never_passes_over(team, tied, start, matches, book)
  claim teams_above(team, tied, start, matches, book)
    == above_by_start_again(team, tied, start, matches, book)
  decreases tied.size

  step = deciding_step(tied, start, matches, book) else return
  next = next_start(tied, start, matches, book)
  still_tied = left_with(team, step, tied, matches, book)
  start_again_alone_decides(team, still_tied, next, matches, book)
}
