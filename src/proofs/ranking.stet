// Lemmas for ranking.stet.
part of ranking

// With no value between `best` and `ceiling`, what's below the ceiling is the best and the rest.
proof fn take_best(entries: [Entry], left: [Entry], ceiling: [Int], best: [Int]) {
  require left == entries.filter(entry => entry.values < ceiling)
  require best < ceiling, every entry in entries { entry.values <= best or entry.values >= ceiling }
  claim left.filter(entry => entry.values < best) == entries.filter(entry => entry.values < best)
  claim left.filter(entry => entry.values == best) == entries.filter(entry => entry.values == best)
  claim entries.count(entry => entry.values >= ceiling)
    == entries.count(entry => entry.values > best)
  claim entries.count(entry => entry.values >= best)
    == entries.count(entry => entry.values > best) + entries.count(entry => entry.values == best)
}

spec fn teams_of(entries: [Entry]) -> [Totals] { entries.map(entry => entry.totals) }

proof fn best_and_rest(left: [Entry], best: [Int]) {
  require every entry in left { entry.values <= best }
  claim is_permutation(
    teams_of(left.filter(entry => entry.values == best))
      + teams_of(left.filter(entry => entry.values < best)),
    teams_of(left),
  )

  permutation_partition(left, entry => entry.values == best, entry => entry.values < best)
}

// Picking entries by their values is the same as picking their teams by `value_of`.
proof fn entries_match_teams(
  entries: [Entry],
  tied: [Totals],
  best: [Int],
  value_of: fn(Totals) -> [Int],
) {
  require entries.size == tied.size
  require every at, entry in entries {
    entry.totals == tied[at] and entry.values == value_of(tied[at])
  }

  claim teams_of(entries.filter(entry => entry.values == best))
    == tied.filter(team => value_of(team) == best)
  claim entries.count(entry => entry.values > best) == tied.count(team => value_of(team) > best)

  if tied.size > 0 {
    entries_match_teams(entries[..tied.size - 1], tied[..tied.size - 1], best, value_of)
  }
}

proof fn place_is_within_tie(
  team: Totals,
  tied: [Totals],
  start: Int,
  matches: [Match],
  book: Rulebook,
) {
  require tied.has(team)
  claim 0 <= teams_above(team, tied, start, matches, book) < tied.size
  decreases tied.size

  step = deciding_step(tied, start, matches, book) else return
  next = next_start(tied, start, matches, book)
  place_is_within_tie(team, left_with(team, step, tied, matches, book), next, matches, book)
}

// Once a step has put one team above another, no later mini-table undoes that.
proof fn better_finishes_above(
  better: Totals,
  worse: Totals,
  step: Step,
  tied: [Totals],
  start: Int,
  matches: [Match],
  book: Rulebook,
) {
  require tied.has(better), tied.has(worse), deciding_step(tied, start, matches, book) == step
  require figures(step, better, tied, matches, book) > figures(step, worse, tied, matches, book)
  claim teams_above(better, tied, start, matches, book)
    < teams_above(worse, tied, start, matches, book)

  next = next_start(tied, start, matches, book)
  count_above(
    tied,
    figures(step, better, tied, matches, book),
    figures(step, worse, tied, matches, book),
    other => figures(step, other, tied, matches, book),
  )
  place_is_within_tie(better, left_with(better, step, tied, matches, book), next, matches, book)
  place_is_within_tie(worse, left_with(worse, step, tied, matches, book), next, matches, book)
}

proof fn place_is_shared_within_tie(
  team: Totals,
  step: Step,
  tied: [Totals],
  start: Int,
  matches: [Match],
  book: Rulebook,
) {
  require tied.has(team), deciding_step(tied, start, matches, book) == step

  spec next = next_start(tied, start, matches, book)
  claim sharing_place(team, tied, start, matches, book)
    == sharing_place(team, left_with(team, step, tied, matches, book), next, matches, book)

  ours = figures(step, team, tied, matches, book)
  still_tied = left_with(team, step, tied, matches, book)
  prove every other in tied {
    (teams_above(other, tied, start, matches, book)
        == teams_above(team, tied, start, matches, book))
      == (figures(step, other, tied, matches, book) == ours
        and teams_above(other, still_tied, next, matches, book)
          == teams_above(team, still_tied, next, matches, book))
  } by {
    theirs = figures(step, other, tied, matches, book)
    if theirs > ours {
      better_finishes_above(other, team, step, tied, start, matches, book)
    }

    if theirs < ours {
      better_finishes_above(team, other, step, tied, start, matches, book)
    }

    if theirs == ours {
      equals_stay_together(other, team, step, tied, start, matches, book)
    }
  }

  filter_twice(
    tied,
    other => teams_above(other, tied, start, matches, book)
      == teams_above(team, tied, start, matches, book),
    other => figures(step, other, tied, matches, book) == figures(step, team, tied, matches, book),
    other => teams_above(other, still_tied, next, matches, book)
      == teams_above(team, still_tied, next, matches, book),
  )
}

proof fn equals_stay_together(
  first: Totals,
  second: Totals,
  step: Step,
  tied: [Totals],
  start: Int,
  matches: [Match],
  book: Rulebook,
) {
  require deciding_step(tied, start, matches, book) == step
  require figures(step, first, tied, matches, book) == figures(step, second, tied, matches, book)

  spec next = next_start(tied, start, matches, book)
  spec still_tied = left_with(second, step, tied, matches, book)
  claim teams_above(first, tied, start, matches, book)
      - teams_above(second, tied, start, matches, book)
    == teams_above(first, still_tied, next, matches, book)
      - teams_above(second, still_tied, next, matches, book)

  filter_same(
    tied,
    other => figures(step, other, tied, matches, book) == figures(step, first, tied, matches, book),
    other => figures(step, other, tied, matches, book)
      == figures(step, second, tied, matches, book),
  )
}

proof fn equal_values_divide_alike(
  team: Totals,
  tied: [Totals],
  f: fn(Totals) -> [Int],
  g: fn(Totals) -> [Int],
) {
  require f(team) == g(team), every other in tied { f(other) == g(other) }
  claim tied.filter(other => f(other) == f(team)) == tied.filter(other => g(other) == g(team))
  claim tied.count(other => f(other) > f(team)) == tied.count(other => g(other) > g(team))
}

proof fn count_above(tied: [Totals], high: [Int], low: [Int], value_of: fn(Totals) -> [Int]) {
  require high > low
  claim tied.count(team => value_of(team) > high) + tied.filter(team => value_of(team) == high).size
    <= tied.count(team => value_of(team) > low)
}

proof fn filter_twice(
  tied: [Totals],
  both: fn(Totals) -> Bool,
  first: fn(Totals) -> Bool,
  second: fn(Totals) -> Bool,
) {
  require every team in tied { both(team) == (first(team) and second(team)) }
  claim tied.filter(both) == tied.filter(first).filter(second)
}

proof fn no_team_is_lost(
  rows: [Row],
  next_rows: [Row],
  left: [Entry],
  best: [Int],
  tied: [Totals],
) {
  spec placed = rows.map(row => row.totals)
  spec ranked = next_rows.map(row => row.totals)
  spec moved = teams_of(left.filter(entry => entry.values == best))
  spec rest = teams_of(left.filter(entry => entry.values < best))

  require every entry in left { entry.values <= best }
  require is_permutation(placed + teams_of(left), tied), is_permutation(ranked, moved)

  claim is_permutation((rows + next_rows).map(row => row.totals) + rest, tied)

  best_and_rest(left, best)
}

// Rows that are rightly placed within one part of a split are rightly placed in the whole tie.
proof fn places_carry_over(
  rows: [Row],
  top: Int,
  split: Split,
  best: [Int],
  tied: [Totals],
  start: Int,
  matches: [Match],
  book: Rulebook,
) {
  spec next = next_start(tied, start, matches, book)
  spec still_tied = teams_of(split.entries.filter(entry => entry.values == best))
  spec above = split.entries.count(entry => entry.values > best)

  require deciding_step(tied, start, matches, book) == split.step, split.entries.size == tied.size
  require every at, entry in split.entries {
    entry.totals == tied[at] and entry.values == figures(split.step, tied[at], tied, matches, book)
  }

  require is_permutation(rows.map(row => row.totals), still_tied)
  require every row in rows {
    row.place == top + above + teams_above(row.totals, still_tied, next, matches, book)
  }

  claim every row in rows {
    row.place == top + teams_above(row.totals, tied, start, matches, book)
  }

  entries_match_teams(
    split.entries,
    tied,
    best,
    team => figures(split.step, team, tied, matches, book),
  )
  prove every team in still_tied {
    left_with(team, split.step, tied, matches, book) == still_tied
  }

  prove every team in still_tied {
    teams_above(team, tied, start, matches, book)
      == above + teams_above(team, still_tied, next, matches, book)
  }
}

proof fn numbering_carries_on(top: Int, rows: [Row], next_rows: [Row]) {
  require is_numbered_from(top, rows), is_numbered_from(top + rows.size, next_rows)
  claim is_numbered_from(top, rows + next_rows)
}

proof fn same_teams_have_same_step(
  tied: [Totals],
  relisted: [Totals],
  start: Int,
  matches: [Match],
  book: Rulebook,
) {
  require is_permutation(tied, relisted)
  claim every step: Step {
    every team: Totals {
      figures(step, team, tied, matches, book) == figures(step, team, relisted, matches, book)
    }
  }

  claim deciding_step(tied, start, matches, book) == deciding_step(relisted, start, matches, book)
  claim next_start(tied, start, matches, book) == next_start(relisted, start, matches, book)

  filter_same(matches, game => is_among(game, tied), game => is_among(game, relisted))

  prove every step: Step {
    separates(step, tied, matches, book) == separates(step, relisted, matches, book)
  }
}

proof fn same_table_in_any_order(
  rows: [Row],
  league: [Totals],
  relisted: [Totals],
  matches: [Match],
  book: Rulebook,
) {
  require is_table_of(rows, league, matches, book), is_permutation(league, relisted)
  claim is_table_of(rows, relisted, matches, book)

  prove every row in rows {
    teams_above(row.totals, league, 0, matches, book)
      == teams_above(row.totals, relisted, 0, matches, book)
  } by {
    team_order_is_ignored(row.totals, league, relisted, 0, matches, book)
  }
}

proof fn same_rule_decides(
  tied: [Totals],
  start: Int,
  rules: [Rule],
  matches: [Match],
  book: Rulebook,
) {
  require is_plain(book, rules), 0 <= start <= rules.size
  require every at in 0..start { not rule_separates(rules[at], tied, matches, book) }
  claim tiebreak.deciding_index(tied, start, matches, book)
    == rules.find_where(rule => rule_separates(rule, tied, matches, book))
  decreases rules.size - start

  rule = rules.get(start) else return
  if not rule_separates(rule, tied, matches, book) {
    same_rule_decides(tied, start + 1, rules, matches, book)
  }
}

proof fn one_rule_divides_alike(
  team: Totals,
  rule: Rule,
  tied: [Totals],
  matches: [Match],
  book: Rulebook,
) {
  spec step = Step.single(rule)
  spec ours = worth(rule, team, tied, matches, book)
  claim left_with(team, step, tied, matches, book)
    == tied.filter(other => worth(rule, other, tied, matches, book) == ours)
  claim tied.count(
    other => figures(step, other, tied, matches, book) > figures(step, team, tied, matches, book)
  ) == tied.count(other => worth(rule, other, tied, matches, book) > ours)

  prove every other: Totals {
    figures(step, other, tied, matches, book) == [worth(rule, other, tied, matches, book)]
  }
}
