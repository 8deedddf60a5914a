// Lemmas for ranking.stet.
part of ranking

// With no value between `best` and `ceiling`, what's below the ceiling is the best and the rest.
proof fn take_best(entries: [Entry], left: [Entry], ceiling: Int, best: Int) {
  require left == entries.filter(entry => entry.value < ceiling)
  require best < ceiling, every entry in entries { entry.value <= best or entry.value >= ceiling }
  claim left.filter(entry => entry.value < best) == entries.filter(entry => entry.value < best)
  claim left.filter(entry => entry.value == best) == entries.filter(entry => entry.value == best)
  claim entries.count(entry => entry.value >= ceiling) == entries.count(entry => entry.value > best)
  claim entries.count(entry => entry.value >= best)
    == entries.count(entry => entry.value > best) + entries.count(entry => entry.value == best)
}

spec fn teams_of(entries: [Entry]) -> [Totals] { entries.map(entry => entry.totals) }

proof fn best_and_rest(left: [Entry], best: Int) {
  require every entry in left { entry.value <= best }
  claim is_permutation(
    teams_of(left.filter(entry => entry.value == best))
      + teams_of(left.filter(entry => entry.value < best)),
    teams_of(left),
  )

  permutation_partition(left, entry => entry.value == best, entry => entry.value < best)
  permutation_map(
    left.filter(entry => entry.value == best) + left.filter(entry => entry.value < best),
    left,
    entry => entry.totals,
  )
}

// Picking entries by their values is the same as picking their teams by `value_of`.
proof fn entries_match_teams(
  entries: [Entry],
  tied: [Totals],
  best: Int,
  value_of: fn(Totals) -> Int,
) {
  require entries.size == tied.size
  require every at, entry in entries {
    entry.totals == tied[at] and entry.value == value_of(tied[at])
  }

  claim teams_of(entries.filter(entry => entry.value == best))
    == tied.filter(team => value_of(team) == best)
  claim entries.count(entry => entry.value > best) == tied.count(team => value_of(team) > best)

  if tied.size > 0 {
    entries_match_teams(entries[..tied.size - 1], tied[..tied.size - 1], best, value_of)
  }
}

// Moving some teams from those that are left to the table neither loses nor repeats any.
proof fn move_to_table(
  placed: [Totals],
  left: [Totals],
  moved: [Totals],
  ranked: [Totals],
  rest: [Totals],
  tied: [Totals],
) {
  require is_permutation(placed + left, tied)
  require is_permutation(moved + rest, left), is_permutation(ranked, moved)
  claim is_permutation(placed + ranked + rest, tied)
}
