// Puts the whole league in order, by splitting each tie until no rule divides what's left.
import ./old_display { Totals }
import ./rulebook { Rule, Rulebook }
import ./season { Match }
import ./tiebreak { Entry, Split, deciding_rule, separates, worth }

part proofs/ranking

pub data Row {
  place: Int,  // Level teams share a place, as in 1, 2, 2, 4.
  totals: Totals,
  splits: List<Frozen<Split>>,  // Each split that the team went through, in order.
}

// The teams that a rule leaves tied with this one, which is among them.
pub spec fn left_with(
  team: Totals,
  rule: Rule,
  tied: [Totals],
  matches: [Match],
  book: Rulebook,
) -> [Totals] {
  tied.filter(
    other => worth(rule, other, tied, matches, book) == worth(rule, team, tied, matches, book)
  )
}

// How many of the tied teams finish above this one: those that the deciding rule puts above it, and
// those that finish above it when the rules start again on the teams that are still tied with it.
pub spec fn teams_above(team: Totals, tied: [Totals], matches: [Match], book: Rulebook) -> Int {
  decreases tied.size

  rule = deciding_rule(tied, matches, book) else return 0
  tied.count(
    other => worth(rule, other, tied, matches, book) > worth(rule, team, tied, matches, book)
  ) + teams_above(team, left_with(team, rule, tied, matches, book), matches, book)
}

// The table from top to bottom.
pub fn standings(matches: [Match], book: Rulebook) -> List<Row> {
  // Every team appears exactly once.
  claim if succeeds {
    is_permutation(result.map(row => row.totals.team), season.teams(matches).keys())
  }

  // The table has the older module's totals, and each team has the place that the rules give it.
  claim if succeeds {
    any old_display.totals(_, _) returned league {
      is_permutation(result.map(row => row.totals), league) and every row in result {
        row.place == 1 + teams_above(row.totals, league, matches, book)
      }
    }
  }

  totals = old_display.totals(matches, book)
  rows = rank(totals, matches, book, top: 1, splits: [])
  proof permutation_map(rows.map(row => row.totals), totals, each => each.team)
  prove rows.map(row => row.totals).map(each => each.team) == rows.map(row => row.totals.team)
  rows
}

// Ranks the teams that `splits` have left tied for the places from `top` down.
fn rank(
  tied: [Totals],
  matches: [Match],
  book: Rulebook,
  top: Int,
  splits: [Frozen<Split>],
) -> List<Row> {
  claim is_permutation(result.map(row => row.totals), tied)
  claim every row in result {
    row.place == top + teams_above(row.totals, tied, matches, book)
  }

  split = tiebreak.first_split(tied, matches, book)
    else return tied.map(totals => Row { place: top, totals, splits })

  splits_so_far = splits + [Frozen.of(split)]
  var rows = List<Row>(), left = copy split.entries
  spec var ceiling = (left.map(entry => entry.value).max() else 0) + 1
  while left.map(entry => entry.value).max() is some(best) {
    invariant left == split.entries.filter(entry => entry.value < ceiling)
    invariant rows.size == split.entries.count(entry => entry.value >= ceiling)
    invariant is_permutation(rows.map(row => row.totals) + left.map(entry => entry.totals), tied)
    invariant every row in rows {
      row.place == top + teams_above(row.totals, tied, matches, book)
    }

    proof take_best(split.entries, left, ceiling, best)
    proof best_and_rest(left, best)
    proof entries_match_teams(
      split.entries,
      tied,
      best,
      team => worth(split.rule, team, tied, matches, book),
    )
    still_tied = left.filter(entry => entry.value == best).map(entry => entry.totals)
    prove every team in still_tied { worth(split.rule, team, tied, matches, book) == best }
    prove every team in still_tied {
      left_with(team, split.rule, tied, matches, book) == still_tied
    }

    prove every team in still_tied {
      teams_above(team, tied, matches, book)
        == rows.size + teams_above(team, still_tied, matches, book)
    }

    next_rows = rank(still_tied, matches, book, top + rows.size, splits_so_far)
    prove every at, row in next_rows {
      next_rows.map(each => each.totals)[at] == row.totals and still_tied.has(row.totals)
    }

    prove every row in next_rows {
      row.place == top + teams_above(row.totals, tied, matches, book)
    }

    proof move_to_table(
      rows.map(row => row.totals),
      teams_of(left),
      still_tied,
      next_rows.map(row => row.totals),
      teams_of(left.filter(entry => entry.value < best)),
      tied,
    )
    prove (rows + next_rows).map(row => row.totals)
      == rows.map(row => row.totals) + next_rows.map(row => row.totals)
    rows.append(next_rows)
    left.retain(entry => entry.value < best)
    spec ceiling = best
  }

  rows
}

// The other teams that share this row's place.
pub fn Row.level_with(self, rows: [Row]) -> List<Text> {
  rows
    .filter(row => row.place == @place and row.totals.team != @totals.team)
    .map(row => row.totals.team)
}

// Given the same totals, the order of the matches never affects a team's place.
pub proof fn match_order_is_ignored(
  team: Totals,
  tied: [Totals],
  matches: [Match],
  shuffled: [Match],
  book: Rulebook,
) {
  require is_permutation(matches, shuffled)
  claim teams_above(team, tied, matches, book) == teams_above(team, tied, shuffled, book)
  decreases tied.size

  prove every rule: Rule {
    every other: Totals {
      worth(rule, other, tied, matches, book) == worth(rule, other, tied, shuffled, book)
    }
  }

  prove every rule: Rule {
    separates(rule, tied, matches, book) == separates(rule, tied, shuffled, book)
  }

  prove deciding_rule(tied, matches, book) == deciding_rule(tied, shuffled, book)

  rule = deciding_rule(tied, matches, book) else return
  equal_values_divide_alike(
    team,
    tied,
    other => worth(rule, other, tied, matches, book),
    other => worth(rule, other, tied, shuffled, book),
  )
  match_order_is_ignored(team, left_with(team, rule, tied, matches, book), matches, shuffled, book)
}

// No tiebreaker can lift a team level with, or above, one that has more points.
pub proof fn points_come_first(
  leader: Totals,
  chaser: Totals,
  league: [Totals],
  matches: [Match],
  book: Rulebook,
) {
  require league.has(leader), league.has(chaser), leader.points > chaser.points
  claim teams_above(leader, league, matches, book) < teams_above(chaser, league, matches, book)

  better_finishes_above(leader, chaser, :points, league, matches, book)
}

pub spec fn sharing_place(
  team: Totals,
  tied: [Totals],
  matches: [Match],
  book: Rulebook,
) -> [Totals] {
  tied.filter(
    other => teams_above(other, tied, matches, book) == teams_above(team, tied, matches, book)
  )
}

// No rule separates the teams that share a place.
pub proof fn level_teams_are_inseparable(
  team: Totals,
  tied: [Totals],
  matches: [Match],
  book: Rulebook,
) {
  require tied.has(team)
  claim deciding_rule(sharing_place(team, tied, matches, book), matches, book) is none
  decreases tied.size

  rule = deciding_rule(tied, matches, book) else {
    prove sharing_place(team, tied, matches, book) == tied
    return
  }

  still_tied = left_with(team, rule, tied, matches, book)
  place_is_shared_within_tie(team, rule, tied, matches, book)
  level_teams_are_inseparable(team, still_tied, matches, book)
}
