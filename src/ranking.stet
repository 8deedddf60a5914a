// Puts the whole league in order, by splitting each tie until no rule divides what's left.
import ./deductions { deducted }
import ./meetings { have_all_met, times_met }
import ./old_display { OldModule }
import ./rulebook { Rule, Rulebook, Step }
import ./season { Match }
import ./team_totals { Totals }
import ./tiebreak {
  Entry, Split, Tie, deciding_step, figures, is_among, next_start, separates, step_at, worth,
}

part guarantees, guarantees/nothing_passed_over, guarantees/plain_rules, proofs/ranking

pub data Row {
  place: Int,  // Level teams share a place, as in 1, 2, 2, 4.
  totals: Totals,
  ties: List<Frozen<Tie>>,  // Each tie that the team was in, from the whole league down.
}

// The teams that a step leaves tied with this one, which is among them.
pub spec fn left_with(
  team: Totals,
  step: Step,
  tied: [Totals],
  matches: [Match],
  book: Rulebook,
) -> [Totals] {
  tied.filter(
    other => figures(step, other, tied, matches, book) == figures(step, team, tied, matches, book)
  )
}

// How many of the tied teams finish above this one: those that the deciding step puts above it, and
// those that finish above it among the teams that are still tied with it.
pub spec fn teams_above(
  team: Totals,
  tied: [Totals],
  start: Int,
  matches: [Match],
  book: Rulebook,
) -> Int {
  decreases tied.size

  step = deciding_step(tied, start, matches, book) else return 0
  next = next_start(tied, start, matches, book)
  tied.count(
    other => figures(step, other, tied, matches, book) > figures(step, team, tied, matches, book)
  ) + teams_above(team, left_with(team, step, tied, matches, book), next, matches, book)
}

// The rows have the league's totals, and each team has the place that the rules give it.
pub spec fn is_table_of(rows: [Row], league: [Totals], matches: [Match], book: Rulebook) -> Bool {
  is_permutation(rows.map(row => row.totals), league) and every row in rows {
    row.place == 1 + teams_above(row.totals, league, 0, matches, book)
  }
}

// Each row has the next place in turn, or shares that of the row above, as in 1, 2, 2, 4.
pub spec fn is_numbered_from(top: Int, rows: [Row]) -> Bool {
  every at, row in rows {
    row.place == top + at or (at > 0 and row.place == rows[at - 1].place)
  }
}

// The table from top to bottom.
pub fn standings(matches: [Match], book: Rulebook) -> List<Row> {
  // Every team appears exactly once.
  claim if succeeds {
    is_permutation(result.map(row => row.totals.team), season.teams(matches).keys())
  }

  claim if succeeds { result.all_distinct(row => row.totals.team) }

  // The totals are the older module's, for these matches and these rules, less deductions.
  claim if succeeds {
    any OldModule.totals(given, rules) returned league {
      given == matches
        and rules.are_from(book)
        and is_table_of(result, league.map(each => deducted(each, book)), matches, book)
    }
  }

  claim if succeeds { is_numbered_from(1, result) }

  totals = deductions.apply(old_display.totals(matches, book), book)
  rows = rank(totals, 0, matches, book, top: 1, earlier: [])
  proof permutation_map(rows.map(row => row.totals), totals, each => each.team)
  prove rows.map(row => row.totals).map(each => each.team) == rows.map(row => row.totals.team)
  proof permutation_distinct(rows.map(row => row.totals), totals, each => each.team)
  prove every league: List<Totals> {
    if is_permutation(totals, league) { is_table_of(rows, league, matches, book) }
  } by {
    same_table_in_any_order(rows, totals, league, matches, book)
  }

  rows
}

// Ranks the teams that are tied for the places from `top` down, by the steps from `start` on.
fn rank(
  tied: [Totals],
  start: Int,
  matches: [Match],
  book: Rulebook,
  top: Int,
  earlier: [Frozen<Tie>],
) -> List<Row> {
  claim is_permutation(result.map(row => row.totals), tied)
  claim every row in result {
    row.place == top + teams_above(row.totals, tied, start, matches, book)
  }

  claim is_numbered_from(top, result)

  tie = Frozen.of(tiebreak.examine(tied, start, matches, book))
  ties = earlier + [tie]
  split = tie.split else return tied.map(totals => Row { place: top, totals, ties })
  var rows = List<Row>(), left = copy split.entries

  // The entries still to rank are those below the ceiling, so it has to start above the best.
  // Adding any item does that, since a list is greater than a shorter one that it begins with.
  spec var ceiling: [Int] = (left.map(entry => entry.values).max() else []) + [0]
  while left.map(entry => entry.values).max() is some(best) {
    invariant left == split.entries.filter(entry => entry.values < ceiling)
    invariant rows.size == split.entries.count(entry => entry.values >= ceiling)
    invariant is_permutation(rows.map(row => row.totals) + left.map(entry => entry.totals), tied)
    invariant every row in rows {
      row.place == top + teams_above(row.totals, tied, start, matches, book)
    }

    invariant is_numbered_from(top, rows)

    still_tied = left.filter(entry => entry.values == best).map(entry => entry.totals)
    next_rows = rank(still_tied, split.next_start, matches, book, top + rows.size, ties)
    proof take_best(split.entries, left, ceiling, best)
    proof no_team_is_lost(rows, next_rows, left, best, tied)
    proof places_carry_over(next_rows, top, split, best, tied, start, matches, book)
    proof numbering_carries_on(top, rows, next_rows)
    rows.append(next_rows)
    left.retain(entry => entry.values < best)
    spec ceiling = best
  }

  rows
}

// The other teams that share this row's place.
pub fn Row.level_with(self, rows: [Row]) -> List<Text> {
  claim every team: Text {
    result.has(team)
      == (team != @totals.team
        and any row in rows { row.totals.team == team and row.place == @place })
  }

  rows
    .filter(row => row.place == @place and row.totals.team != @totals.team)
    .map(row => row.totals.team)
}
