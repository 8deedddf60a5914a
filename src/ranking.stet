// Puts the whole league in order, by splitting each tie until no rule divides what's left.
import ./old_display { Totals }
import ./rulebook { Rulebook }
import ./season { Match }
import ./tiebreak { Split }

pub data Row {
  place: Int,  // Level teams share a place, as in 1, 2, 2, 4.
  totals: Totals,
  splits: List<Frozen<Split>>,  // Each split that the team went through, in order.
}

// The table from top to bottom.
pub fn standings(matches: [Match], book: Rulebook) -> List<Row> {
  rank(old_display.totals(matches, book), matches, book, top: 1, splits: [])
}

// Ranks the teams that `splits` have left tied for the places from `top` down.
fn rank(
  tied: [Totals],
  matches: [Match],
  book: Rulebook,
  top: Int,
  splits: [Frozen<Split>],
) -> List<Row> {
  split = tiebreak.first_split(tied, matches, book)
    else return tied.map(totals => Row { place: top, totals, splits })

  splits_so_far = splits + [Frozen.of(split)]
  var rows = List<Row>(), left = copy split.entries
  while left.map(entry => entry.value).max() is some(best) {
    still_tied = left.filter(entry => entry.value == best).map(entry => entry.totals)
    rows.append(rank(still_tied, matches, book, top + rows.size, splits_so_far))
    left.retain(entry => entry.value < best)
  }

  rows
}

// The other teams that share this row's place.
pub fn Row.level_with(self, rows: [Row]) -> List<Text> {
  rows
    .filter(row => row.place == @place and row.totals.team != @totals.team)
    .map(row => row.totals.team)
}
