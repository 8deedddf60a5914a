// Lemmas for tiebreak.stet.
part of tiebreak

proof fn meetings_are_in_mini_league(tied: [Totals], matches: [Match], book: Rulebook) {
  spec mini_league = matches.filter(game => is_among(game, tied))
  claim have_all_met(tied, mini_league, book) == have_all_met(tied, matches, book)

  prove every first in tied {
    every second in tied {
      times_met(first.team, second.team, mini_league) == times_met(first.team, second.team, matches)
    }
  } by {
    pair_meets_in_mini_league(first, second, tied, matches)
  }
}

proof fn pair_meets_in_mini_league(
  first: Totals,
  second: Totals,
  tied: [Totals],
  matches: [Match],
) {
  require tied.has(first), tied.has(second)
  claim times_met(first.team, second.team, matches.filter(game => is_among(game, tied)))
    == times_met(first.team, second.team, matches)

  if matches.size > 0 {
    pair_meets_in_mini_league(first, second, tied, matches[..matches.size - 1])
  }
}
