// Lemmas for tiebreak.stet.
part of tiebreak

proof fn meetings_are_in_mini_league(tied: [Totals], matches: [Match], book: Rulebook) {
  spec mini_league = matches.filter(game => is_among(game, tied))
  claim have_all_met(tied, mini_league, book) == have_all_met(tied, matches, book)
}
