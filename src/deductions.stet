// The points that the rules take away from teams.
import ./rulebook { Rule, Rulebook }
import ./season { Match }
import ./team_names { team_key }
import ./team_totals { Totals }
import ./tiebreak { is_among, worth }

pub type BadName = given_twice(Text, Text) | in_no_match(Text)

pub BadName is Shown {
  fn text(self) -> Text {
    match self {
      :given_twice(first, second) =>
        "a team is in the deductions twice, as \"{first}\" and \"{second}\""
      :in_no_match(name) => "\"{name}\" is in the deductions, but is in no match"
    }
  }
}

pub spec fn names_no_team_twice(book: Rulebook) -> Bool {
  book.deductions.keys().all_distinct(name => team_key(name))
}

// Refuses any deduction that `apply` would leave out.
pub fn check_names(book: Rulebook, matches: [Match]) {
  claim succeeds
    == (names_no_team_twice(book) and book.deductions.keys().all(name => {
      season.teams(matches).keys().any(team => team_key(team) == team_key(name))
    }))

  if book.deductions.is_empty() { return }
  playing = Set.of(season.teams(matches).keys().map(team => team_key(team)))
  names = book.deductions.keys()
  unknown = names.find_where(name => not playing.has(team_key(name)))

  // Of two mistakes, the crew is told of the one that comes first.
  if team_names.find_repeat(names[..unknown else names.size]) is some(repeat) {
    fail BadName.given_twice(names[repeat.first], names[repeat.second])
  }

  if unknown is some(at) { fail BadName.in_no_match(names[at]) }
}

// The team's totals with its deduction, however the rules spell its name, and no other change.
pub spec fn deducted(totals: Totals, book: Rulebook) -> Totals {
  given = book.deductions.entry_list()
  at = given.find_where(entry => team_key(entry.key) == team_key(totals.team))
    else return Totals { ..totals, points_deducted: 0 }

  Totals { ..totals, points_deducted: given[at].value }
}

pub fn apply(league: [Totals], book: Rulebook) -> List<Totals> {
  claim result == league.map(totals => deducted(totals, book))

  given = book.deductions.entry_list()
  keys = given.map(entry => team_key(entry.key))
  league.map(totals => {
    Totals {
      ..totals,
      points_deducted: keys.find(team_key(totals.team)).map(at => given[at].value) else 0,
    }
  })
}

// A team loses all of its own deduction, and nothing for any other team's.
pub proof fn team_loses_just_its_deduction(totals: Totals, book: Rulebook) {
  require names_no_team_twice(book)
  claim every entry in book.deductions.entry_list() {
    if team_key(entry.key) == team_key(totals.team) {
      deducted(totals, book).points() == totals.points_earned - entry.value
    }
  }

  claim if book.deductions.keys().all(name => team_key(name) != team_key(totals.team)) {
    deducted(totals, book).points() == totals.points_earned
  }
}

// By every rule but overall points, a team has what it would have if there were no deductions.
pub proof fn no_other_figure_changes(
  rule: Rule,
  totals: Totals,
  tied: [Totals],
  matches: [Match],
  book: Rulebook,
) {
  require rule is not :points

  spec after = tied.map(each => deducted(each, book))
  claim worth(rule, deducted(totals, book), after, matches, book)
    == worth(rule, totals, tied, matches, Rulebook { ..book, deductions: Map() })

  prove every game in matches { is_among(game, after) == is_among(game, tied) }
}
