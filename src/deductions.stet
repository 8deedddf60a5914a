// The points that the rules take away from teams.
import ./old_display { Totals }
import ./rulebook { Rulebook }
import ./season { Match, team_key }

pub type BadName = given_twice(Text, Text) | in_no_match(Text)

pub BadName is Shown {
  fn text(self) -> Text {
    match self {
      :given_twice(first, second) =>
        "a team is in the deductions twice, as \"{first}\" and \"{second}\""
      :in_no_match(name) => "\"{name}\" is in the deductions, but is in no match"
    }
  }
}

// Refuses any deduction that `apply` would leave out.
pub fn check_names(book: Rulebook, matches: [Match]) {
  if book.deductions.is_empty() { return }
  playing = Set.of(season.teams(matches).keys().map(team => team_key(team)))
  var by_key = Map<Text, Text>()
  for name in book.deductions.keys() {
    key = team_key(name)
    if not playing.has(key) { fail BadName.in_no_match(name) }
    if by_key.get(key) is some(first) { fail BadName.given_twice(first, name) }
    by_key[key] = name
  }
}

// The team's totals with its deduction, however the rules spell its name, and no other change.
pub spec fn deducted(totals: Totals, book: Rulebook) -> Totals {
  given = book.deductions.entry_list()
  at = given.find_where(entry => team_key(entry.key) == team_key(totals.team))
    else return Totals { ..totals, points_deducted: 0 }

  Totals { ..totals, points_deducted: given[at].value }
}

pub fn apply(league: [Totals], book: Rulebook) -> List<Totals> {
  claim result == league.map(totals => deducted(totals, book))

  given = book.deductions.entry_list()
  keys = given.map(entry => team_key(entry.key))
  league.map(totals => {
    Totals {
      ..totals,
      points_deducted: keys.find(team_key(totals.team)).map(at => given[at].value) else 0,
    }
  })
}
