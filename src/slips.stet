// Catches the slips in the matches that only the rules file can show up.
import ./season { Match, team_key }

// Every name in the matches is a listed team's, and each listed team goes by exactly one of them.
pub spec fn has_listed_teams(matches: [Match], listed: [Text]) -> Bool {
  matches.all(game => is_among(game.home, listed) and is_among(game.away, listed))
    and listed.all(team => matches.any(game => is_among(team, [game.home, game.away])))
    and season.has_one_spelling_each(matches)
}

spec fn is_among(name: Text, names: [Text]) -> Bool {
  names.any(other => team_key(other) == team_key(name))
}

// `standings` is proved to have each team of its matches once, so its table has the listed teams.
pub proof fn table_has_listed_teams(shown: [Text], matches: [Match], listed: [Text]) {
  require has_listed_teams(matches, listed), is_permutation(shown, season.teams(matches).keys())
  claim shown.all(name => is_among(name, listed)) and listed.all(team => is_among(team, shown))
  claim shown.all_distinct(name => team_key(name))

  names = season.teams(matches).keys()
  prove every name: Text { shown.has(name) == names.has(name) }
  prove every name in shown { matches.any(game => game.home == name or game.away == name) }
  prove every game in matches { shown.has(game.home) and shown.has(game.away) }
  prove names.all_distinct(name => name)
  permutation_distinct(shown, names, name => name)
}
