// Catches the slips in the matches that only the rules file can show up.
import ./live { LiveMatch }
import ./matches_file { Schedule }
import ./rulebook { FixtureLimit }
import ./season { Match, Score }
import ./team_names { has_one_spelling_each, team_key }

// A line of the matches that makes sense by itself, but that the rules don't allow.
pub type Slip =
  | unlisted(line: Int, name: Text)
  | over_limit(line: Int, home: Text, away: Text, limit: Int)

pub Slip is Shown {
  fn text(self) -> Text {
    match self {
      :unlisted(line, name) => "line {line}: \"{name}\" isn't among the teams in the rules"
      :over_limit(line, home, away, limit) =>
        "line {line}: {home} v {away} is listed more often than the fixture limit of {limit}"
    }
  }
}

// A mistake in the rules' own list of teams.
pub type BadList = has_twice(Text, Text) | has_no_match(Text)

pub BadList is Shown {
  fn text(self) -> Text {
    match self {
      :has_twice(first, second) => "a team is listed twice, as \"{first}\" and \"{second}\""
      :has_no_match(team) => "\"{team}\" is listed among the teams, but is in no match"
    }
  }
}

// Every name in the matches is a listed team's, and each listed team goes by exactly one of them.
pub spec fn has_listed_teams(matches: [Match], listed: [Text]) -> Bool {
  opaque
  matches.all(game => is_named_in(game.home, listed) and is_named_in(game.away, listed))
    and listed.all(team => matches.any(game => is_named_in(team, [game.home, game.away])))
    and has_one_spelling_each(matches)
}

spec fn is_named_in(name: Text, names: [Text]) -> Bool {
  names.any(other => team_key(other) == team_key(name))
}

// `standings` is proved to have each team of its matches once, so its table has the listed teams.
pub proof fn table_has_listed_teams(shown: [Text], matches: [Match], listed: [Text]) {
  require has_listed_teams(matches, listed), is_permutation(shown, season.teams(matches).keys())
  claim shown.all(name => is_named_in(name, listed))
    and listed.all(team => is_named_in(team, shown))
  claim shown.all_distinct(name => team_key(name))

  names = season.teams(matches).keys()
  prove every name: Text { shown.has(name) == names.has(name) }
  prove every name in shown { matches.any(game => game.home == name or game.away == name) }
  prove every game in matches { shown.has(game.home) and shown.has(game.away) }
  prove names.all_distinct(name => name)
  permutation_distinct(shown, names, name => name)
}

// `run` needs this for the scorelines of `compare`.
pub proof fn live_score_keeps_teams(game: LiveMatch, listed: [Text]) {
  claim every score: Score {
    if has_listed_teams(game.listed(), listed) { has_listed_teams(game.listed_with(score), listed) }
  }
}

pub fn check_listed_teams(schedule: Schedule, listed: [Text]) {
  claim succeeds
    == (listed.all_distinct(team => team_key(team)) and has_listed_teams(schedule.matches, listed))

  if team_names.find_repeat(listed) is some(repeat) {
    fail BadList.has_twice(listed[repeat.first], listed[repeat.second])
  }

  allowed = Set.of(listed.map(team => team_key(team)))
  prove every key: Text {
    allowed.has(key) == listed.any(team => team_key(team) == key)
  }

  names = season.teams(schedule.matches).keys()
  prove every name in names {
    schedule.matches.any(game => game.home == name or game.away == name)
  }

  prove every game in schedule.matches { names.has(game.home) and names.has(game.away) }
  if names.first_where(name => not allowed.has(team_key(name))) is some(name) {
    at = schedule.matches.find_where(game => game.home == name or game.away == name)
      else panic("every name is from a match")
    fail Slip.unlisted(schedule.lines[at], name)
  }

  prove every name in names { is_named_in(name, listed) }
  prove schedule.matches.all(
    game => is_named_in(game.home, listed) and is_named_in(game.away, listed)
  )
  playing = Set.of(names.map(name => team_key(name)))
  prove every game in schedule.matches {
    playing.has(team_key(game.home)) and playing.has(team_key(game.away))
  }

  if listed.first_where(team => not playing.has(team_key(team))) is some(team) {
    fail BadList.has_no_match(team)
  }
}

// How many of the matches have these teams at home and away, with a score or without.
spec fn times_listed(home: Text, away: Text, matches: [Match]) -> Int {
  matches.count(game => game.home == home and game.away == away)
}

pub spec fn is_within_limit(matches: [Match], limit: Int) -> Bool {
  every home: Text {
    every away: Text { times_listed(home, away, matches) <= limit }
  }
}

pub fn check_fixtures(schedule: Schedule, limit: FixtureLimit) {
  claim succeeds == is_within_limit(schedule.matches, limit)

  var times = Map<(Text, Text), Int>()
  for at, game in schedule.matches {
    invariant every home: Text {
      every away: Text {
        (times.get((home, away)) else 0) == times_listed(home, away, schedule.matches[..at])
      }
    }

    invariant is_within_limit(schedule.matches[..at], limit)

    edit so_far = times.get_or_insert((game.home, game.away), 0)
    if so_far == limit {
      fail Slip.over_limit(schedule.lines[at], game.home, game.away, limit)
    }

    so_far += 1
  }
}
