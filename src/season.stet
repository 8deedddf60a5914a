// A season's matches and their scores.

// No match comes near this. It keeps a season's totals from overflowing.
pub const max_goals = 9999

pub type Goals = Int where 0 <= it <= max_goals
pub data Score { home: Goals, away: Goals }

pub Score is Shown {
  fn text(self) -> Text { "{@home}-{@away}" }
}

pub Score is FromText {
  misfit = "must be a score such as 2-1"

  fn read(text: Str) -> Score? {
    (home, some(away)) = text.cut('-') else return none
    Score {
      home: try Goals.of(try home.parse_digits(10)),
      away: try Goals.of(try away.parse_digits(10)),
    }
  }
}

// A match that hasn't started has no score.
pub data Match { home: Text, away: Text, score: Score? }

// Every team that has a match, played or not.
pub fn teams(matches: [Match]) -> Set<Text> {
  claim every team: Text {
    result.has(team) == matches.any(game => game.home == team or game.away == team)
  }

  claim every game in matches { result.has(game.home) and result.has(game.away) }

  var names = Set<Text>()
  for game in matches {
    names.add(game.home)
    names.add(game.away)
  }

  names
}
