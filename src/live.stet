// The match that's being played in the stadium.
import ./season { Match, Score }
import ./team_names { team_key }

// One of a season's unplayed matches. It keeps its position among the others, because the old
// display depends on their order.
pub type LiveMatch {
  pub readonly home: Text,
  pub readonly away: Text,
  earlier: List<Match>,
  later: List<Match>,
}

// The season's matches as the file lists them, with no score for this one.
pub spec fn LiveMatch.listed(self) -> [Match] {
  @earlier + [Match { home: @home, away: @away, score: none }] + @later
}

// Its index among them.
pub spec fn LiveMatch.index(self) -> Int { @earlier.size }

// The score goes into this match, and every other match stays as and where it was.
pub spec fn LiveMatch.listed_with(self, score: Score) -> [Match] {
  @listed().with_item_at(@index(), Match { ..@listed()[@index()], score })
}

pub table Refusal | message: Str {
  already_played  | "already has a score in the file of matches"
  other_way_round | "is listed with home and away the other way round"
  not_listed      | "isn't in the file of matches"
}

fn is_between(game: Match, home: Str, away: Str) -> Bool {
  team_key(game.home) == team_key(home) and team_key(game.away) == team_key(away)
}

// The match has to be listed with no score, so that a slip can't add a team or count a match twice.
pub fn LiveMatch.find(matches: [Match], home: Str, away: Str) -> LiveMatch {
  // This doesn't call `is_between`, so that a slip there can't change the claims too.
  spec first_unplayed = matches.find_where(game => {
    game.score is none
      and team_key(game.home) == team_key(home)
      and team_key(game.away) == team_key(away)
  })

  claim succeeds == (first_unplayed is not none)
  claim if succeeds {
    result.listed() == matches and result.index() == first_unplayed
  }

  at = matches.find_where(game => game.score is none and is_between(game, home, away)) else {
    if matches.any(game => is_between(game, home, away)) { fail Refusal.already_played }
    if matches.any(game => is_between(game, away, home)) { fail Refusal.other_way_round }
    fail Refusal.not_listed
  }

  found = matches[at]
  LiveMatch { home: found.home, away: found.away, earlier: matches[..at], later: matches[at + 1..] }
}

// The season's matches, if this one ended with `score`.
pub fn LiveMatch.season_at(self, score: Score) -> List<Match> {
  claim result == @listed_with(score)

  @earlier + [Match { home: @home, away: @away, score }] + @later
}

pub fn LiveMatch.scoreline(self, score: Score) -> Text { "{@home} {score} {@away}" }
