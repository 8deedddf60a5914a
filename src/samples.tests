// Helpers that several modules' tests share.
import ./season { Goals, Match, Score }

pub fn played(home: Str, home_goals: Goals, away_goals: Goals, away: Str) -> Match {
  Match { home, away, score: Score { home: home_goals, away: away_goals } }
}

pub fn unplayed(home: Str, away: Str) -> Match { Match { home, away, score: none } }
