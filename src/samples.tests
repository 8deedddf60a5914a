// Helpers that several modules' tests share.
import ./rulebook { Rulebook }
import ./season { Goals, Match, Score }

pub fn played(home: Str, home_goals: Goals, away_goals: Goals, away: Str) -> Match {
  Match { home, away, score: Score { home: home_goals, away: away_goals } }
}

pub fn unplayed(home: Str, away: Str) -> Match { Match { home, away, score: none } }

// Each team has won once and lost once. Their goal differences are A -3, B +1 and C +2.
pub fn circle() -> List<Match> {
  [played("A", 1, 0, "B"), played("B", 2, 0, "C"), played("C", 4, 0, "A")]
}

pub const usual_rules = Rulebook {
  tiebreakers: [
    :head_to_head_points,
    :head_to_head_goal_difference,
    :head_to_head_goals_scored,
    :goal_difference,
    :goals_scored,
  ],
}
