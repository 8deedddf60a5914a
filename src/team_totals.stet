// The season's figures that teams are ranked by. old_display.stet gets them from the older module,
// which knows nothing of deductions, and deductions.stet then fills in `points_deducted`.

// One team's season so far.
pub data Totals {
  team: Text,
  wins: Size = 0,
  draws: Size = 0,
  losses: Size = 0,
  goals_scored: Size = 0,
  goals_conceded: Size = 0,
  away_goals: Size = 0,
  points_earned: Size = 0,
  points_deducted: Size = 0,
}

pub fn Totals.points(self) -> Int { @points_earned - @points_deducted }

pub fn Totals.played(self) -> Int { @wins + @draws + @losses }

pub fn Totals.goal_difference(self) -> Int { @goals_scored - @goals_conceded }
