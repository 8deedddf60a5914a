{
  "teams": ["Avon", "Brent", "Calder", "Derwent"],
  "fixture_limit": 1,
  "win": 3,
  "draw": 1,
  "tiebreakers": [
    "head_to_head_points",
    "head_to_head_goal_difference",
    "head_to_head_goals_scored",
    "goal_difference",
    "goals_scored"
  ]
}
