{
  "tiebreakers": [
    ["head_to_head_points", "head_to_head_goal_difference", "head_to_head_goals_scored"],
    "goal_difference",
    "goals_scored"
  ],
  "start_again": "after_head_to_head"
}
