{
  "tiebreakers": ["head_to_head_points", "head_to_head_goal_difference", "goal_difference"],
  "qualify": 2
}
