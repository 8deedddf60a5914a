// The rules and the leagues that several subjects' tests share. Rules are given as their keys.
import server/scenarios { CommandResult }
import ../main { files }

pub const two_tiebreakers = `"tiebreakers": ["head_to_head_points", "goal_difference"]`

// Rules under which that many teams go through.
pub fn top(qualify: Int) -> Text { "{two_tiebreakers}, \"qualify\": {qualify}" }

pub const uefa = """
  "tiebreakers": [
    ["head_to_head_points", "head_to_head_goal_difference", "head_to_head_goals_scored"],
    "goal_difference",
    "goals_scored"
  ],
  "start_again": "after_head_to_head"
  """

// Euro 2024's Group E, where all four teams finished with 4 points.
const group_e = """
  Romania,Ukraine,3,0
  Belgium,Slovakia,0,1
  Slovakia,Ukraine,1,2
  Belgium,Romania,2,0
  Slovakia,Romania,1,1
  Ukraine,Belgium,0,0
  """

// Runs a command on Group E as if the match between these two teams were still live.
pub fn run_group_e(home: Str, away: Str, keys: Str, command: Str) -> CommandResult {
  fixture = "{home},{away},"
  lines =
    group_e.lines().map(line => if line.starts_with(fixture) { "{fixture}," } else { "{line}" })
  files(lines.join("\n"), keys).run("{command} --home {home} --away {away}")
}
