// Files that are missing or can't be understood. A key's bad values are tested with its subject.
import server/scenarios
import ../main { Files, example, expect_refusal, files, refused }
import ./common { two_tiebreakers }

test "a mistake in a file is reported, with where it is" with scenarios {
  expect example.run("table", paths: "--matches x --rules rules.json")
    == refused("x: no such file or folder")
  expect example.run("table", paths: "--matches matches.csv --rules x")
    == refused("x: no such file or folder")
  bad_rules = `"draw": 4, "tiebreakers": []`
  expect Files { ..example, rules: "\{{bad_rules}}" }.run("table")
    == refused("rules.json: a draw can't be worth more than a win")
  expect files("Avon,Avon,1,0", bad_rules).run("table")
    == refused("matches.csv: line 2: a team can't play itself")
}

test "a file with no matches doesn't blank the scoreboard" with scenarios {
  contents = each("", "junk", "home,away,home_goals,away_goals\n")
  expect Files { ..example, matches: contents }.run("table")
    == refused("matches.csv: it lists no matches")
}

test "an unknown key is named, with the keys that are allowed" with scenarios {
  expect_refusal(
    two_tiebreakers + `, "qualifies": 1`,
    naming: `rules.json: line 1: "qualifies" isn't allowed here. A key must be win, draw, `
      + "tiebreakers, start_again, min_meetings, deductions, teams, fixture_limit or qualify.\n",
  )
}

test "a misspelt rule in a block is offered only the head-to-head rules" with scenarios {
  expect_refusal(
    `"tiebreakers": [["head_to_head_pts"]]`,
    naming: `rules.json: "tiebreakers[0][0]": must be head_to_head_points, `
      + "head_to_head_goal_difference, head_to_head_goals_scored, head_to_head_away_goals or "
      + "head_to_head_wins\n",
  )
}
