// The options that say how ties are broken.
import server/scenarios
import ../main { expect_refusal, files, printed }
import ./common { run_group_e, top, uefa }

// Blocks

test "Euro 2024, group E, which Romania won on the mini-table of all four" with scenarios {
  expected = """
    As it stands: Slovakia 1-1 Romania

    Romania are 1st with 4 points. On goal difference in a mini-table of 4, Romania (+1) are ahead of Slovakia (0) and Ukraine (-2). On goals scored in a mini-table of 4, Romania (4) are ahead of Belgium (2).
    Belgium are 2nd with 4 points. On goal difference in a mini-table of 4, Belgium (+1) are ahead of Slovakia (0) and Ukraine (-2). On goals scored in a mini-table of 4, Belgium (2) are behind Romania (4).
    Slovakia are 3rd with 4 points. On goal difference in a mini-table of 4, Slovakia (0) are behind Belgium (+1) and Romania (+1) but ahead of Ukraine (-2).
    Ukraine are 4th with 4 points. On goal difference in a mini-table of 4, Ukraine (-2) are behind Belgium (+1), Romania (+1) and Slovakia (0).
    """
  expect run_group_e("Slovakia", "Romania", uefa, "captions --score 1-1") == printed(expected)
}

test "teams that a block leaves equal start again with their own mini-table" with scenarios {
  matches = """
    Avon,Brent,2,1
    Brent,Calder,1,0
    Calder,Avon,1,0
    Avon,Derwent,1,0
    Brent,Derwent,3,0
    Calder,Derwent,5,0
    """
  expected = """
    Avon are 1st with 6 points. On goals scored in a mini-table of 3, Avon (2) are ahead of Calder (1). On points in a mini-table of 2, Avon (3) are ahead of Brent (0).
    Brent are 2nd with 6 points. On goals scored in a mini-table of 3, Brent (2) are ahead of Calder (1). On points in a mini-table of 2, Brent (0) are behind Avon (3).
    Calder are 3rd with 6 points. On goals scored in a mini-table of 3, Calder (1) are behind Avon (2) and Brent (2).
    Derwent are 4th with 0 points.
    """
  expect files(matches, uefa).run("captions") == printed(expected)
}

test "a block is one or more head-to-head rules, and nothing else" with scenarios {
  entry = each(
    `["head_to_head_points", "goal_difference"]`,
    `["points"]`,
    `[]`,
    `[["head_to_head_points"]]`,
    `[null]`,
    `null`,
  )
  expect_refusal("\"tiebreakers\": [{entry}]", naming: "tiebreakers")
}

// start_again

test "teams that an overall rule leaves tied can go on without going back" with scenarios {
  matches = """
    Avon,Brent,1,0
    Brent,Calder,1,0
    Calder,Avon,1,0
    Avon,Derwent,1,0
    Brent,Derwent,2,1
    Calder,Derwent,3,0
    """
  expected = """
    Calder are 1st with 6 points. On overall goal difference, Calder (+3) are ahead of Avon (+1) and Brent (+1).
    Brent are 2nd with 6 points. On overall goal difference, Brent (+1) are behind Calder (+3). On overall goals scored, Brent (3) are ahead of Avon (2).
    Avon are 3rd with 6 points. On overall goal difference, Avon (+1) are behind Calder (+3). On overall goals scored, Avon (2) are behind Brent (3).
    Derwent are 4th with 0 points.
    """
  expect files(matches, uefa).run("captions") == printed(expected)
}

test "start_again has just two values" with scenarios {
  value = each(`"never"`, `"Always"`, "true", "null", `["always"]`)
  expect_refusal("\"tiebreakers\": [], \"start_again\": {value}", naming: "start_again")
}

// min_meetings

test "a mini-table waits for its meetings, the live one included, in each tie afresh"
    with scenarios {
  matches = """
    Avon,Brent,1,0
    Brent,Avon,,
    Brent,Derwent,3,0
    Calder,Derwent,5,0
    Derwent,Calder,0,0
    Avon,Derwent,0,1
    Derwent,Brent,2,0
    """
  expected = """
    As it stands: Brent 0-0 Avon

    Derwent are 1st with 7 points.
    Calder are 2nd with 4 points. A mini-table of 3 doesn't count yet. On overall goal difference, Calder (+5) are ahead of Avon (0) and Brent (0).
    Avon are 3rd with 4 points. A mini-table of 3 doesn't count yet. On overall goal difference, Avon (0) are behind Calder (+5). On points in a mini-table of 2, Avon (4) are ahead of Brent (1).
    Brent are 4th with 4 points. A mini-table of 3 doesn't count yet. On overall goal difference, Brent (0) are behind Calder (+5). On points in a mini-table of 2, Brent (1) are behind Avon (4).
    """
  keys = """
    "tiebreakers": [
      "head_to_head_points", "head_to_head_goal_difference", "goal_difference", "goals_scored"
    ],
    "min_meetings": 2
    """
  expect files(matches, keys).run("captions --home Brent --away Avon --score 0-0")
    == printed(expected)
}

test "a mini-table that was passed over is tried again on the teams left tied" with scenarios {
  matches = """
    A,B,1,0
    B,D,1,0
    D,A,1,0
    D,E,1,0
    C,E,5,0
    """
  expected = """
    D are 1st with 6 points. As it stands, they go through.
    C are 2nd with 3 points. A mini-table of 3 doesn't count yet. On overall goal difference, C (+5) are ahead of A (0) and B (0). As it stands, they go through.
    A are 3rd with 3 points. A mini-table of 3 doesn't count yet. On overall goal difference, A (0) are behind C (+5). On points in a mini-table of 2, A (3) are ahead of B (0). As it stands, they go through.
    B are 4th with 3 points. A mini-table of 3 doesn't count yet. On overall goal difference, B (0) are behind C (+5). On points in a mini-table of 2, B (0) are behind A (3). As it stands, they miss out.
    E are 5th with 0 points. As it stands, they miss out.
    """
  keys = top(3) + `, "min_meetings": 1, "start_again": "after_head_to_head"`
  expect files(matches, keys).run("captions") == printed(expected)
}

test "a mini-table is passed over again if the teams left tied haven't met either" with scenarios {
  matches = """
    Avon,Derwent,2,1
    Brent,Derwent,1,0
    Calder,Derwent,5,0
    Avon,Brent,,
    """
  expected = """
    Calder are 1st with 3 points. A mini-table of 3 doesn't count yet. On overall goal difference, Calder (+5) are ahead of Avon (+1) and Brent (+1).
    Avon are 2nd with 3 points. A mini-table of 3 doesn't count yet. On overall goal difference, Avon (+1) are behind Calder (+5). A mini-table of 2 doesn't count yet. On overall goals scored, Avon (2) are ahead of Brent (1).
    Brent are 3rd with 3 points. A mini-table of 3 doesn't count yet. On overall goal difference, Brent (+1) are behind Calder (+5). A mini-table of 2 doesn't count yet. On overall goals scored, Brent (1) are behind Avon (2).
    Derwent are 4th with 0 points.
    """
  keys = uefa + `, "min_meetings": 1`
  expect files(matches, keys).run("captions") == printed(expected)
}

test "teams don't go back to a mini-table that did count" with scenarios {
  matches = """
    Avon,Brent,1,0
    Brent,Calder,1,0
    Calder,Avon,,
    Avon,Derwent,1,0
    Brent,Derwent,2,1
    Calder,Derwent,3,0
    """
  expected = """
    As it stands: Calder 1-0 Avon

    Pos  Team     P  W  D  L  GF  GA  GD  Pts
      1  Calder   3  2  0  1   4   1  +3    6
      2  Brent    3  2  0  1   3   2  +1    6
      3  Avon     3  2  0  1   2   1  +1    6
      4  Derwent  3  0  0  3   1   6  -5    0
    """
  keys = uefa + `, "min_meetings": 1`
  expect files(matches, keys).run("table --home Calder --away Avon --score 1-0")
    == printed(expected)
}

test "min_meetings is a whole number of at least 1" with scenarios {
  value = each("0", "-1", "1.5", `"2"`, "true", "null")
  expect_refusal("\"tiebreakers\": [], \"min_meetings\": {value}", naming: "min_meetings")
}

// The options together

test "captions go by a block, start_again, min_meetings and deductions together" with scenarios {
  matches = """
    Avon,Calder,1,0
    Brent,Calder,1,0
    Avon,Brent,,
    """
  expected = """
    Avon are joint 1st with 3 points. A mini-table of 2 doesn't count yet. No rule separates them from Brent.
    Brent are joint 1st with 3 points. A mini-table of 2 doesn't count yet. No rule separates them from Avon.
    Calder are 3rd with -1 points, after a deduction of 1.
    """
  keys = uefa + `, "min_meetings": 1, "deductions": {"Calder": 1}`
  expect files(matches, keys).run("captions") == printed(expected)
}
