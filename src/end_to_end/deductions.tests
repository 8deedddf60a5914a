// The key `deductions`, in each command.
import server/scenarios
import ../main { Files, example, example_live, expect_refusal, files, printed }
import ./common { two_tiebreakers, uefa }

test "the table has points after deductions, and a note in its own order and spelling"
    with scenarios {
  matches = """
    Avon,Brent,1,0
    Avon,Calder,1,0
    Brent,Calder,4,0
    """
  expected = """
    Pos  Team    P  W  D  L  GF  GA  GD  Pts
      1  Avon    2  2  0  0   2   0  +2    3
      2  Brent   2  1  0  1   4   1  +3    3
      3  Calder  2  0  0  2   0   5  -5   -1

    Avon: 3 points deducted
    Calder: 1 point deducted
    """
  keys = two_tiebreakers + `, "deductions": {"calder": 1, "AVON": 3}`
  expect files(matches, keys).run("table") == printed(expected)
}

test "a team with no result can lose the largest deduction, in any spelling that --home takes"
    with scenarios {
  matches = "Queen's Park,Brent,,"
  keys = `"tiebreakers": [], "deductions": {" queen’s  park": 9999}`
  league = files(matches, keys)
  expect league.run("table").stdout.ends_with(" -9999\n\nQueen's Park: 9,999 points deducted\n")
  expect league.run("captions").stdout
    .ends_with("Queen's Park are 2nd with -9,999 points, after a deduction of 9,999.\n")
}

test "compare reports the places that the old display gets wrong for ignoring a deduction"
    with scenarios {
  matches = """
    Avon,Calder,2,0
    Calder,Brent,0,0
    Brent,Avon,,
    """
  expected = """
    As it stands: Brent 0-0 Avon

    Score  Brent  Avon  Old display
    0-0    1st    2nd   WRONG: out of order
    0-1    2nd    1st   right
    1-0    1st    3rd   WRONG: out of order
    1-1    1st    2nd   WRONG: out of order

    The old display would be wrong on 3 of 4 scorelines.
    That counts places only. It also shows too many points for any team with a deduction.

    Brent 0-0 Avon
      Shown 2nd, but Brent are 1st with 2 points.
      Shown 1st, but Avon are 2nd with 1 point, after a deduction of 3. On points in a mini-table of 2, Avon (3) are ahead of Calder (0).

    Brent 1-0 Avon
      Shown 3rd, but Calder are 2nd with 1 point.
      Shown 2nd, but Avon are 3rd with 0 points, after a deduction of 3.

    Brent 1-1 Avon
      Shown 2nd, but Brent are 1st with 2 points.
      Shown 1st, but Avon are 2nd with 1 point, after a deduction of 3. On points in a mini-table of 2, Avon (3) are ahead of Calder (0).
    """
  keys = uefa + `, "min_meetings": 1, "deductions": {"Avon": 3}`
  expect files(matches, keys).run("compare --home Brent --away Avon --score 0-0 --more 1")
    == printed(expected)
}

test "compare warns of wrong points if there's a deduction, even one that moves nobody"
    with scenarios {
  report = """
    As it stands: Calder 0-1 Avon

    Score  Calder  Avon  Old display
    0-1    3rd     1st   right

    The old display would be wrong on 0 of 1 scoreline.
    """
  (deducted, warning) = each(
    (
      `{"Avon": 1}`,
      "\nThat counts places only. It also shows too many points for any team with a deduction.",
    ),
    (`{}`, ""),
  )
  rules = example.rules.replace(`{`, "\{\"deductions\": {deducted},")
  expect Files { ..example, rules }.run("compare {example_live} --score 0-1 --more 0")
    == printed(report + warning)
}

test "deductions are whole numbers from 1 to 9999, by name" with scenarios {
  value = each(
    `{"Avon": 0}`,
    `{"Avon": -3}`,
    `{"Avon": 10000}`,
    `{"Avon": 1.5}`,
    `{"Avon": "3"}`,
    `{"Avon": null}`,
    `[]`,
    `[["Avon", 3]]`,
    `3`,
    `null`,
  )
  expect_refusal("\"tiebreakers\": [], \"deductions\": {value}", naming: "deductions")
}

test "a deduction for no team, or for one team twice, is refused by name" with scenarios {
  (value, message) = each(
    (`{"Avon": 1, "Calder": 1}`, `"Calder" is in the deductions, but is in no match`),
    (`{"Avon": 1, " AVON": 1}`, `a team is in the deductions twice, as "Avon" and " AVON"`),
    (`{"Avon": 1, "Avon": 2}`, `"deductions.Avon": appears twice`),
    (`{"Real Alavés": 1, "Real Alavés": 1}`, `Real Alavés`),
  )
  expect_refusal("\"tiebreakers\": [], \"deductions\": {value}", naming: message)
}

test "of several bad names in the deductions, the first is the one that's refused" with scenarios {
  (value, message) = each(
    (`{"Avon": 1, "Calder": 1, "AVON": 1}`, `"Calder" is in the deductions, but is in no match`),
    (`{"Calder": 1, "CALDER": 1}`, `"Calder" is in the deductions, but is in no match`),
    (`{"Avon": 1, "AVON": 1, "Calder": 1}`, `twice, as "Avon" and "AVON"`),
    (`{"Avon": 1, "Brent": 1, "BRENT": 1, "AVON": 1}`, `twice, as "Brent" and "BRENT"`),
  )
  expect_refusal("\"tiebreakers\": [], \"deductions\": {value}", naming: message)
}
