// Names that differ only in the style of their quotes or dashes.
import server/scenarios
import ../main { files, printed, refused }
import ../samples
import ./common { top, two_tiebreakers }

test "another style of quote doesn't make a second team" with scenarios {
  name = each("Avon ‚B‘", `Avon "B"`)
  matches = "Avon 'B',Calder,1,0\nBrent,Calder,3,0\nCalder,{samples.quoted_cell(name)},0,1"
  expect files(matches, top(1)).run("table") == refused(
    "matches.csv: line 4: \"{name}\" differs from the earlier \"Avon 'B'\" "
      + "only in case, typography or hidden characters"
  )
}

test "the options and the rules find a team by any style of quote or dash" with scenarios {
  expected = """
    As it stands: Avon 'B' 1-0 Saint-Ouen

    Avon 'B' are 1st with 2 points, after a deduction of 1.
    Saint-Ouen are 2nd with 0 points.
    """
  keys = two_tiebreakers
    + `, "teams": ["Avon \u2033B\u2033", "Saint\u2015Ouen"], "deductions": {"Avon \u05f4B\u05f4": 1}`
  command = "captions --home 'Avon ‚B‘' --away Saint\u{5be}Ouen --score 1-0"
  expect files("Avon 'B',Saint-Ouen,,", keys).run(command) == printed(expected)
}
