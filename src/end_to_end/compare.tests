// What `compare` prints, and the scores that it tries.
import server/scenarios
import ../main { example, example_live, files, printed, refused }
import ../old_display { OldModule }

test "compare lists each scoreline, and corrects the wrong ones" with scenarios {
  expected = """
    As it stands: Calder 1-0 Avon

    Score  Calder  Avon  Old display
    1-0    3rd     1st   right
    1-1    3rd     1st   right
    2-0    2nd     3rd   WRONG: out of order
    2-1    3rd     1st   right

    The old display would be wrong on 1 of 4 scorelines.

    Calder 2-0 Avon
      Shown 2nd, but Brent are 1st with 6 points. On overall goal difference, Brent (+2) are ahead of Avon (+1) and Calder (+1).
      Shown 3rd, but Calder are 2nd with 6 points. On overall goal difference, Calder (+1) are behind Brent (+2). On points in a mini-table of 2, Calder (3) are ahead of Avon (0).
      Shown 1st, but Avon are 3rd with 6 points. On overall goal difference, Avon (+1) are behind Brent (+2). On points in a mini-table of 2, Avon (0) are behind Calder (3).
    """
  expect example.run("compare {example_live} --score 1-0 --more 1") == printed(expected)
}

test "compare goes by the supplied points" with scenarios {
  // Brent's two draws put them first only if a draw is worth more than half of a win.
  matches = """
    Avon,Calder,1,0
    Brent,Calder,0,0
    Brent,Derwent,,
    """
  (points, line) = each(
    (`"win": 3, "draw": 1`, "0-0    2nd    3rd      right"),
    (`"win": 3, "draw": 2`, "0-0    1st    3rd      right"),
    (`"win": 1, "draw": 1`, "0-0    1st    3rd      right"),
  )
  keys = points + `, "tiebreakers": ["goal_difference"]`
  result = files(matches, keys).run("compare --home Brent --away Derwent --more 0")
  expect result.stdout.lines()[3] == line
}

test "compare needs a live match, and scores that are in range" with scenarios {
  expect example.run("compare") == refused("compare needs --home and --away")
  expect example.run("compare {example_live} --score 9999-0")
    == refused("--score and --more add up to over 9999 goals")
}

test "compare refuses more than 20 further goals, and gives the limit" with scenarios {
  more = each("21", "333", "10000", "99999999999999999999")
  result = example.run("compare {example_live} --more {more}")
  expect result.exit_code == 2 and result.stdout == ""
  expect result.stderr.contains("0 to 20")
  expect OldModule.order never called
}

test "compare takes up to 20 further goals, as its help says" with scenarios {
  expect example.run("compare {example_live} --more 20").stdout.contains(" of 441 scorelines.")
  expect example.run("compare --help", paths: "").stdout.contains("(0 to 20) (3 by default)")
}
