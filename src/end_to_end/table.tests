// What `table` and `captions` print, with and without a live match.
import server/scenarios
import ../main { example, example_live, files, keys_of, printed }
import ../samples { usual_rules }

test "with no live match, the table has just the results so far" with scenarios {
  expected = """
    Pos  Team     P  W  D  L  GF  GA  GD  Pts
      1  Avon     2  2  0  0   3   0  +3    6
      2  Brent    3  2  0  1   5   3  +2    6
      3  Calder   2  1  0  1   1   2  -1    3
      4  Derwent  3  0  0  3   1   5  -4    0
    """
  expect example.run("table") == printed(expected)
}

test "the live score can make a tie of three" with scenarios {
  expected = """
    As it stands: Calder 3-0 Avon

    Pos  Team     P  W  D  L  GF  GA  GD  Pts
      1  Calder   3  2  0  1   4   2  +2    6
      2  Brent    3  2  0  1   5   3  +2    6
      3  Avon     3  2  0  1   3   3   0    6
      4  Derwent  3  0  0  3   1   5  -4    0
    """
  expect example.run("table {example_live} --score 3-0") == printed(expected)
}

test "level teams share a marked place" with scenarios {
  expected = """
    As it stands: Calder 0-0 Avon

    Pos  Team    P  W  D  L  GF  GA  GD  Pts
     =1  Avon    1  0  1  0   0   0   0    1
     =1  Calder  1  0  1  0   0   0   0    1
      3  Brent   0  0  0  0   0   0   0    0
    """
  expect files("Calder,Avon,,\nAvon,Brent,,", keys_of(usual_rules)).run("table {example_live}")
    == printed(expected)
}

test "captions come one to a line" with scenarios {
  expected = """
    As it stands: Calder 1-1 Avon

    Avon are 1st with 7 points.
    Brent are 2nd with 6 points.
    Calder are 3rd with 4 points.
    Derwent are 4th with 0 points.
    """
  expect example.run("captions {example_live} --score 1-1") == printed(expected)
}

test "a live match that's wrong or half given is refused" with scenarios {
  (arguments, message) = each(
    ("--home Avon --away Brent", "Avon v Brent already has a score"),
    ("--home Avon --away Calder", "Avon v Calder is listed with home and away the other way round"),
    ("--home Calder --away Eden", "Calder v Eden isn't in the file of matches"),
    ("--home Calder", "--home and --away go together"),
    ("--score 1-0", "--score needs --home and --away"),
    ("--home Calder --away Avon --score 1", "a score such as 2-1"),
  )
  result = example.run("table {arguments}")
  expect result.exit_code == 2 and result.stdout == ""
  expect result.stderr.contains(message)
}
