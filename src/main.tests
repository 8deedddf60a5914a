// These tests run the real main, and the real Python, on a simulated machine.
import server/scenarios { CommandResult, run_command, write_file }
import ./old_display { OldModule, Totals }

const example_matches: [u8] = embed "../example/matches.csv"
const example_rules: [u8] = embed "../example/rules.json"
const inputs = "--matches matches.csv --rules rules.json"
const live_inputs = "{inputs} --home Calder --away Avon"

fn with_example(scene: fn()) {
  scenarios.run(main, autostart: false, () => {
    write_file("matches.csv", example_matches)
    write_file("rules.json", example_rules)
    scene()
  })
}

fn printed(lines: Str) -> CommandResult { CommandResult { stdout: "{lines}\n" } }

fn refused(message: Str) -> CommandResult {
  CommandResult { exit_code: 2, stderr: "standings: {message}\n" }
}

test "the table before kick-off" with scenarios {
  expected = """
    Pos  Team     P  W  D  L  GF  GA  GD  Pts
      1  Avon     2  2  0  0   3   0  +3    6
      2  Brent    3  2  0  1   5   3  +2    6
      3  Calder   2  1  0  1   1   2  -1    3
      4  Derwent  3  0  0  3   1   5  -4    0
    """
  with_example(() => { expect run_command("table {inputs}") == printed(expected) })
}

test "a mistake in a file is reported, with where it is" with scenarios {
  with_example(() => {
    expect run_command("table --matches x --rules rules.json")
      == refused("x: no such file or folder")
    expect run_command("table --matches matches.csv --rules x")
      == refused("x: no such file or folder")
    write_file("rules.json", `{"draw": 4, "tiebreakers": []}`)
    expect run_command("table {inputs}")
      == refused("rules.json: a draw can't be worth more than a win")
    write_file("matches.csv", "home,away,home_goals,away_goals\nAvon,Avon,1,0\n")
    expect run_command("table {inputs}") == refused("matches.csv: line 2: a team can't play itself")
  })
}

test "a file with no matches doesn't blank the scoreboard" with scenarios {
  contents = each("", "junk", "home,away,home_goals,away_goals\n")
  with_example(() => {
    write_file("matches.csv", contents)
    expect run_command("table {inputs}") == refused("matches.csv: it lists no matches")
  })
}

test "the live score can make a tie of three" with scenarios {
  expected = """
    As it stands: Calder 3-0 Avon

    Pos  Team     P  W  D  L  GF  GA  GD  Pts
      1  Calder   3  2  0  1   4   2  +2    6
      2  Brent    3  2  0  1   5   3  +2    6
      3  Avon     3  2  0  1   3   3   0    6
      4  Derwent  3  0  0  3   1   5  -4    0
    """
  with_example(() => {
    expect run_command("table {live_inputs} --score 3-0") == printed(expected)
  })
}

test "level teams share a marked place" with scenarios {
  expected = """
    As it stands: Calder 0-0 Avon

    Pos  Team    P  W  D  L  GF  GA  GD  Pts
     =1  Avon    1  0  1  0   0   0   0    1
     =1  Calder  1  0  1  0   0   0   0    1
      3  Brent   0  0  0  0   0   0   0    0
    """
  with_example(() => {
    write_file("matches.csv", "home,away,home_goals,away_goals\nCalder,Avon,,\nAvon,Brent,,\n")
    expect run_command("table {live_inputs}") == printed(expected)
  })
}

test "a live match that's wrong or half given is refused" with scenarios {
  (arguments, message) = each(
    ("--home Avon --away Brent", "Avon v Brent already has a score"),
    ("--home Calder", "--home and --away go together"),
    ("--score 1-0", "--score needs --home and --away"),
    ("--home Calder --away Avon --score 1", "a score such as 2-1"),
  )
  with_example(() => {
    result = run_command("table {inputs} {arguments}")
    expect result.exit_code == 2 and result.stdout == ""
    expect result.stderr.contains(message)
  })
}

test "captions come one to a line" with scenarios {
  expected = """
    As it stands: Calder 1-1 Avon

    Avon are 1st with 7 points.
    Brent are 2nd with 6 points.
    Calder are 3rd with 4 points.
    Derwent are 4th with 0 points.
    """
  with_example(() => {
    expect run_command("captions {live_inputs} --score 1-1") == printed(expected)
  })
}

test "compare lists each scoreline, and corrects the wrong ones" with scenarios {
  expected = """
    As it stands: Calder 1-0 Avon

    Score  Calder  Avon  Old display
    1-0    3rd     1st   right
    1-1    3rd     1st   right
    2-0    2nd     3rd   WRONG: out of order
    2-1    3rd     1st   right

    The old display would be wrong on 1 of 4 scorelines.

    Calder 2-0 Avon
      Shown 2nd, but Brent are 1st with 6 points. On overall goal difference, Brent (+2) are ahead of Avon (+1) and Calder (+1).
      Shown 3rd, but Calder are 2nd with 6 points. On overall goal difference, Calder (+1) are behind Brent (+2). On points in a mini-table of 2, Calder (3) are ahead of Avon (0).
      Shown 1st, but Avon are 3rd with 6 points. On overall goal difference, Avon (+1) are behind Brent (+2). On points in a mini-table of 2, Avon (0) are behind Calder (3).
    """
  with_example(() => {
    expect run_command("compare {live_inputs} --score 1-0 --more 1") == printed(expected)
  })
}

test "compare needs a live match, and scores that are in range" with scenarios {
  with_example(() => {
    expect run_command("compare {inputs}") == refused("compare needs --home and --away")
    expect run_command("compare {live_inputs} --score 9999-0")
      == refused("--score and --more add up to over 9999 goals")
  })
}

fn failed(message: Str) -> CommandResult {
  CommandResult { exit_code: 1, stderr: "standings: {message}\n" }
}

test "nothing is shown if the older module's totals fail" with scenarios {
  command = each("table", "captions", "compare")
  with_example(() => {
    OldModule.totals.answer_next(glue.LibraryError { message: "boom" })
    expect run_command("{command} {live_inputs}") == failed("the older module failed: boom")
  })
}

test "nothing is shown if the older module's totals list the wrong teams" with scenarios {
  command = each("table", "captions", "compare")
  with_example(() => {
    OldModule.totals.answer_next(["Avon", "Brent", "Calder"].map(team => Totals { team }))
    expect run_command("{command} {live_inputs}")
      == failed("the older module didn't list every team exactly once")
  })
}

test "compare shows nothing if the old order fails, even after a scoreline that worked"
    with scenarios {
  with_example(() => {
    OldModule.order.answer_next(["Avon", "Brent", "Calder", "Derwent"])
    OldModule.order.answer_next(glue.LibraryError { message: "boom" })
    expect run_command("compare {live_inputs}") == failed("the older module failed: boom")
  })
}

test "compare shows nothing if the old order lists the wrong teams" with scenarios {
  with_example(() => {
    OldModule.order.answer_next(["Avon", "Brent", "Calder", "Calder"])
    expect run_command("compare {live_inputs}")
      == failed("the older module didn't list every team exactly once")
  })
}
