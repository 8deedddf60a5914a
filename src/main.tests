// These tests run the real main, and the real Python, on a simulated machine.
import server/scenarios { CommandResult, run_command, write_file }

const example_matches: [u8] = embed "../example/matches.csv"
const example_rules: [u8] = embed "../example/rules.json"
const inputs = "--matches matches.csv --rules rules.json"

fn with_example(scene: fn()) {
  scenarios.run(main, autostart: false, () => {
    write_file("matches.csv", example_matches)
    write_file("rules.json", example_rules)
    scene()
  })
}

fn printed(lines: Str) -> CommandResult { CommandResult { stdout: "{lines}\n" } }

fn refused(message: Str) -> CommandResult {
  CommandResult { exit_code: 2, stderr: "standings: {message}\n" }
}

test "the table before kick-off" with scenarios {
  expected = """
    Pos  Team     P  W  D  L  GF  GA  GD  Pts
      1  Avon     2  2  0  0   3   0  +3    6
      2  Brent    3  2  0  1   5   3  +2    6
      3  Calder   2  1  0  1   1   2  -1    3
      4  Derwent  3  0  0  3   1   5  -4    0
    """
  with_example(() => { expect run_command("table {inputs}") == printed(expected) })
}

test "a mistake in a file is reported, with where it is" with scenarios {
  with_example(() => {
    expect run_command("table --matches x --rules rules.json")
      == refused("x: no such file or folder")
    write_file("rules.json", `{"draw": 4, "tiebreakers": []}`)
    expect run_command("table {inputs}")
      == refused("rules.json: a draw can't be worth more than a win")
    write_file("matches.csv", "home,away,home_goals,away_goals\nAvon,Avon,1,0\n")
    expect run_command("table {inputs}") == refused("matches.csv: line 2: a team can't play itself")
  })
}
