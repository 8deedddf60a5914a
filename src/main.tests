// Runs the real main, and the real Python, on a simulated machine. The tests that use these helpers
// are in end_to_end/, in a file for each subject.
import json
import server/scenarios { CommandResult, run_command, write_file }
import ./rulebook { Rulebook }

// What the crew's two files hold.
pub data Files { matches: Text, rules: Text }

const example_matches: [u8] = embed "../example/matches.csv"
const example_rules: [u8] = embed "../example/rules.json"

// The files in example/, where Calder v Avon is still to be played.
pub const example = Files {
  matches: example_matches.utf8_lossy(),
  rules: example_rules.utf8_lossy(),
}

pub const example_live = "--home Calder --away Avon"

// The files that have these lines of matches below the header, and these keys in the rules.
pub fn files(lines: Str, keys: Str) -> Files {
  Files { matches: "home,away,home_goals,away_goals\n{lines}\n", rules: "\{{keys}}" }
}

// Runs a command on a new machine that has these files, as matches.csv and rules.json.
pub fn Files.run(
  self,
  command: Str,
  paths: Str = "--matches matches.csv --rules rules.json",
) -> CommandResult {
  var result: CommandResult? = none
  scenarios.run(main, autostart: false, () => {
    write_file("matches.csv", @matches)
    write_file("rules.json", @rules)
    result = run_command("{command} {paths}")
  })

  result else panic("the scene has run")
}

// The keys that make up these rules.
pub fn keys_of(book: Rulebook) -> Text {
  written = json.encode(book)
  written[1..written.size - 1]
}

pub fn printed(lines: Str) -> CommandResult { CommandResult { stdout: "{lines}\n" } }

pub fn refused(message: Str) -> CommandResult {
  CommandResult { exit_code: 2, stderr: "standings: {message}\n" }
}

// Every command refuses rules with these keys, in a message that has `naming` in it.
pub fn expect_refusal(keys: Str, naming: Str) {
  command = each("table", "captions", "compare --home Brent --away Avon")
  result = files("Avon,Brent,1,0\nBrent,Avon,,", keys).run(command)
  expect result.exit_code == 2 and result.stdout == ""
  expect result.stderr.contains(naming)
}
