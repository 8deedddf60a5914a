// The key `qualify`, which shows who goes through.
import server/scenarios
import ../main { expect_refusal, files, printed, refused }
import ../model
import ../season { Match, Score }
import ./common { run_group_e, top, uefa }
import ./generated { MatchDay, match_day }

const last_round = """
  Avon,Brent,2,0
  Calder,Derwent,1,0
  Avon,Calder,1,1
  Brent,Derwent,3,1
  Derwent,Avon,0,1
  Brent,Calder,,
  """

// Brent and Calder are level, behind Avon.
const level_for_second = "Avon,Derwent,2,0\nBrent,Calder,1,1"

// How many of a generated league's five teams may go through.
type FewPlaces = Int where 1 <= it <= 4

// What a command prints with that many teams going through, and what it prints without the key.
fn MatchDay.with_and_without(self, command: Str, qualify: Int) -> (List<Text>, List<Text>) {
  result = @run(command, "\"qualify\": {qualify}, ")
  expect result.exit_code == 0 and result.stderr == ""
  (result.stdout.lines().map(line => "{line}"), @run(command).stdout.lines().map(line => "{line}"))
}

// The values that are taken

test "qualify is a whole number of at least 1, and less than the number of teams" with scenarios {
  value = each("0", "-1", "2", "3", "99999999999999999999", "1.0", "1.5", `"1"`, "true", "null")
  expect_refusal("\"tiebreakers\": [], \"qualify\": {value}", naming: "qualify")
}

test "somebody has to go through, and somebody has to miss out" with scenarios {
  expect files(last_round, top(0)).run("captions")
    == refused(`rules.json: "qualify": must be at least 1`)
  expect files(last_round, top(4)).run("table")
    == refused(`rules.json: "qualify": must be less than the number of teams, which is 4`)
  expect files(last_round + "\nAvon,Eden,,", top(4)).run("table").exit_code == 0
}

// The line in the table

test "a line follows the teams that go through" with scenarios {
  expected = """
    As it stands: Ukraine 1-0 Belgium

    Pos  Team      P  W  D  L  GF  GA  GD  Pts
      1  Ukraine   3  2  0  1   3   4  -1    6
      2  Romania   3  1  1  1   4   3  +1    4
    ------------------------------------------
      3  Slovakia  3  1  1  1   3   3   0    4
      4  Belgium   3  1  0  2   2   2   0    3
    """
  expect run_group_e("Ukraine", "Belgium", uefa + `, "qualify": 2`, "table --score 1-0")
    == printed(expected)
}

test "the qualifying line needs no live match, and may leave out just one team" with scenarios {
  expected = """
    Pos  Team     P  W  D  L  GF  GA  GD  Pts
      1  Avon     3  2  1  0   4   1  +3    7
      2  Calder   2  1  1  0   2   1  +1    4
      3  Brent    2  1  0  1   3   3   0    3
    -----------------------------------------
      4  Derwent  3  0  0  3   1   5  -4    0
    """
  expect files(last_round, top(3)).run("table") == printed(expected)
}

test "the qualifying line goes by points after deductions, whose notes come last" with scenarios {
  expected = """
    As it stands: Brent 0-1 Calder

    Pos  Team     P  W  D  L  GF  GA  GD  Pts
      1  Calder   3  2  1  0   3   1  +2    7
    -----------------------------------------
      2  Avon     3  2  1  0   4   1  +3    3
      3  Brent    3  1  0  2   3   4  -1    3
      4  Derwent  3  0  0  3   1   5  -4    0

    Avon: 4 points deducted
    """
  keys = top(1) + `, "deductions": {"Avon": 4}`
  expect files(last_round, keys).run("table --home Brent --away Calder --score 0-1")
    == printed(expected)
}

test "the qualifying line is as long as the headings, whatever the names' characters"
    with scenarios {
  lines =
    files("東京ヴェルディ,Alavés,1,0", top(1)).run("table").stdout.lines().map(line => "{line}")
  expect lines[0] == "Pos  Team            P  W  D  L  GF  GA  GD  Pts"
  expect lines[2] == "-".repeat(48) and lines.size == 4
}

test "the qualifying line doesn't part level teams" with scenarios {
  expected = """
    Pos  Team     P  W  D  L  GF  GA  GD  Pts
      1  Avon     1  1  0  0   2   0  +2    3
    -----------------------------------------
     =2  Brent    1  0  1  0   1   1   0    1
     =2  Calder   1  0  1  0   1   1   0    1
      4  Derwent  1  0  0  1   0   2  -2   -1

    Undecided: 2 teams are level for 1 place
    Derwent: 1 point deducted
    """
  expect files(level_for_second, top(2) + `, "deductions": {"Derwent": 1}`).run("table")
    == printed(expected)
}

test "level teams that are all on one side of the qualifying line aren't undecided" with scenarios {
  qualify = each(1, 3)
  result = files(level_for_second, top(qualify)).run("table")
  expect result.stdout.lines().size == 6 and result.stdout.lines()[1 + qualify] == "-".repeat(41)
}

test "there's no qualifying line while nobody goes through, as before the first match"
    with scenarios {
  expected = """
    Pos  Team    P  W  D  L  GF  GA  GD  Pts
     =1  Avon    0  0  0  0   0   0   0    0
     =1  Brent   0  0  0  0   0   0   0    0
     =1  Calder  0  0  0  0   0   0   0    0

    Undecided: 3 teams are level for 2 places
    """
  expect files("Avon,Brent,,\nBrent,Calder,,", top(2)).run("table") == printed(expected)
}

// Captions and corrections

test "each caption says whether its team goes through" with scenarios {
  expected = """
    As it stands: Brent 2-1 Calder

    Avon are 1st with 7 points. As it stands, they go through.
    Brent are 2nd with 6 points. As it stands, they go through.
    Calder are 3rd with 4 points. As it stands, they miss out.
    Derwent are 4th with 0 points. As it stands, they miss out.
    """
  expect files(last_round, top(2)).run("captions --home Brent --away Calder --score 2-1")
    == printed(expected)
}

test "a caption says whether its team goes through after all its reasons" with scenarios {
  expected = """
    As it stands: Ukraine 0-0 Belgium

    Romania are 1st with 4 points. On goal difference in a mini-table of 4, Romania (+1) are ahead of Slovakia (0) and Ukraine (-2). On goals scored in a mini-table of 4, Romania (4) are ahead of Belgium (2). As it stands, they go through.
    Belgium are 2nd with 4 points. On goal difference in a mini-table of 4, Belgium (+1) are ahead of Slovakia (0) and Ukraine (-2). On goals scored in a mini-table of 4, Belgium (2) are behind Romania (4). As it stands, they go through.
    Slovakia are 3rd with 4 points. On goal difference in a mini-table of 4, Slovakia (0) are behind Belgium (+1) and Romania (+1) but ahead of Ukraine (-2). As it stands, they miss out.
    Ukraine are 4th with 4 points. On goal difference in a mini-table of 4, Ukraine (-2) are behind Belgium (+1), Romania (+1) and Slovakia (0). As it stands, they miss out.
    """
  expect run_group_e("Ukraine", "Belgium", uefa + `, "qualify": 2`, "captions --score 0-0")
    == printed(expected)
}

test "compare's corrections say whether each team goes through" with scenarios {
  expected = """
    As it stands: Ukraine 1-1 Belgium

    Score  Ukraine  Belgium  Old display
    1-1    4th      2nd      WRONG: out of order

    The old display would be wrong on 1 of 1 scoreline.

    Ukraine 1-1 Belgium
      Shown 2nd, but Romania are 1st with 4 points. On goal difference in a mini-table of 4, Romania (+1) are ahead of Slovakia (0) and Ukraine (-2). On goals scored in a mini-table of 4, Romania (4) are ahead of Belgium (3). As it stands, they go through.
      Shown 1st, but Belgium are 2nd with 4 points. On goal difference in a mini-table of 4, Belgium (+1) are ahead of Slovakia (0) and Ukraine (-2). On goals scored in a mini-table of 4, Belgium (3) are behind Romania (4). As it stands, they go through.
      Shown 4th, but Slovakia are 3rd with 4 points. On goal difference in a mini-table of 4, Slovakia (0) are behind Belgium (+1) and Romania (+1) but ahead of Ukraine (-2). As it stands, they miss out.
      Shown 3rd, but Ukraine are 4th with 4 points. On goal difference in a mini-table of 4, Ukraine (-2) are behind Belgium (+1), Romania (+1) and Slovakia (0). As it stands, they miss out.
    """
  expect run_group_e("Ukraine", "Belgium", uefa + `, "qualify": 2`, "compare --score 1-1 --more 0")
    == printed(expected)
}

test "a caption doesn't send one level team through and put another out" with scenarios {
  expected = """
    Avon are 1st with 3 points. As it stands, they go through.
    Brent are joint 2nd with 1 point. No rule separates them from Calder. As it stands, their qualification is undecided.
    Calder are joint 2nd with 1 point. No rule separates them from Brent. As it stands, their qualification is undecided.
    Derwent are 4th with 0 points. As it stands, they miss out.
    """
  expect files(level_for_second, top(2)).run("captions") == printed(expected)
}

// Against the model

test "qualify adds the model's line to the table and its sentences to the captions, and no more" (
  seed: u64,
  qualify: FewPlaces,
) with scenarios {
  day = match_day(seed)
  matches = day.ending(0, 0)
  endings = model.places(matches, day.book)
    .map(((_, team)) => model.prospects(team, qualify, matches, day.book))
  through = endings.count(ending => ending.contains("go through"))
  level = endings.count(ending => ending.contains("undecided"))
  (captions, plain_captions) = day.with_and_without("captions", qualify)
  expect captions
    == plain_captions[..2] + List.filled_by(5, at => "{plain_captions[2 + at]} {endings[at]}")

  // The scoreline and a blank line come before the headings, and any notes after the five rows.
  (grid, plain) = day.with_and_without("table", qualify)
  var expected = copy plain
  if level > 0 {
    if expected.size == 8 { expected.push("") }
    expected.insert(
      9,
      "Undecided: {level} teams are level for {(qualify - through).with_noun("place")}",
    )
  }

  if through > 0 {
    expected.insert(3 + through, "-".repeat(plain[2].char_count()))
  }

  expect grid == expected
}

test "qualify adds the sentence for each correction's own scoreline to compare, and no more" (
  seed: u64,
  qualify: FewPlaces,
) with scenarios {
  day = match_day(seed)
  (report, plain) = day.with_and_without("compare --more 1", qualify)
  var expected = List<Text>(), matches = List<Match>()
  for line in plain {
    words = line.words().list()
    if words is [_, middle, _] and Score.read(middle) is some(score) {
      matches = day.ending(score.home, score.away)
    }

    expected.push(match words {
      ["Shown", _, "but", team, ..] => "{line} {model.prospects(team, qualify, matches, day.book)}"
      else => line
    })
  }

  expect report == expected
}
