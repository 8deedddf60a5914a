// The keys `teams` and `fixture_limit`, which catch slips in the matches.
import json
import random
import server/scenarios
import ../main { files, printed, refused }
import ../model
import ../samples { Club, unplayed }
import ./common { two_tiebreakers }
import ./generated { match_day }

test "a misspelt name doesn't make a second team, if the teams are listed" with scenarios {
  command = each("table", "captions", "compare --home Brent --away Alaves")
  matches = "Alavés,Brent,1,0\nBrent,Alaves,,"
  keys = two_tiebreakers + `, "teams": ["Alavés", "Brent"]`
  expect files(matches, keys).run(command)
    == refused(`matches.csv: line 3: "Alaves" isn't among the teams in the rules`)
}

test "a mistake in the list of teams is refused, with the team's name" with scenarios {
  (teams, message) = each(
    (`["Avon", "Brent", "Calder"]`, `"Calder" is listed among the teams, but is in no match`),
    (`["Avon", "Brent", "AVON"]`, `a team is listed twice, as "Avon" and "AVON"`),
  )
  matches = "Avon,Brent,1,0"
  keys = "{two_tiebreakers}, \"teams\": {teams}"
  expect files(matches, keys).run("captions") == refused("rules.json: {message}")
}

test "the table keeps the matches' spelling, and not the list's" with scenarios {
  expected = """
    Pos  Team          P  W  D  L  GF  GA  GD  Pts
      1  KäPa          1  1  0  0   2   0  +2    3
      2  Queen's Park  0  0  0  0   0   0   0    0
      3  KaPa          1  0  0  1   0   2  -2    0
    """
  keys = two_tiebreakers + `, "teams": ["queen’s  park", "KAPA", "KäPa"]`
  expect files("KäPa,KaPa,2,0\nKaPa,Queen's Park,,", keys).run("table") == printed(expected)
}

test "a line that's pasted twice doesn't count twice, if there's a fixture limit" with scenarios {
  command = each("table", "captions")
  matches = "Avon,Brent,1,0\nAvon,Brent,1,0"
  keys = two_tiebreakers + `, "fixture_limit": 1`
  expect files(matches, keys).run(command)
    == refused("matches.csv: line 3: Avon v Brent is listed more often than the fixture limit of 1")
}

test "a fixture limit refuses a live match that's also listed with a score" with scenarios {
  command = each("table", "captions", "compare")
  matches = "Avon,Brent,,\nBrent,Calder,0,0\nAvon,Brent,2,1"
  keys = two_tiebreakers + `, "fixture_limit": 1`
  expect files(matches, keys).run("{command} --home Avon --away Brent")
    == refused("matches.csv: line 4: Avon v Brent is listed more often than the fixture limit of 1")
}

test "a fixture limit takes the return match as a different fixture" with scenarios {
  expected = """
    As it stands: Brent 2-0 Avon

    Pos  Team   P  W  D  L  GF  GA  GD  Pts
      1  Brent  2  1  0  1   2   1  +1    3
      2  Avon   2  1  0  1   1   2  -1    3
    """
  keys = two_tiebreakers + `, "teams": ["Brent", "Avon"], "fixture_limit": 1`
  command = "table --home Brent --away Avon --score 2-0"
  expect files("Avon,Brent,1,0\nBrent,Avon,,", keys).run(command) == printed(expected)
}

test "a fixture counts as often as the limit allows" with scenarios {
  matches = "Avon,Brent,1,0\nAvon,Brent,1,0\nBrent,Avon,,"
  keys = two_tiebreakers + `, "fixture_limit": 2`
  expect files(matches, keys).run("captions")
    == printed("Avon are 1st with 6 points.\nBrent are 2nd with 0 points.")
}

// A close-run league with up to two lines repeated, and each key either left out, right or a little
// wrong.
test "teams and fixture_limit refuse what the model does, and change no other answer" (seed: u64)
    with scenarios {
  var rng = random.new(seed), day = match_day(seed), keys = ""
  for _ in 0..rng.below(3) {
    again = day.matches[rng.below(day.matches.size)]
    day.matches.push(if rng.below(3) == 0 { unplayed(again.away, again.home) } else { again })
  }

  var teams = Club.all.map(club => club.name.upper_ascii())
  rng.shuffle(edit teams)
  match rng.below(8) {
    0 => _ = teams.pop()
    1 => teams.push("F")
    2 => teams.push("a")
    else => {}
  }

  has_list = rng.below(4) > 0
  limit = rng.below(4)
  if has_list { keys.add("\"teams\": {json.encode(teams)}, ") }
  if limit > 0 { keys.add("\"fixture_limit\": {limit}, ") }
  fits = (not has_list or model.has_teams(day.matches, teams))
    and (limit == 0 or model.most_repeats(day.matches) <= limit)

  for command in ["table --score 2-1", "captions", "compare --more 1"] {
    result = day.run(command, keys)
    if fits {
      expect result.exit_code == 0 and result == day.run(command)
    } else {
      expect result.exit_code == 2 and result.stdout == ""
    }
  }
}
