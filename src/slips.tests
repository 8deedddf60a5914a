fn schedule_of(lines: Str) -> Schedule {
  matches_file.parse("home,away,home_goals,away_goals\n{lines}")
}

test "a name that isn't listed is refused at its first line, at home or away" {
  line = each("Alaves,Brent,,", "Brent,Alaves,0,0")
  schedule = schedule_of("Alavés,Brent,1,0\n\n{line}\n{line}")
  expect check_listed_teams(schedule, ["Alavés", "Brent"]) fails Slip.unlisted(4, "Alaves")
}

test "an empty list lets no team in" {
  expect check_listed_teams(schedule_of("Avon,Brent,,"), []) fails Slip.unlisted(2, "Avon")
}

test "a listed team needs a match, but not a result" {
  expect check_listed_teams(schedule_of("Avon,Brent,,"), ["Brent", "Avon"]) succeeds
  expect check_listed_teams(schedule_of("Avon,Brent,,"), [
    "Avon", "Calder", "Brent",
  ]) fails BadList.has_no_match("Calder")
  expect check_listed_teams(schedule_of("Avon,Brent,,"), [
    "Avon", "Brent", " ",
  ]) fails BadList.has_no_match(" ")
}

test "a team may be listed in any spelling that --home takes, but only once" {
  (name, listed) = each(
    ("Avon", "Avon"),
    ("Beşiktaş", "BEŞİKTAŞ"),
    ("Queen's Park", " queen’s  park"),
    ("Av\u{ad}on", "Avon"),
  )
  schedule = schedule_of("{name},Brent,,")
  expect check_listed_teams(schedule, [listed, "Brent"]) succeeds
  expect check_listed_teams(schedule, [name, "Brent", listed]) fails BadList.has_twice(name, listed)
}

test "a fixture is refused at the first line that's one too many" {
  // Lines 2, 6, 7 and 8 are one fixture, and lines 3 and 5 are its return match.
  schedule = schedule_of("A,B,1,0\nB,A,,\nA,C,,\nB,A,0,0\nA,B,,\n A ,B,2,2\nA,B,1,0")
  (limit, line, home, away) = each((1, 5, "B", "A"), (2, 7, "A", "B"), (3, 8, "A", "B"))
  expect check_fixtures(schedule, limit) fails Slip.over_limit(line, home, away, limit)
  expect check_fixtures(schedule, 4) succeeds
}
