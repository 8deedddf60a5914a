// Generated match days, on which each command has to print what the model says. The tests of slips
// and of `qualify` use them too.
import random
import server/scenarios { CommandResult }
import ../main { files, keys_of }
import ../model
import ../old_display
import ../rulebook { Rulebook }
import ../samples { FewGoals, random_regulations, round_robin }
import ../season { Goals, Match, Score }

// A league, its rules, and which of its matches is the live one.
pub data MatchDay { matches: List<Match>, book: Rulebook, live_at: Int }

pub fn match_day(seed: u64) -> MatchDay {
  var rng = random.new(seed), matches = round_robin(seed)
  rng.shuffle(edit matches)
  live_at = rng.below(matches.size)
  for at, edit game in matches {
    if at == live_at or rng.below(4) == 0 { game.score = none }
  }

  MatchDay { matches, book: random_regulations(seed +% 1), live_at }
}

pub fn MatchDay.ending(self, home_goals: Goals, away_goals: Goals) -> List<Match> {
  var matches = copy @matches
  matches[@live_at].score = Score { home: home_goals, away: away_goals }
  matches
}

// Runs a command on the live match, with `keys` put at the start of the rules.
pub fn MatchDay.run(self, command: Str, keys: Str = "") -> CommandResult {
  lines = @matches.map(game => {
    goals = game.score.map(score => "{score.home},{score.away}") else ","
    "{game.home},{game.away},{goals}"
  })

  game = @matches[@live_at]
  files(lines.join("\n"), keys + keys_of(@book))
    .run("{command} --home {game.home} --away {game.away}")
}

// The lines that a command prints below its heading. Each has one space between its columns, and is
// cut off after its first sentence.
fn MatchDay.lines_printed(self, command: Str) -> List<Text> {
  result = @run(command)
  expect result.exit_code == 0 and result.stderr == ""
  result.stdout.lines()[1..]
    .filter(line => not line.is_empty())
    .map(line => { line.cut('.').0.words().list().join(" ") })
}

const ordinals: List<Text> = ["1st", "2nd", "3rd", "4th", "5th"]

fn is_shared(place: Int, places: [(Int, Text)]) -> Bool {
  places.count(((other, _)) => other == place) > 1
}

fn position_in(places: [(Int, Text)], team: Str) -> Text {
  (place, _) = places.first_where(((_, other)) => other == team) else panic("it's a team")
  if is_shared(place, places) { "joint {ordinals[place - 1]}" } else { ordinals[place - 1] }
}

fn first_sentence(team: Str, matches: [Match], book: Rulebook) -> Text {
  points = model.season_total(team, :points, matches, book).with_noun("point", "points")
  lost = model.deduction(team, book)
  after: Text = if lost > 0 { ", after a deduction of {lost}" } else { "" }
  "{team} are {position_in(model.places(matches, book), team)} with {points}{after}"
}

fn MatchDay.expected_comparison(self, now: Score, more: Int) -> List<Text> {
  Match { home, away, .. } = @matches[@live_at]
  var lines: List<Text> = ["Score {home} {away} Old display"], corrections = List<Text>(), wrong = 0
  var shows_wrong_points = false
  for home_goals in now.home..=now.home + more {
    for away_goals in now.away..=now.away + more {
      score = "{home_goals}-{away_goals}"
      matches = @ending(home_goals, away_goals)
      places = model.places(matches, @book)
      shown = model.old_order(matches, @book) else old_display.order(matches, @book)
      verdict = model.verdict(shown, matches, @book)
      lines.push("{score} {position_in(places, home)} {position_in(places, away)} {verdict.label}")
      for shown_totals in old_display.totals(matches, @book) {
        proper = model.season_total(shown_totals.team, :points, matches, @book)
        if shown_totals.points_earned != proper { shows_wrong_points = true }
      }

      if verdict is :right { continue }
      wrong += 1
      corrections.push("{home} {score} {away}")
      for (place, team) in places {
        at = shown.find(team) else panic("it's a team")
        if at + 1 != place {
          corrections.push("Shown {ordinals[at]}, but {first_sentence(team, matches, @book)}")
        }
      }
    }
  }

  tried = (lines.size - 1).with_noun("scoreline", "scorelines")
  lines.push("The old display would be wrong on {wrong} of {tried}")
  if shows_wrong_points { lines.push("That counts places only") }
  lines + corrections
}

test "table and captions print what the model says" (
  seed: u64,
  home_goals: FewGoals,
  away_goals: FewGoals,
) with scenarios {
  day = match_day(seed)
  matches = day.ending(home_goals, away_goals)
  places = model.places(matches, day.book)
  rows = places.map(((place, team)) => {
    mark = if is_shared(place, places) { "=" } else { "" }
    "{mark}{place} {team} {model.record(team, matches, day.book)}"
  })

  notes = places.filter(((_, team)) => model.deduction(team, day.book) > 0).map(((_, team)) => {
    "{team}: {model.deduction(team, day.book).with_noun("point")} deducted"
  })

  expect day.lines_printed("table --score {home_goals}-{away_goals}")[1..] == rows + notes
  expect day.lines_printed("captions --score {home_goals}-{away_goals}")
    == places.map(((_, team)) => first_sentence(team, matches, day.book))
}

test "compare prints what the model says" (
  seed: u64,
  home_goals: FewGoals,
  away_goals: FewGoals,
  more: FewGoals,
) with scenarios {
  day = match_day(seed)
  now = Score { home: home_goals, away: away_goals }
  expected = day.expected_comparison(now, more)
  expect day.lines_printed("compare --score {now} --more {more}") == expected
}
