// A slow, plain league table, written from SPEC.md. It calls nothing of the program's but
// `team_key`, and adds up its own totals, so it checks the Python too.
import ./comparison { Verdict }
import ./rulebook { Rule, Rulebook, Step }
import ./season { Match, team_key }

pub fn deduction(team: Str, book: Rulebook) -> Int {
  for name, points in book.deductions {
    if team_key(name) == team_key(team) { return points }
  }

  0
}

// What a team has from its matches against `opponents`. It goes by the rule's name alone.
fn figure(team: Str, opponents: [Text], rule: Rule, matches: [Match], book: Rulebook) -> Int {
  var results = List<(Int, Int)>(), away_goals = 0
  for game in matches {
    score = game.score else continue
    if game.home == team and opponents.has(game.away) { results.push((score.home, score.away)) }
    if game.away == team and opponents.has(game.home) {
      results.push((score.away, score.home))
      away_goals += score.away
    }
  }

  wins = results.count(((ours, theirs)) => ours > theirs)
  draws = results.count(((ours, theirs)) => ours == theirs)
  lost = if rule.name == "points" { deduction(team, book) } else { 0 }
  match rule.name.trim_prefix("head_to_head_") {
    "points" => wins * book.win + draws * book.draw - lost
    "goal_difference" => results.sum(((ours, theirs)) => ours - theirs)
    "goals_scored" => results.sum(((ours, _)) => ours)
    "away_goals" => away_goals
    "wins" => wins
    else => panic("the model doesn't know this rule")
  }
}

fn opened_out(step: Step) -> List<Rule> {
  match step {
    :single(rule) => [rule]
    :block(rules) => rules
  }
}

fn have_met(teams: [Text], matches: [Match], times: Int) -> Bool {
  for at, team in teams {
    for rival in teams[..at] {
      between =
        matches.filter(game => [team, rival].has(game.home) and [team, rival].has(game.away))
      if between.count(game => game.score is not none) < times { return false }
    }
  }

  true
}

// Follows one team, dropping its rivals as the rules put them above or below it.
fn place(team: Str, everyone: [Text], matches: [Match], book: Rulebook) -> Int {
  steps = [Step.single(:points)] + book.tiebreakers
  var tied = copy everyone, above = 0, next = 0
  while next < steps.size {
    rules = opened_out(steps[next])
    is_mini = rules[0].name.starts_with("head_to_head")
    if is_mini and not have_met(tied, matches, book.min_meetings else 0) {
      next += 1
      continue
    }

    opponents = if is_mini { copy tied } else { copy everyone }
    size_before = tied.size
    for rule in rules {
      ours = figure(team, opponents, rule, matches, book)
      above += tied.count(rival => figure(rival, opponents, rule, matches, book) > ours)
      tied.retain(rival => figure(rival, opponents, rule, matches, book) == ours)
    }

    goes_back = is_mini or book.start_again == :always
    next = if tied.size < size_before and goes_back { 0 } else { next + 1 }
  }

  above + 1
}

// In the order that they first appear.
fn teams_in(matches: [Match]) -> List<Text> {
  Set.of(matches.flat_map(game => List<Text>() + [game.home, game.away])).keys()
}

// Each place and its team, from top to bottom.
pub fn places(matches: [Match], book: Rulebook) -> List<(Int, Text)> {
  everyone = teams_in(matches)
  everyone.map(team => (place(team, everyone, matches, book), team)).sorted()
}

pub fn season_total(team: Str, rule: Rule, matches: [Match], book: Rulebook) -> Int {
  figure(team, teams_in(matches), rule, matches, book)
}

// The old display's comparison, in which a head-to-head rule sees only these two teams.
fn beats(team: Text, rival: Text, matches: [Match], book: Rulebook) -> Bool {
  for rule in [Rule.points] + book.tiebreakers.flat_map(opened_out) {
    opponents: List<Text> = if rule.name.starts_with("head_to_head") {
      [team, rival]
    } else {
      teams_in(matches)
    }

    ours = figure(team, opponents, rule, matches, book)
    theirs = figure(rival, opponents, rule, matches, book)
    if ours != theirs { return ours > theirs }
  }

  false
}

// The old display's teams from top to bottom. Returns none if its comparisons contradict each
// other, as in a circle, since the order is then an accident of how Python sorts.
pub fn old_order(matches: [Match], supplied: Rulebook) -> List<Text>? {
  book = Rulebook { ..supplied, deductions: Map() }
  everyone = teams_in(matches)
  beaten_by = everyone.map(team => everyone.count(rival => beats(rival, team, matches, book)))
  for i, team in everyone {
    for j, rival in everyone {
      if beats(team, rival, matches, book) != (beaten_by[i] < beaten_by[j]) { return none }
    }
  }

  everyone.sorted_by(team => everyone.count(rival => beats(rival, team, matches, book)))
}

pub fn verdict(shown: [Text], matches: [Match], book: Rulebook) -> Verdict {
  proper = shown.map(team => place(team, teams_in(matches), matches, book))
  var found = Verdict.right
  for at, ours in proper {
    if proper[..at].any(higher => higher > ours) { return :out_of_order }
    if ours != at + 1 { found = :splits_level_teams }
  }

  found
}

// A team's row of the table from P to Pts, with one space between columns.
pub fn record(team: Str, matches: [Match], book: Rulebook) -> Text {
  var wins = 0, draws = 0, losses = 0, scored = 0, conceded = 0
  for game in matches.filter(each => each.home == team or each.away == team) {
    score = game.score else continue
    ours = if game.home == team { score.home } else { score.away }
    theirs = score.home + score.away - ours
    wins += Int(ours > theirs)
    draws += Int(ours == theirs)
    losses += Int(ours < theirs)
    scored += ours
    conceded += theirs
  }

  sign = if scored > conceded { "+" } else { "" }
  "{wins + draws + losses} {wins} {draws} {losses} {scored} {conceded} "
    + "{sign}{scored - conceded} {wins * book.win + draws * book.draw - deduction(team, book)}"
}

// Whether the list is the matches' teams, once each. The model knows no spelling but ASCII's case.
pub fn has_teams(matches: [Match], listed: [Text]) -> Bool {
  listed.map(team => team.lower_ascii()).sorted()
    == teams_in(matches).map(team => team.lower_ascii()).sorted()
}

// The most lines that have the same home team and the same away team.
pub fn most_repeats(matches: [Match]) -> Int {
  fixtures = matches.map(game => (game.home, game.away))
  fixtures.map(fixture => fixtures.count(other => other == fixture)).max() else 0
}
