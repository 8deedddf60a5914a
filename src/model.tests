// A slow, plain league table, written from the rules in README.md and NOTES.md. It calls nothing of
// the program's but `team_key`, and adds up its own totals, so it checks the Python too. Keep it
// apart from the code that it checks, however alike they look.
import ./comparison { Verdict }
import ./rulebook { Rule, Rulebook, Step }
import ./season { Match }
import ./team_names { team_key }

pub fn deduction(team: Str, book: Rulebook) -> Int {
  for name, points in book.deductions {
    if team_key(name) == team_key(team) { return points }
  }

  0
}

// What a team has from its matches against `opponents`. It goes by the rule's name alone.
fn figure(team: Str, opponents: [Text], rule: Rule, matches: [Match], book: Rulebook) -> Int {
  var results = List<(Int, Int)>(), away_goals = 0
  for game in matches {
    score = game.score else continue
    if game.home == team and opponents.has(game.away) { results.push((score.home, score.away)) }
    if game.away == team and opponents.has(game.home) {
      results.push((score.away, score.home))
      away_goals += score.away
    }
  }

  wins = results.count(((ours, theirs)) => ours > theirs)
  draws = results.count(((ours, theirs)) => ours == theirs)
  lost = if rule.name == "points" { deduction(team, book) } else { 0 }
  match rule.name.trim_prefix("head_to_head_") {
    "points" => wins * book.win + draws * book.draw - lost
    "goal_difference" => results.sum(((ours, theirs)) => ours - theirs)
    "goals_scored" => results.sum(((ours, _)) => ours)
    "away_goals" => away_goals
    "wins" => wins
    else => panic("the model doesn't know this rule")
  }
}

fn opened_out(step: Step) -> List<Rule> {
  match step {
    :single(rule) => [rule]
    :block(rules) => rules
  }
}

fn have_met(teams: [Text], matches: [Match], times: Int) -> Bool {
  for at, team in teams {
    for rival in teams[..at] {
      between =
        matches.filter(game => [team, rival].has(game.home) and [team, rival].has(game.away))
      if between.count(game => game.score is not none) < times { return false }
    }
  }

  true
}

// Such as "A, B and C". The model's leagues are too small for a list to be counted.
fn in_words(names: [Text]) -> Text {
  (most, last) = (names[..names.size - 1], names[names.size - 1])
  if most.is_empty() { last } else { "{most.join(", ")} and {last}" }
}

// What a caption says of one rule, given the figures of the teams that were still equal.
fn sentence(team: Str, ours: Int, rule: Rule, table_size: Int, figures: [(Text, Int)]) -> Text {
  var own = "", above = List<Text>(), below = List<Text>()
  for (name, value) in figures.sorted_by(((name, value)) => (-value, name[..])) {
    sign = if rule.name.ends_with("difference") and value > 0 { "+" } else { "" }
    shown = "{name} ({sign}{value})"
    if name == team { own = shown }
    if value > ours { above.push(shown) }
    if value < ours { below.push(shown) }
  }

  var sides = List<Text>()
  if above.size > 0 { sides.push("behind {in_words(above)}") }
  if below.size > 0 { sides.push("ahead of {in_words(below)}") }
  if sides.is_empty() { return "" }
  words = rule.name.replace("_", " ")
  basis: Text = match words.strip_prefix("head to head ") {
    some(rest) => "{rest} in a mini-table of {table_size}"
    none => "overall {words}"
  }

  " On {basis}, {own} are {sides.join(" but ")}."
}

// Follows one team, dropping its rivals as the rules put them above or below it. Returns its place,
// and what its caption says after the first sentence.
fn follow(team: Str, everyone: [Text], matches: [Match], book: Rulebook) -> (Int, Text) {
  steps = [Step.single(:points)] + book.tiebreakers
  var tied = copy everyone, above = 0, next = 0, said = ""

  // Whether the tie that the team is in now has passed over a mini-table.
  var has_passed_over = false
  while next < steps.size {
    rules = opened_out(steps[next])
    is_mini = rules[0].name.starts_with("head_to_head")
    if is_mini and not have_met(tied, matches, book.min_meetings else 0) {
      if not has_passed_over { said.add(" A mini-table of {tied.size} doesn't count yet.") }
      has_passed_over = true
      next += 1
      continue
    }

    opponents = if is_mini { copy tied } else { copy everyone }
    size_before = tied.size
    for rule in rules {
      ours = figure(team, opponents, rule, matches, book)
      figures = tied.map(each => (each, figure(each, opponents, rule, matches, book)))
      if next > 0 { said.add(sentence(team, ours, rule, size_before, figures)) }
      above += tied.count(rival => figure(rival, opponents, rule, matches, book) > ours)
      tied.retain(rival => figure(rival, opponents, rule, matches, book) == ours)
    }

    goes_back = is_mini or book.start_again == :always or has_passed_over
    if tied.size < size_before { has_passed_over = false }
    next = if tied.size < size_before and goes_back { 0 } else { next + 1 }
  }

  level = tied.filter(rival => rival != team)
  if level.size > 0 {
    said.add(" No rule separates them from {in_words(level.sorted())}.")
  }

  (above + 1, said)
}

fn place(team: Str, everyone: [Text], matches: [Match], book: Rulebook) -> Int {
  follow(team, everyone, matches, book).0
}

pub fn reasons(team: Str, matches: [Match], book: Rulebook) -> Text {
  follow(team, teams_in(matches), matches, book).1
}

// In the order that they first appear.
fn teams_in(matches: [Match]) -> List<Text> {
  Set.of(matches.flat_map(game => List<Text>() + [game.home, game.away])).keys()
}

// Each place and its team, from top to bottom.
pub fn places(matches: [Match], book: Rulebook) -> List<(Int, Text)> {
  everyone = teams_in(matches)
  everyone.map(team => (place(team, everyone, matches, book), team)).sorted()
}

pub fn season_total(team: Str, rule: Rule, matches: [Match], book: Rulebook) -> Int {
  figure(team, teams_in(matches), rule, matches, book)
}

// The old display's comparison, in which a head-to-head rule sees only these two teams.
fn beats(team: Text, rival: Text, matches: [Match], book: Rulebook) -> Bool {
  for rule in [Rule.points] + book.tiebreakers.flat_map(opened_out) {
    opponents: List<Text> = if rule.name.starts_with("head_to_head") {
      [team, rival]
    } else {
      teams_in(matches)
    }

    ours = figure(team, opponents, rule, matches, book)
    theirs = figure(rival, opponents, rule, matches, book)
    if ours != theirs { return ours > theirs }
  }

  false
}

// The old display's teams from top to bottom. Returns none if its comparisons contradict each
// other, as in a circle, since the order is then an accident of how Python sorts.
pub fn old_order(matches: [Match], supplied: Rulebook) -> List<Text>? {
  book = Rulebook { ..supplied, deductions: Map() }
  everyone = teams_in(matches)
  beaten_by = everyone.map(team => everyone.count(rival => beats(rival, team, matches, book)))
  for i, team in everyone {
    for j, rival in everyone {
      if beats(team, rival, matches, book) != (beaten_by[i] < beaten_by[j]) { return none }
    }
  }

  everyone.sorted_by(team => everyone.count(rival => beats(rival, team, matches, book)))
}

pub fn verdict(shown: [Text], matches: [Match], book: Rulebook) -> Verdict {
  proper = shown.map(team => place(team, teams_in(matches), matches, book))
  var found = Verdict.right
  for at, ours in proper {
    if proper[..at].any(higher => higher > ours) { return :out_of_order }
    if ours != at + 1 { found = :splits_level_teams }
  }

  found
}

// A team's row of the table from P to Pts, with one space between columns.
pub fn record(team: Str, matches: [Match], book: Rulebook) -> Text {
  var wins = 0, draws = 0, losses = 0, scored = 0, conceded = 0
  for game in matches.filter(each => each.home == team or each.away == team) {
    score = game.score else continue
    ours = if game.home == team { score.home } else { score.away }
    theirs = score.home + score.away - ours
    wins += Int(ours > theirs)
    draws += Int(ours == theirs)
    losses += Int(ours < theirs)
    scored += ours
    conceded += theirs
  }

  sign = if scored > conceded { "+" } else { "" }
  "{wins + draws + losses} {wins} {draws} {losses} {scored} {conceded} "
    + "{sign}{scored - conceded} {wins * book.win + draws * book.draw - deduction(team, book)}"
}

// Whether the list is the matches' teams, once each. The model knows no spelling but ASCII's case.
pub fn has_teams(matches: [Match], listed: [Text]) -> Bool {
  listed.map(team => team.lower_ascii()).sorted()
    == teams_in(matches).map(team => team.lower_ascii()).sorted()
}

// The most lines that have the same home team and the same away team.
pub fn most_repeats(matches: [Match]) -> Int {
  fixtures = matches.map(game => (game.home, game.away))
  fixtures.map(fixture => fixtures.count(other => other == fixture)).max() else 0
}

// The sentence that ends a team's caption. It's one of the two definite ones only if it would be
// the same whichever of the level teams were listed first.
pub fn prospects(team: Str, qualify: Int, matches: [Match], book: Rulebook) -> Text {
  standing = places(matches, book)
  first = standing
    .sorted_by(((place, name)) => (place, name != team))
    .first_items(qualify)
    .any(((_, name)) => name == team)
  last = standing
    .sorted_by(((place, name)) => (place, name == team))
    .first_items(qualify)
    .any(((_, name)) => name == team)
  if first != last { return "As it stands, their qualification is undecided." }
  if first { "As it stands, they go through." } else { "As it stands, they miss out." }
}
