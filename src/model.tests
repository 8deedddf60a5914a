// A slow, plain league table, written from SPEC.md. It calls nothing of the program's, and adds up
// its own totals, so it checks the Python too.
import ./rulebook { Rule, Rulebook }
import ./season { Match }

// What a team has from its matches against `opponents`. It goes by the rule's name alone.
fn figure(team: Str, opponents: [Text], rule: Rule, matches: [Match], book: Rulebook) -> Int {
  var results = List<(Int, Int)>(), away_goals = 0
  for game in matches {
    score = game.score else continue
    if game.home == team and opponents.has(game.away) { results.push((score.home, score.away)) }
    if game.away == team and opponents.has(game.home) {
      results.push((score.away, score.home))
      away_goals += score.away
    }
  }

  wins = results.count(((ours, theirs)) => ours > theirs)
  draws = results.count(((ours, theirs)) => ours == theirs)
  match rule.name.trim_prefix("head_to_head_") {
    "points" => wins * book.win + draws * book.draw
    "goal_difference" => results.sum(((ours, theirs)) => ours - theirs)
    "goals_scored" => results.sum(((ours, _)) => ours)
    "away_goals" => away_goals
    "wins" => wins
    else => panic("the model doesn't know this rule")
  }
}

// Follows one team, dropping its rivals as the rules put them above or below it.
fn place(team: Str, everyone: [Text], matches: [Match], book: Rulebook) -> Int {
  rules = [Rule.points] + book.tiebreakers
  var tied = copy everyone, above = 0, next = 0
  while next < rules.size {
    rule = rules[next]
    opponents = if rule.name.starts_with("head_to_head") { copy tied } else { copy everyone }
    ours = figure(team, opponents, rule, matches, book)
    above += tied.count(rival => figure(rival, opponents, rule, matches, book) > ours)
    still_tied = tied.filter(rival => figure(rival, opponents, rule, matches, book) == ours)
    next = if still_tied.size < tied.size { 0 } else { next + 1 }
    tied = still_tied
  }

  above + 1
}

// Each place and its team, from top to bottom.
pub fn places(matches: [Match], book: Rulebook) -> List<(Int, Text)> {
  everyone = Set.of(matches.map(game => game.home) + matches.map(game => game.away)).keys()
  everyone.map(team => (place(team, everyone, matches, book), team)).sorted()
}
