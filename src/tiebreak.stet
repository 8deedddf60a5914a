// One step in breaking a tie: finding the first rule that tells any of the tied teams apart.
import ./old_display { Totals }
import ./rulebook { Figure, Rule, Rulebook }
import ./season { Goals, Match }

// A team, and what it has by some rule.
pub data Entry { totals: Totals, value: Int }

// How a rule divides some tied teams. It has an entry for each of them, in their given order.
pub data Split { rule: Rule, entries: List<Entry> }

// Returns none if no rule separates any of the teams.
pub fn first_split(tied: [Totals], matches: [Match], book: Rulebook) -> Split? {
  if tied.size < 2 { return none }
  mini_league = matches_among(tied, matches)
  for rule in book.rules() {
    entries = tied.map(totals => Entry { totals, value: value_by(rule, totals, mini_league, book) })
    if entries.any(entry => entry.value != entries[0].value) { return Split { rule, entries } }
  }

  none
}

fn matches_among(tied: [Totals], matches: [Match]) -> List<Match> {
  names = Set.of(tied.map(totals => totals.team))
  matches.filter(game => names.has(game.home) and names.has(game.away))
}

fn value_by(rule: Rule, totals: Totals, mini_league: [Match], book: Rulebook) -> Int {
  if rule.is_head_to_head {
    return mini_league.sum(game => earned_in(game, totals.team, rule.figure, book))
  }

  match rule.figure {
    :points => totals.points
    :goal_difference => totals.goal_difference()
    :goals_scored => totals.goals_scored
    :away_goals => totals.away_goals
    :wins => totals.wins
  }
}

// What one match adds to a team's figure.
fn earned_in(game: Match, team: Str, figure: Figure, book: Rulebook) -> Int {
  score = game.score else return 0
  is_home = game.home == team
  if not is_home and game.away != team { return 0 }
  (scored, conceded) = if is_home { (score.home, score.away) } else { (score.away, score.home) }
  match figure {
    :points => if scored > conceded { book.win } else if scored == conceded { book.draw } else { 0 }
    :goal_difference => scored - conceded
    :goals_scored => scored
    :away_goals => if is_home { 0 } else { scored }
    :wins => Int(scored > conceded)
  }
}
