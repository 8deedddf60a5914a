// Helpers that several modules' tests share.
import random
import ./rulebook { Rule, Rulebook, Step }
import ./season { Goals, Match, Score }

pub fn played(home: Str, home_goals: Goals, away_goals: Goals, away: Str) -> Match {
  Match { home, away, score: Score { home: home_goals, away: away_goals } }
}

pub fn unplayed(home: Str, away: Str) -> Match { Match { home, away, score: none } }

// CSV takes a " only in a quoted cell, and doubled.
pub fn quoted_cell(name: Str) -> Text { `"` + name.replace(`"`, `""`) + `"` }

// Each team has won once and lost once. Their goal differences are A -3, B +1 and C +2.
pub fn circle() -> List<Match> {
  [played("A", 1, 0, "B"), played("B", 2, 0, "C"), played("C", 4, 0, "A")]
}

// A circle in which goal difference drops C, and leaves A and B tied on +1. B scored more, but A
// beat B, so their order shows whether the two started again.
pub fn tie_within_a_tie() -> List<Match> {
  [played("A", 2, 0, "B"), played("B", 6, 3, "C"), played("C", 1, 0, "A")]
}

pub fn one_by_one(rules: [Rule]) -> List<Step> { rules.map(rule => Step.single(rule)) }

pub const usual_rules = Rulebook {
  tiebreakers: one_by_one([
    :head_to_head_points,
    :head_to_head_goal_difference,
    :head_to_head_goals_scored,
    :goal_difference,
    :goals_scored,
  ]),
}

// Generated leagues have few teams and few goals, so that they're full of ties.
pub type Club = a | b | c | d | e
pub type FewGoals = Int where 0 <= it <= 3
pub data Game { home: Club, away: Club, goals: (FewGoals, FewGoals)? }

pub fn league_of(games: [Game]) -> List<Match> {
  games.filter(game => game.home != game.away).map(game => Match {
    home: game.home.name,
    away: game.away.name,
    score: game.goals.map(((home, away)) => Score { home, away }),
  })
}

// Everyone has met everyone, which makes circles and ties within ties common.
pub fn round_robin(seed: u64) -> List<Match> {
  var rng = random.new(seed), matches = List<Match>()
  for at, home in Club.all {
    for away in Club.all[..at] {
      matches.push(played(home.name, rng.below(3), rng.below(3), away.name))
    }
  }

  matches
}

// Home and away, with few goals and some matches still to come.
pub fn unfinished_season(seed: u64) -> List<Match> {
  var rng = random.new(seed), matches = List<Match>()
  for home in Club.all {
    for away in Club.all.filter(club => club != home) {
      matches.push(
        if rng.below(4) == 0 {
          unplayed(home.name, away.name)
        } else {
          played(home.name, rng.below(2), rng.below(2), away.name)
        }
      )
    }
  }

  matches
}

// Up to three tiebreakers, and few enough points that different records often earn the same.
pub fn random_rules(seed: u64) -> Rulebook {
  var rng = random.new(seed), tiebreakers = List<Rule>()
  for _ in 0..rng.below(4) { tiebreakers.push(Rule.all[rng.below(Rule.all.size)]) }
  win = 1 + rng.below(4)
  Rulebook { win, draw: rng.below(win + 1), tiebreakers: one_by_one(tiebreakers) }
}

// The same, with up to two blocks among the tiebreakers, and any of the other options.
pub fn random_regulations(seed: u64) -> Rulebook {
  var rng = random.new(~seed), book = random_rules(seed)
  head_to_head = Rule.all.filter(rule => rule.is_head_to_head)
  for _ in 0..rng.below(3) {
    block = List.filled_by(1 + rng.below(3), _ => head_to_head[rng.below(head_to_head.size)])
    book.tiebreakers.insert(rng.below(book.tiebreakers.size + 1), :block(block))
  }

  if rng.below(2) == 0 { book.start_again = :after_head_to_head }
  if rng.below(2) == 0 { book.min_meetings = 1 + rng.below(2) }
  for club in Club.all {
    if rng.below(8) == 0 { book.deductions[club.name.upper_ascii()] = 1 + rng.below(4) }
  }

  book
}
