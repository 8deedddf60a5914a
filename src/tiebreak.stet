// One round in breaking a tie: finding the first rule or block that tells any of the tied teams
// apart.
import ./meetings { have_all_met }
import ./rulebook { Figure, Rule, Rulebook, Step }
import ./season { Goals, Match }
import ./team_totals { Totals }

part proofs/tiebreak

// A team, and what it has by each rule of a step. Lists compare by their first difference, so the
// better team has the greater list.
pub data Entry { totals: Totals, values: List<Int> }

// How a step divides some tied teams. It has an entry for each of them, in their given order.
pub data Split {
  step: Step,
  entries: List<Entry>,
  next_start: Int,  // The index of the first step to try on the teams that are left tied.
}

// What the rules make of some tied teams.
pub data Tie {
  size: Int,
  passes_over: Bool,  // It reaches a mini-table whose teams haven't met often enough.
  split: Split?,      // With none, the teams are level.
}

pub spec fn is_among(game: Match, tied: [Totals]) -> Bool {
  tied.any(totals => totals.team == game.home) and tied.any(totals => totals.team == game.away)
}

// What one of the tied teams has by a rule. A mini-table counts only the matches among them.
pub spec fn worth(
  rule: Rule,
  totals: Totals,
  tied: [Totals],
  matches: [Match],
  book: Rulebook,
) -> Int {
  if not rule.is_head_to_head { return season_figure(totals, rule.figure) }
  matches
    .filter(game => is_among(game, tied))
    .sum(game => earned_in(game, totals.team, rule.figure, book))
}

// What it has by each rule of a step, all on the same mini-table.
pub spec fn figures(
  step: Step,
  totals: Totals,
  tied: [Totals],
  matches: [Match],
  book: Rulebook,
) -> [Int] {
  step.rules().map(rule => worth(rule, totals, tied, matches, book))
}

// A step that's passed over separates nobody.
pub spec fn separates(step: Step, tied: [Totals], matches: [Match], book: Rulebook) -> Bool {
  if step.is_head_to_head() and not have_all_met(tied, matches, book) { return false }
  any other in tied {
    figures(step, other, tied, matches, book) != figures(step, tied[0], tied, matches, book)
  }
}

// The index of the first step, from `start` on, that separates any of the teams. Step 0 is points.
pub spec fn deciding_index(tied: [Totals], start: Int, matches: [Match], book: Rulebook) -> Int? {
  claim if result is some(at) {
    0 <= start <= at <= book.tiebreakers.size and separates(step_at(at, book), tied, matches, book)
  }

  claim if start >= 0 {
    every at in start..(result else (book.tiebreakers.size + 1)) {
      not separates(step_at(at, book), tied, matches, book)
    }
  }

  decreases book.tiebreakers.size + 1 - start

  if not (0 <= start <= book.tiebreakers.size) { return none }
  if separates(step_at(start, book), tied, matches, book) { return start }
  deciding_index(tied, start + 1, matches, book)
}

// Step 0 is points, and the tiebreakers follow it. A spec function needs an answer for any index,
// so one that's out of range gives points too. No place depends on that, since `deciding_index`
// stays in range, and it lets a claim about head-to-head steps leave out the upper bound.
pub spec fn step_at(at: Int, book: Rulebook) -> Step {
  book.tiebreakers.get(at - 1) else :single(:points)
}

pub spec fn deciding_step(tied: [Totals], start: Int, matches: [Match], book: Rulebook) -> Step? {
  claim if result is some(step) { separates(step, tied, matches, book) }

  at = deciding_index(tied, start, matches, book) else return none
  step_at(at, book)
}

// Before any step decides, the tie reaches a mini-table that doesn't count yet.
pub spec fn passes_over(tied: [Totals], start: Int, matches: [Match], book: Rulebook) -> Bool {
  end = deciding_index(tied, start, matches, book) else (book.tiebreakers.size + 1)
  not have_all_met(tied, matches, book)
    and any at in start..end { step_at(at, book).is_head_to_head() }
}

// Where the teams that the deciding step leaves tied go on from.
pub spec fn next_start(tied: [Totals], start: Int, matches: [Match], book: Rulebook) -> Int {
  at = deciding_index(tied, start, matches, book) else return start
  if passes_over(tied, start, matches, book) { return 0 }
  if book.start_again is :always or step_at(at, book).is_head_to_head() { 0 } else { at + 1 }
}

// Finds the first step, from `start` on, that separates any of the teams.
pub fn examine(tied: [Totals], start: Int, matches: [Match], book: Rulebook) -> Tie {
  require start >= 0
  claim result.size == tied.size
  claim result.passes_over == passes_over(tied, start, matches, book)
  claim result.split?.step == deciding_step(tied, start, matches, book)
  claim if result.split is some(split) {
    split.next_start == next_start(tied, start, matches, book)
  }

  claim if result.split is some(split) {
    split.entries.size == tied.size and every at, entry in split.entries {
      entry.totals == tied[at]
        and entry.values == figures(split.step, tied[at], tied, matches, book)
    }
  }

  var tie = Tie { size: tied.size, passes_over: false, split: none }
  if tied.size < 2 { return tie }
  mini_league = matches_among(tied, matches)
  counts = meetings.mini_table_counts(tied, mini_league, book)
  proof meetings_are_in_mini_league(tied, matches, book)
  steps = book.steps()
  for at in start..steps.size {
    invariant deciding_index(tied, start, matches, book) == deciding_index(tied, at, matches, book)
    invariant tie.passes_over
      == (not counts and any passed in start..at { step_at(passed, book).is_head_to_head() })

    step = steps[at]
    prove step == step_at(at, book)
    if step.is_head_to_head() and not counts {
      tie.passes_over = true
      continue
    }

    rules = step.rules()
    entries = tied.map(totals => {
      Entry { totals, values: rules.map(rule => value_by(rule, totals, mini_league, book)) }
    })

    prove every i, entry in entries { entry.values == figures(step, tied[i], tied, matches, book) }
    if entries.any(entry => entry.values != entries[0].values) {
      goes_on = book.start_again is :after_head_to_head
        and not step.is_head_to_head()
        and not tie.passes_over
      tie.split = Split { step, entries, next_start: if goes_on { at + 1 } else { 0 } }
      return tie
    }
  }

  tie
}

fn matches_among(tied: [Totals], matches: [Match]) -> List<Match> {
  claim result == matches.filter(game => is_among(game, tied))

  names = Set.of(tied.map(totals => totals.team))
  prove every name: Text { names.has(name) == tied.any(totals => totals.team == name) }
  matches.filter(game => names.has(game.home) and names.has(game.away))
}

fn value_by(rule: Rule, totals: Totals, mini_league: [Match], book: Rulebook) -> Int {
  if rule.is_head_to_head {
    return mini_league.sum(game => earned_in(game, totals.team, rule.figure, book))
  }

  season_figure(totals, rule.figure)
}

fn season_figure(totals: Totals, figure: Figure) -> Int {
  match figure {
    :points => totals.points()
    :goal_difference => totals.goal_difference()
    :goals_scored => totals.goals_scored
    :away_goals => totals.away_goals
    :wins => totals.wins
  }
}

spec fn is_earned(
  amount: Int,
  figure: Figure,
  ours: Int,
  theirs: Int,
  away_goals: Int,
  book: Rulebook,
) -> Bool {
  match figure {
    :points => amount == Int(ours > theirs) * book.win + Int(ours == theirs) * book.draw
    :goal_difference => amount + theirs == ours
    :goals_scored => amount == ours
    :away_goals => amount == away_goals
    :wins => amount == if ours > theirs { 1 } else { 0 }
  }
}

// What one match adds to a team's figure.
fn earned_in(game: Match, team: Str, figure: Figure, book: Rulebook) -> Int {
  // `worth` calls this too, so the claims about places say no more of one match than these do.
  claim if game.score is none or (team != game.home and team != game.away) { result == 0 }
  claim if game.score is some(goals) and team == game.home {
    is_earned(result, figure, goals.home, goals.away, away_goals: 0, book: book)
  }

  claim if game.score is some(goals) and team == game.away and team != game.home {
    is_earned(result, figure, goals.away, goals.home, away_goals: goals.away, book: book)
  }

  score = game.score else return 0
  is_home = game.home == team
  if not is_home and game.away != team { return 0 }
  (scored, conceded) = if is_home { (score.home, score.away) } else { (score.away, score.home) }
  match figure {
    :points => if scored > conceded { book.win } else if scored == conceded { book.draw } else { 0 }
    :goal_difference => scored - conceded
    :goals_scored => scored
    :away_goals => if is_home { 0 } else { scored }
    :wins => Int(scored > conceded)
  }
}
