// Compares the two tables on each score that the live match might plausibly reach.
import ./captions
import ./comparison { Placing, Verdict }
import ./live { LiveMatch }
import ./ranking { Row }
import ./rulebook { Qualify, Rulebook }
import ./season { Goals, Score }

pub data Outcome {
  score: Score,
  home_position: Text,
  away_position: Text,
  verdict: Verdict,
  corrections: List<Correction>,
}

// A team that the old display would misplace, with the caption for its proper place.
pub data Correction { old_place: Int, caption: Text }

// The scores to try grow with the square of this, so a slip such as 333 for 3 has to be refused.
pub type MoreGoals = Int where 0 <= it <= 20

pub data TooManyGoals {}

// The outcome is marked right just when every team's two places agree, and it has a correction for
// each team whose places don't.
pub spec fn is_report_of(outcome: Outcome, teams: [Placing]) -> Bool {
  misplaced = teams.filter(team => team.old_place != team.row.place)
  outcome.verdict == comparison.verdict(teams)
    and (outcome.verdict is :right) == (misplaced.size == 0)
    and outcome.corrections.map(each => each.old_place) == misplaced.map(team => team.old_place)
}

// The outcome reports the placings for its own score, under these rules.
pub spec fn was_judged(outcome: Outcome, game: LiveMatch, book: Rulebook) -> Bool {
  any comparison.placings(matches, rules) returned teams {
    matches == game.listed_with(outcome.score) and rules == book and is_report_of(outcome, teams)
  }
}

// Tries the score `now`, and every score with up to `more` further goals for each team.
pub fn outcomes(
  game: LiveMatch,
  book: Rulebook,
  qualify: Qualify?,
  now: Score,
  more: MoreGoals,
) -> List<Outcome> {
  // Each score in the range is tried once, and no other is.
  claim if succeeds {
    every score: Score {
      result.count(each => each.score == score)
        == Int(0 <= score.home - now.home <= more and 0 <= score.away - now.away <= more)
    }
  }

  claim if succeeds {
    every each in result { was_judged(each, game, book) }
  }

  // The crew is waiting, so no option can make it try more scores than those from 0-0 to 20-20.
  claim outcome.calls.size <= 21 * 21

  claim if fails TooManyGoals(_) { max(now.home, now.away) + more > season.max_goals }

  most_home = Goals.of(now.home + more) else fail TooManyGoals {}
  most_away = Goals.of(now.away + more) else fail TooManyGoals {}
  var found = List<Outcome>()
  for home in now.home..=most_home {
    invariant every score: Score {
      found.count(each => each.score == score)
        == Int(now.home <= score.home < home and now.away <= score.away <= most_away)
    }

    invariant every each in found { was_judged(each, game, book) }
    invariant outcome.calls.size == (home - now.home) * (more + 1)

    for away in now.away..=most_away {
      invariant every score: Score {
        found.count(each => each.score == score)
          == Int(now.home <= score.home < home and now.away <= score.away <= most_away)
            + Int(score.home == home and now.away <= score.away < away)
      }

      invariant every each in found { was_judged(each, game, book) }
      invariant outcome.calls.size == (home - now.home) * (more + 1) + away - now.away

      found.push(outcome(game, book, qualify, Score { home, away }))
    }
  }

  found
}

fn outcome(game: LiveMatch, book: Rulebook, qualify: Qualify?, score: Score) -> Outcome {
  claim if succeeds { result.score == score and was_judged(result, game, book) }

  teams = comparison.placings(game.season_at(score), book)
  rows = teams.map(team => team.row)
  Outcome {
    score,
    home_position: position_of(game.home, rows),
    away_position: position_of(game.away, rows),
    verdict: comparison.verdict(teams),
    corrections: teams.filter(team => team.is_wrong()).map(team => {
      Correction { old_place: team.old_place, caption: captions.caption(team.row, rows, qualify) }
    }),
  }
}

fn position_of(team: Str, rows: [Row]) -> Text {
  row = rows.first_where(each => each.totals.team == team) else panic("the table has every team")
  captions.position(row, rows)
}
