// Whether some tied teams have played each other often enough for their mini-table to count.
import ./rulebook { Rulebook }
import ./season { Match }
import ./team_totals { Totals }

// The two teams' matches that have a score, at either ground.
pub spec fn times_met(first: Text, second: Text, matches: [Match]) -> Int {
  matches.count(game => is_meeting(game, first, second))
}

pub spec fn is_meeting(game: Match, first: Text, second: Text) -> Bool {
  game.score is not none
    and ((game.home == first and game.away == second)
      or (game.home == second and game.away == first))
}

pub spec fn have_all_met(tied: [Totals], matches: [Match], book: Rulebook) -> Bool {
  needed = book.min_meetings else return true
  every first in tied {
    every second in tied {
      first.team == second.team or times_met(first.team, second.team, matches) >= needed
    }
  }
}

pub fn mini_table_counts(tied: [Totals], matches: [Match], book: Rulebook) -> Bool {
  claim result == have_all_met(tied, matches, book)

  needed = book.min_meetings else return true
  var times = Map<(Text, Text), Int>()
  for at, game in matches {
    invariant every first: Text {
      every second: Text {
        first == second
          or (times.get((first, second)) else 0) == times_met(first, second, matches[..at])
      }
    }

    if game.score is none { continue }
    times.increment((game.home, game.away))
    times.increment((game.away, game.home))
  }

  tied.all(first => tied.all(second => {
    first.team == second.team or (times.get((first.team, second.team)) else 0) >= needed
  }))
}
