// Who would go through from the top of the table.
import ./rulebook { Qualify }
import ./season { Match }

pub data NobodyMissesOut { teams: Int }

pub NobodyMissesOut is Shown {
  fn text(self) -> Text {
    "\"qualify\": must be less than the number of teams, which is {@teams}"
  }
}

pub fn check(qualify: Qualify, matches: [Match]) {
  teams = season.teams(matches).size
  if qualify >= teams { fail NobodyMissesOut { teams } }
}
