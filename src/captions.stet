// Says in words why a team is where it is.
import ./qualifying { Fate }
import ./ranking { Row }
import ./rulebook { Qualify, Rule }
import ./tiebreak { Split }

// A caption has to fit on a screen, so it counts the teams in a longer list than this.
const max_named = 4

pub fn caption(row: Row, rows: [Row], qualify: Qualify?) -> Text {
  team = row.totals.team
  var points = row.totals.points().with_noun("point", "points")
  if row.totals.points_deducted > 0 {
    points.add(", after a deduction of {row.totals.points_deducted.with_commas()}")
  }

  var sentences: List<Text> = ["{team} are {position(row, rows)} with {points}."]
  for tie in row.ties {
    if tie.passes_over {
      sentences.push("A mini-table of {tie.size} doesn't count yet.")
    }

    if tie.split is some(split) and split.step is not :single(:points) {
      sentences.append(explain(split, team))
    }
  }

  level = row.level_with(rows)
  if not level.is_empty() {
    sentences.push("No rule separates them from {list_teams(level)}.")
  }

  if qualify is some(places) { sentences.push(announce(qualifying.fate(row, rows, places))) }

  sentences.join(" ")
}

table announce(fate: Fate) -> Str {
  :goes_through => "As it stands, they go through."
  :undecided    => "As it stands, their qualification is undecided."
  :misses_out   => "As it stands, they miss out."
}

// Such as "2nd" or "joint 2nd".
pub fn position(row: Row, rows: [Row]) -> Text {
  if row.level_with(rows).is_empty() { ordinal(row.place) } else { "joint {ordinal(row.place)}" }
}

pub fn ordinal(place: Int) -> Text { "{place}{suffix(place / 10 % 10, place % 10)}" }

table suffix(tens: Int, units: Int) -> Str {
  1 | _ => "th"
  _ | 1 => "st"
  _ | 2 => "nd"
  _ | 3 => "rd"
  _ | _ => "th"
}

// A sentence for each of the step's rules that separates the team from any that were still equal.
fn explain(split: Split, team: Str) -> List<Text> {
  own = split.entries.first_where(entry => entry.totals.team == team)
    else panic("a team is in each of its own splits")

  var sentences = List<Text>()
  for at, rule in split.step.rules() {
    rivals = split.entries
      .filter(
        entry => entry.values[..at] == own.values[..at] and entry.values[at] != own.values[at]
      )
      .map(entry => (entry.totals.team, entry.values[at]))
    if not rivals.is_empty() {
      sentences.push(explain_rule(rule, split.entries.size, team, own.values[at], rivals))
    }
  }

  sentences
}

fn explain_rule(rule: Rule, tie_size: Int, team: Str, own: Int, rivals: [(Text, Int)]) -> Text {
  figure = rule.figure
  var above = List<Text>(), below = List<Text>()
  for (name, value) in rivals.sorted_by(((_, value)) => -value) {
    rival = "{name} ({figure.show(value)})"
    if value > own { above.push(rival) } else { below.push(rival) }
  }

  var sides = List<Text>()
  if not above.is_empty() { sides.push("behind {list_teams(above)}") }
  if not below.is_empty() { sides.push("ahead of {list_teams(below)}") }

  basis: Text = if rule.is_head_to_head {
    "{figure.label} in a mini-table of {tie_size}"
  } else {
    "overall {figure.label}"
  }

  "On {basis}, {team} ({figure.show(own)}) are {sides.join(" but ")}."
}

fn list_teams(teams: [Text]) -> Text {
  require teams.size > 0

  if teams.size > max_named { return "{teams.size} other teams" }
  last = teams.size - 1
  if last == 0 { teams[0] } else { "{teams[..last].join(", ")} and {teams[last]}" }
}
