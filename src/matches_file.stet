// Reads the season's matches from the crew's CSV.
import csv
import unicode
import ./season { Goals, Match, Score }
import ./team_names { has_one_spelling_each, team_key }

data Line { home: Text, away: Text, home_goals: Goals?, away_goals: Goals? }
Line is csv.Csv

pub type Mistake =
  | blank_name
  | unprintable_name
  | two_spellings(Text, Text)
  | plays_itself
  | half_a_score
  | swallows_a_line

pub data BadLine { line: Int, mistake: Mistake }

pub BadLine is Shown {
  fn text(self) -> Text {
    reason: Text = match @mistake {
      :blank_name => "a team's name is blank"
      :unprintable_name => "a team's name has a character that can't be shown"
      :two_spellings(first, second) => {
        "\"{second}\" differs from the earlier \"{first}\" "
          + "only in case, typography or hidden characters"
      }
      :plays_itself => "a team can't play itself"
      :half_a_score => "give both teams' goals, or neither"
      :swallows_a_line => "a quote runs on into a later line, and may hide a match"
    }

    "line {@line}: {reason}"
  }
}

// Remembers how each team was first spelled, so that a slip in typing or pasting can't list it
// twice.
type Spellings { by_key: Map<Text, Text> = Map() }

spec fn Spellings.has(self, name: Text) -> Bool { @by_key.get(team_key(name)) == name }

fn Spellings.check(edit self, cell: Str) -> Text {
  name = unicode.words(cell).join(" ")
  key = team_key(name)
  if key.is_empty() { fail Mistake.blank_name }
  if name.chars.any(c => c.is_unsafe_to_print()) { fail Mistake.unprintable_name }
  first = @by_key.get_or_insert(key, name)
  if first != name { fail Mistake.two_spellings(first, name) }
  name
}

fn Line.to_match(self, edit spellings: Spellings) -> Match {
  home = spellings.check(@home)
  away = spellings.check(@away)
  if home == away { fail Mistake.plays_itself }
  score: Score? = match (@home_goals, @away_goals) {
    (some(home_goals), some(away_goals)) => Score { home: home_goals, away: away_goals }
    (none, none) => none
    else => fail Mistake.half_a_score
  }

  Match { home, away, score }
}

// Two stray quotes, such as ditto marks, make one cell of all that's between them. The row can
// still be as wide as the header, but only if its cells hold the commas of the line that was lost.
fn may_hide_a_line(row: [Text]) -> Bool {
  contents = row.join("")
  contents.has('\n') and contents.count(",") >= row.size - 1
}

// A file's matches, and the line that each one starts on.
pub type Schedule { pub readonly matches: List<Match>, pub readonly lines: List<Int> }
  where lines.size == matches.size
  claim has_one_spelling_each(@matches)

pub fn parse(text: Str) -> Schedule {
  var reader = csv.named_reader(text, ','), spellings = Spellings {}
  var matches = List<Match>(), lines = List<Int>()

  // The header sets every row's width, so nothing else would show that it had taken in a match.
  if reader.names.any(name => name.has('\n')) {
    fail BadLine { line: reader.line, mistake: :swallows_a_line }
  }

  reader.rename_columns(name => name.trim().lower_ascii())
  while reader.next() {
    invariant every game in matches { spellings.has(game.home) and spellings.has(game.away) }

    if may_hide_a_line(reader.row) {
      fail BadLine { line: reader.line, mistake: :swallows_a_line }
    }

    line = reader.decode<Line>(csv.RecordOptions { trim_cells: true })
    game = line.to_match(edit spellings) catch mistake {
      fail BadLine { line: reader.line, mistake }
    }

    matches.push(game)
    lines.push(reader.line)
  }

  Schedule { matches, lines }
}
