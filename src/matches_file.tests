import ./season { teams }

pub const header = "home,away,home_goals,away_goals\n"

type StrayQuote = before | after | ditto
data Stray { line: Int where 0 <= it <= 3, column: Int where 0 <= it <= 5, quote: StrayQuote }

test "results and matches still to come are read" {
  matches = parse("{header}Avon,Brent,2,1\n\"Calder, St. John\",Avon,,\n").matches
  expect matches == [
    Match { home: "Avon", away: "Brent", score: Score { home: 2, away: 1 } },
    Match { home: "Calder, St. John", away: "Avon", score: none },
  ]
  expect teams(matches).keys() == ["Avon", "Brent", "Calder, St. John"]
}

test "a spreadsheet's extra columns, capitals and spaces don't matter" {
  expect parse("\u{feff}Date, Away,Home,Home_Goals,Away_Goals\r\n1 May, Brent ,Avon  Town, 2,1\r\n")
    == parse("{header}Avon Town,Brent,2,1")
}

test "a match that makes no sense is refused" {
  expect parse("{header}Avon,Avon,1,0") fails BadLine { line: 2, mistake: :plays_itself }
  expect parse("{header}Avon, ,1,0") fails BadLine { line: 2, mistake: :blank_name }
  expect parse("{header}Avon,B\u{1b}[2J,1,0") fails BadLine { line: 2, mistake: :unprintable_name }
  expect parse("{header}Avon,Brent,1,") fails BadLine { line: 2, mistake: :half_a_score }
}

test "goals have to be a whole number in range" {
  goals = each("-1", "two", "1.5", "10000")
  expect parse("{header}Avon,Brent,{goals},0") fails csv.RecordError { line: 2, .. }
}

test "misnamed columns of goals aren't taken for matches still to come" {
  expect parse("home,away,hg,ag\nAvon,Brent,1,0") fails csv.RecordError { .. }
}

test "each mistake in a line of the matches is put in words" {
  (line, message) = each(
    (" ,Brent,,", "a team's name is blank"),
    ("A\u{1b},Brent,,", "a team's name has a character that can't be shown"),
    ("Avon,Brent,,1", "give both teams' goals, or neither"),
    ("\",Brent,1,0\n\",Calder,,", "a quote runs on into a later line, and may hide a match"),
    (
      "Avon,AVON,,",
      `"AVON" differs from the earlier "Avon" only in case, typography or hidden characters`,
    ),
  )
  said: Text = "{parse("{header}{line}").matches.size} matches" catch e { "{e}" }
  expect said == "line 2: {message}"
}

test "ditto marks don't swallow the match between them" {
  text = each(
    "date,{header}1 May,Avon,Brent,1,0\n\",Calder,Derwent,2,0\n\",Eden,Frome,0,0\n",
    "{header}Avon,Brent,1,0\n\",Calder,2,0\n\",Derwent,0,0\n",
  )
  expect parse(text) fails BadLine { line: 3, mistake: :swallows_a_line }
}

test "a quote in the header doesn't swallow a match" {
  expect parse(
    "\nhome,away,home_goals,away_goals,\"\nAvon,Brent,1,0,\"\nBrent,Calder,1,0,\n"
  ) fails BadLine { line: 2, mistake: :swallows_a_line }
}

test "a quote that makes the header wider doesn't swallow a match" {
  text = """
    date,home,away,"home_goals,away_goals,note
    1 May",Avon,Brent,",0,cup
    1 May,Calder,Derwent,2,2,
    8 May",Eden,Frome,,,late
    """
  expect parse(text) fails BadLine { line: 1, mistake: :swallows_a_line }
}

test "wherever quotes stray, each line is a match or the file is refused" (strays: List<Stray>) {
  var lines: List<List<Text>> = [
    ["date", "home", "away", "home_goals", "away_goals", "note"],
    ["1 May", "Avon", "Brent", "1", "0", "cup"],
    ["1 May", "Calder", "Derwent", "2", "2", ""],
    ["8 May", "Eden", "Frome", "", "", "late"],
  ]
  for stray in strays {
    edit cell = lines[stray.line][stray.column]
    cell = match stray.quote {
      :before => "\"{cell}"
      :after => "{cell}\""
      :ditto => "\""
    }
  }

  schedule = parse(lines.map(cells => cells.join(",")).join("\n")) catch _ {
    expect not strays.is_empty()
    return
  }

  expect schedule.matches.size == 3
}

test "a quoted cell may hold a line break and commas, as a spreadsheet's may" {
  text = "home,away,home_goals,away_goals,notes\n"
    + "\"Avon\nTown\",Brent,2,0,\"Scorers:\nAsh, Birch\"\n"
    + "Brent,Calder,5,0,\"Ash, Birch, Cedar, Elm, Fir\"\n"
  expect parse(text).matches == parse("{header}Avon Town,Brent,2,0\nBrent,Calder,5,0\n").matches
}

test "a match's line allows for blank lines, and for line breaks in cells" {
  end = each("\n", "\r\n")
  text = "\n{header}Avon,Brent,1,0\n\n\"Calder\nTown\",Avon,,\nBrent,Avon,,".replace("\n", end)
  expect parse(text).lines == [3, 5, 7]
}
