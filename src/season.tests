import random
import ./samples { quoted_cell }

const header = "home,away,home_goals,away_goals\n"

test "results and matches still to come are read" {
  matches = parse("{header}Avon,Brent,2,1\n\"Calder, St. John\",Avon,,\n").matches
  expect matches == [
    Match { home: "Avon", away: "Brent", score: Score { home: 2, away: 1 } },
    Match { home: "Calder, St. John", away: "Avon", score: none },
  ]
  expect teams(matches).keys() == ["Avon", "Brent", "Calder, St. John"]
}

test "a spreadsheet's extra columns, capitals and spaces don't matter" {
  expect parse("\u{feff}Date, Away,Home,Home_Goals,Away_Goals\r\n1 May, Brent ,Avon  Town, 2,1\r\n")
    == parse("{header}Avon Town,Brent,2,1")
}

test "a team can't get in twice by its spelling" {
  expect parse("{header}Avon,Brent,1,0\nBrent,AVON,,") fails BadLine {
    line: 3,
    mistake: :two_spellings("Avon", "AVON"),
  }

  expect parse("{header}Alavés,Brent,1,0\nBrent,Alave\u{301}s,,") fails BadLine {
    line: 3,
    mistake: :two_spellings(_, _),
  }
}

test "a team can't get in twice by Turkish or Greek capitals" {
  (name, capitals) =
    each(("Beşiktaş", "BEŞİKTAŞ"), ("Kasımpaşa", "KASIMPAŞA"), ("Ολυμπιακός", "ΟΛΥΜΠΙΑΚΟΣ"))
  expect parse("{header}{name},Brent,1,0\nBrent,{capitals},,") fails BadLine {
    line: 3,
    mistake: :two_spellings(_, _),
  }
}

test "a team can't get in twice by a curly apostrophe" {
  expect parse("{header}Queen's Park,Brent,1,0\nBrent,Queen’s Park,,") fails BadLine {
    line: 3,
    mistake: :two_spellings(_, _),
  }
}

test "a team can't get in twice by an invisible character, as pasted from a web page" {
  expect parse("{header}Avon,Brent,1,0\nBrent,Avon\u{200b},,") fails BadLine {
    line: 3,
    mistake: :two_spellings(_, _),
  }

  expect parse("{header}Avon,\u{200b},1,0") fails BadLine { line: 2, mistake: :blank_name }
}

test "a team can't get in twice by an invisible character between two spaces" {
  expect parse("{header}Avon Town,Brent,1,0\nBrent,Avon \u{200b} Town,,") fails BadLine {
    line: 3,
    mistake: :two_spellings(_, _),
  }
}

type Slip = space | no_break_space | zero_width_space | soft_hyphen
type Slips = List<Slip> where it.size <= 4

fn pasted(slips: Slips) -> Text {
  slips
    .map(slip => match slip {
      :space => " "
      :no_break_space => "\u{a0}"
      :zero_width_space => "\u{200b}"
      :soft_hyphen => "\u{ad}"
    })
    .join("")
}

test "no mix of spaces and hidden characters makes a second team" (
  start: Slips,
  middle: Slips,
  end: Slips,
) {
  name = "{pasted(start)}Avon {pasted(middle)}Town{pasted(end)}"
  text = "{header}Avon Town,Brent,1,0\nBrent,{name},,"
  if (start + middle + end).all(slip => slip is :space | :no_break_space) {
    expect teams(parse(text).matches).keys() == ["Avon Town", "Brent"]
  } else {
    expect parse(text) fails BadLine { line: 3, mistake: :two_spellings(_, _) }
  }
}

test "every letter has the key of its capital and its small form" {
  for code in 0..0x2_0000 {
    letter = Char.of(u32(code)) else continue
    if not unicode.is_upper(letter) and not unicode.is_lower(letter) { continue }
    name = "A{letter}z"
    expect team_key(unicode.upper(name)) == team_key(name)
    expect team_key(unicode.lower(name)) == team_key(name)
  }
}

test "a letter has the key of its capital where a language has its own rule for capitals" {
  (small, capitals) = each(
    ("iı", "İI"),                // Turkish and Azerbaijani
    ("άέήίόύώΐΰ", "ΑΕΗΙΟΥΩΪΫ"),  // Greek drops the accent,
    ("άι", "ΑΪ"),                // and may need a diaeresis in its place.
    ("i\u{307}\u{300}", "Ì"),    // Lithuanian
  )
  expect team_key(small) == team_key(capitals)
}

test "a typeset character has the key of the one on the keyboard" {
  (typed, typeset) = each(("'", "‘’ʼʻ′´`"), ("\"", "“”„«»"), ("-", "‐‑‒–—−"))
  for c in typeset.chars { expect team_key("A{c}z") == team_key("A{typed}z") }
}

test "a full-width character has the key of the one on the keyboard" {
  for code in 0x21..=0x7e {
    typed = Char.of(u32(code)) else panic("it's ASCII")
    wide = Char.of(u32(code + 0xfee0)) else panic("ASCII has full-width forms")
    expect team_key("A{wide}z") == team_key("A{typed}z")
  }
}

fn chars_with(property: Str) -> List<Char> {
  ends = unicode.property_ranges(property) else panic("Unicode has this property")
  var chars = List<Char>()
  for range in ends.chunks(2) {
    for code in range[0]..=range[1] {
      chars.push(Char.of(u32(code)) else panic("it's a character"))
    }
  }

  chars
}

fn quotes() -> List<Char> {
  chars_with("Quotation_Mark") + "ʼʻ′´`\u{2b9}\u{2ba}\u{2033}\u{5f3}\u{5f4}".char_list()
}

fn dashes() -> List<Char> { chars_with("Dash_Punctuation") + ['\u{2212}'] }

test "every quote is one mark and every dash another, and no other character is either" {
  (typed, marks) = each(("'", quotes()), ("-", dashes()))
  key = team_key("A{typed}z")
  var misread = ""
  for code in 0..0x2_0000 {
    c = Char.of(u32(code)) else continue

    // Some characters are just another form of a mark, such as a raised minus sign.
    is_mark = marks.has(c) or unicode.nfkc("{c}").chars.all(plain => marks.has(plain))
    if (team_key("A{c}z") == key) != is_mark { misread.push_char(c) }
  }

  expect misread == ""
}

// "Saint-Ouen 'B'", with any dash, and each quote as up to three marks among hidden characters.
fn restyled_name(edit rng: random.Rng) -> Text {
  var name = ""
  for c in "Saint-Ouen 'B'".chars {
    match c {
      '-' => name.push_char(rng.choice(dashes()) else panic("there are dashes"))
      '\'' => for _ in 0..=rng.below(3) {
        name.push_char(rng.choice(quotes()) else panic("there are quotes"))
        if rng.below(4) == 0 { name.add("\u{200b}") }
      }
      else => name.push_char(c)
    }
  }

  name
}

test "no mix of quotes and dashes makes a second team" (seed: u64) {
  var rng = random.new(seed)
  first = restyled_name(edit rng)
  second = if rng.below(8) == 0 { first } else { restyled_name(edit rng) }
  text = "{header}{quoted_cell(first)},Brent,1,0\nBrent,{quoted_cell(second)},,"
  if first == second {
    expect teams(parse(text).matches).keys() == [first, "Brent"]
  } else {
    expect parse(text) fails BadLine { line: 3, mistake: :two_spellings(_, _) }
  }
}

test "teams whose names are merely alike stay apart" {
  (first, second) = each(
    ("KäPa", "KaPa"),
    ("Żory", "Zory"),
    ("ガス", "カス"),
    ("Άρης", "Έρης"),
    ("Avon A", "Avon A'"),
    ("Avon 1-1", "Avon 11"),
    ("Avon 1-1", "Avon 1--1"),
    ("Avon 'B'", "Avon 'B"),
    ("Avon 'B", "Avon ' 'B"),
  )
  expect teams(parse("{header}{first},{second},1,0").matches).keys() == [first, second]
}

test "a match that makes no sense is refused" {
  expect parse("{header}Avon,Avon,1,0") fails BadLine { line: 2, mistake: :plays_itself }
  expect parse("{header}Avon, ,1,0") fails BadLine { line: 2, mistake: :blank_name }
  expect parse("{header}Avon,B\u{1b}[2J,1,0") fails BadLine { line: 2, mistake: :unprintable_name }
  expect parse("{header}Avon,Brent,1,") fails BadLine { line: 2, mistake: :half_a_score }
}

test "goals have to be a whole number in range" {
  goals = each("-1", "two", "1.5", "10000")
  expect parse("{header}Avon,Brent,{goals},0") fails csv.RecordError { line: 2, .. }
}

test "misnamed columns of goals aren't taken for matches still to come" {
  expect parse("home,away,hg,ag\nAvon,Brent,1,0") fails csv.RecordError { .. }
}

test "a score reads back as it's written" (score: Score) { expect Score.read("{score}") == score }

test "a score is two numbers in range with a hyphen between them, and nothing else" {
  expect Score.read(each("", "2", "2-", "-1-0", "1--1", "1-2-3", "2:1", "10000-0")) is none
}

test "each mistake in a line of the matches is put in words" {
  (line, message) = each(
    (" ,Brent,,", "a team's name is blank"),
    ("A\u{1b},Brent,,", "a team's name has a character that can't be shown"),
    ("Avon,Brent,,1", "give both teams' goals, or neither"),
    ("\",Brent,1,0\n\",Calder,,", "a quote runs on into a later line, and may hide a match"),
    (
      "Avon,AVON,,",
      `"AVON" differs from the earlier "Avon" only in case, typography or hidden characters`,
    ),
  )
  said: Text = "{parse("{header}{line}").matches.size} matches" catch e { "{e}" }
  expect said == "line 2: {message}"
}

test "ditto marks don't swallow the match between them" {
  text = each(
    "date,{header}1 May,Avon,Brent,1,0\n\",Calder,Derwent,2,0\n\",Eden,Frome,0,0\n",
    "{header}Avon,Brent,1,0\n\",Calder,2,0\n\",Derwent,0,0\n",
  )
  expect parse(text) fails BadLine { line: 3, mistake: :swallows_a_line }
}

test "a quote in the header doesn't swallow a match" {
  expect parse(
    "\nhome,away,home_goals,away_goals,\"\nAvon,Brent,1,0,\"\nBrent,Calder,1,0,\n"
  ) fails BadLine { line: 2, mistake: :swallows_a_line }
}

test "a quote that makes the header wider doesn't swallow a match" {
  text = """
    date,home,away,"home_goals,away_goals,note
    1 May",Avon,Brent,",0,cup
    1 May,Calder,Derwent,2,2,
    8 May",Eden,Frome,,,late
    """
  expect parse(text) fails BadLine { line: 1, mistake: :swallows_a_line }
}

type StrayQuote = before | after | ditto
data Stray { line: Int where 0 <= it <= 3, column: Int where 0 <= it <= 5, quote: StrayQuote }

test "wherever quotes stray, each line is a match or the file is refused" (strays: List<Stray>) {
  var lines: List<List<Text>> = [
    ["date", "home", "away", "home_goals", "away_goals", "note"],
    ["1 May", "Avon", "Brent", "1", "0", "cup"],
    ["1 May", "Calder", "Derwent", "2", "2", ""],
    ["8 May", "Eden", "Frome", "", "", "late"],
  ]
  for stray in strays {
    edit cell = lines[stray.line][stray.column]
    cell = match stray.quote {
      :before => "\"{cell}"
      :after => "{cell}\""
      :ditto => "\""
    }
  }

  schedule = parse(lines.map(cells => cells.join(",")).join("\n")) catch _ {
    expect not strays.is_empty()
    return
  }

  expect schedule.matches.size == 3
}

test "a quoted cell may hold a line break and commas, as a spreadsheet's may" {
  text = "home,away,home_goals,away_goals,notes\n"
    + "\"Avon\nTown\",Brent,2,0,\"Scorers:\nAsh, Birch\"\n"
    + "Brent,Calder,5,0,\"Ash, Birch, Cedar, Elm, Fir\"\n"
  expect parse(text).matches == parse("{header}Avon Town,Brent,2,0\nBrent,Calder,5,0\n").matches
}

test "a match's line allows for blank lines, and for line breaks in cells" {
  end = each("\n", "\r\n")
  text = "\n{header}Avon,Brent,1,0\n\n\"Calder\nTown\",Avon,,\nBrent,Avon,,".replace("\n", end)
  expect parse(text).lines == [3, 5, 7]
}
