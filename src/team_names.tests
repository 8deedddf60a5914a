import random
import ./matches_file { BadLine, header, parse }
import ./samples { quoted_cell }
import ./season { teams }

type Slip = space | no_break_space | zero_width_space | soft_hyphen
type Slips = List<Slip> where it.size <= 4

fn pasted(slips: Slips) -> Text {
  slips
    .map(slip => match slip {
      :space => " "
      :no_break_space => "\u{a0}"
      :zero_width_space => "\u{200b}"
      :soft_hyphen => "\u{ad}"
    })
    .join("")
}

fn chars_with(property: Str) -> List<Char> {
  ends = unicode.property_ranges(property) else panic("Unicode has this property")
  var chars = List<Char>()
  for range in ends.chunks(2) {
    for code in range[0]..=range[1] {
      chars.push(Char.of(u32(code)) else panic("it's a character"))
    }
  }

  chars
}

fn quotes() -> List<Char> {
  chars_with("Quotation_Mark") + "ʼʻ′´`\u{2b9}\u{2ba}\u{2033}\u{5f3}\u{5f4}".char_list()
}

fn dashes() -> List<Char> { chars_with("Dash_Punctuation") + ['\u{2212}'] }

// "Saint-Ouen 'B'", with any dash, and each quote as up to three marks among hidden characters.
fn restyled_name(edit rng: random.Rng) -> Text {
  var name = ""
  for c in "Saint-Ouen 'B'".chars {
    match c {
      '-' => name.push_char(rng.choice(dashes()) else panic("there are dashes"))
      '\'' => for _ in 0..=rng.below(3) {
        name.push_char(rng.choice(quotes()) else panic("there are quotes"))
        if rng.below(4) == 0 { name.add("\u{200b}") }
      }
      else => name.push_char(c)
    }
  }

  name
}

// Which names have the same key

test "every letter has the key of its capital and its small form" {
  for code in 0..0x2_0000 {
    letter = Char.of(u32(code)) else continue
    if not unicode.is_upper(letter) and not unicode.is_lower(letter) { continue }
    name = "A{letter}z"
    expect team_key(unicode.upper(name)) == team_key(name)
    expect team_key(unicode.lower(name)) == team_key(name)
  }
}

test "a letter has the key of its capital where a language has its own rule for capitals" {
  (small, capitals) = each(
    ("iı", "İI"),                // Turkish and Azerbaijani
    ("άέήίόύώΐΰ", "ΑΕΗΙΟΥΩΪΫ"),  // Greek drops the accent,
    ("άι", "ΑΪ"),                // and may need a diaeresis in its place.
    ("i\u{307}\u{300}", "Ì"),    // Lithuanian
  )
  expect team_key(small) == team_key(capitals)
}

test "a typeset character has the key of the one on the keyboard" {
  (typed, typeset) = each(("'", "‘’ʼʻ′´`"), ("\"", "“”„«»"), ("-", "‐‑‒–—−"))
  for c in typeset.chars { expect team_key("A{c}z") == team_key("A{typed}z") }
}

test "a full-width character has the key of the one on the keyboard" {
  for code in 0x21..=0x7e {
    typed = Char.of(u32(code)) else panic("it's ASCII")
    wide = Char.of(u32(code + 0xfee0)) else panic("ASCII has full-width forms")
    expect team_key("A{wide}z") == team_key("A{typed}z")
  }
}

test "every quote is one mark and every dash another, and no other character is either" {
  (typed, marks) = each(("'", quotes()), ("-", dashes()))
  key = team_key("A{typed}z")
  var misread = ""
  for code in 0..0x2_0000 {
    c = Char.of(u32(code)) else continue

    // Some characters are just another form of a mark, such as a raised minus sign.
    is_mark = marks.has(c) or unicode.nfkc("{c}").chars.all(plain => marks.has(plain))
    if (team_key("A{c}z") == key) != is_mark { misread.push_char(c) }
  }

  expect misread == ""
}

// Two names for one team in the matches

test "a team can't get in twice by its spelling" {
  expect parse("{header}Avon,Brent,1,0\nBrent,AVON,,") fails BadLine {
    line: 3,
    mistake: :two_spellings("Avon", "AVON"),
  }

  expect parse("{header}Alavés,Brent,1,0\nBrent,Alave\u{301}s,,") fails BadLine {
    line: 3,
    mistake: :two_spellings(_, _),
  }
}

test "a team can't get in twice by Turkish or Greek capitals" {
  (name, capitals) =
    each(("Beşiktaş", "BEŞİKTAŞ"), ("Kasımpaşa", "KASIMPAŞA"), ("Ολυμπιακός", "ΟΛΥΜΠΙΑΚΟΣ"))
  expect parse("{header}{name},Brent,1,0\nBrent,{capitals},,") fails BadLine {
    line: 3,
    mistake: :two_spellings(_, _),
  }
}

test "a team can't get in twice by a curly apostrophe" {
  expect parse("{header}Queen's Park,Brent,1,0\nBrent,Queen’s Park,,") fails BadLine {
    line: 3,
    mistake: :two_spellings(_, _),
  }
}

test "a team can't get in twice by an invisible character, as pasted from a web page" {
  expect parse("{header}Avon,Brent,1,0\nBrent,Avon\u{200b},,") fails BadLine {
    line: 3,
    mistake: :two_spellings(_, _),
  }

  expect parse("{header}Avon,\u{200b},1,0") fails BadLine { line: 2, mistake: :blank_name }
}

test "a team can't get in twice by an invisible character between two spaces" {
  expect parse("{header}Avon Town,Brent,1,0\nBrent,Avon \u{200b} Town,,") fails BadLine {
    line: 3,
    mistake: :two_spellings(_, _),
  }
}

test "no mix of spaces and hidden characters makes a second team" (
  start: Slips,
  middle: Slips,
  end: Slips,
) {
  name = "{pasted(start)}Avon {pasted(middle)}Town{pasted(end)}"
  text = "{header}Avon Town,Brent,1,0\nBrent,{name},,"
  if (start + middle + end).all(slip => slip is :space | :no_break_space) {
    expect teams(parse(text).matches).keys() == ["Avon Town", "Brent"]
  } else {
    expect parse(text) fails BadLine { line: 3, mistake: :two_spellings(_, _) }
  }
}

test "no mix of quotes and dashes makes a second team" (seed: u64) {
  var rng = random.new(seed)
  first = restyled_name(edit rng)
  second = if rng.below(8) == 0 { first } else { restyled_name(edit rng) }
  text = "{header}{quoted_cell(first)},Brent,1,0\nBrent,{quoted_cell(second)},,"
  if first == second {
    expect teams(parse(text).matches).keys() == [first, "Brent"]
  } else {
    expect parse(text) fails BadLine { line: 3, mistake: :two_spellings(_, _) }
  }
}

test "teams whose names are merely alike stay apart" {
  (first, second) = each(
    ("KäPa", "KaPa"),
    ("Żory", "Zory"),
    ("ガス", "カス"),
    ("Άρης", "Έρης"),
    ("Avon A", "Avon A'"),
    ("Avon 1-1", "Avon 11"),
    ("Avon 1-1", "Avon 1--1"),
    ("Avon 'B'", "Avon 'B"),
    ("Avon 'B", "Avon ' 'B"),
  )
  expect teams(parse("{header}{first},{second},1,0").matches).keys() == [first, second]
}
