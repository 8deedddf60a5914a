// Decides when two names are one team's.
import unicode
import ./season { Match }

const dot_above = '\u{307}'

// Unicode's default rules for case miss that Turkish pairs i with İ and ı with I, and that Greek
// capitals change their accents. Any other accent counts, since it may tell two teams apart.
fn without_case(name: Str) -> Text {
  var folded = "", letter = ' '
  for c in unicode.nfd(unicode.name_key(name)).chars {
    if unicode.category(c) is not :nonspacing_mark {
      letter = if c == 'ı' { 'i' } else { c }
      folded.push_char(letter)
    } else if unicode.script(letter) is not :greek and (letter, c) != ('i', dot_above) {
      folded.push_char(c)
    }
  }

  folded
}

// Any apostrophe or quote, single or double, becomes ', and any dash becomes a hyphen.
fn without_style(c: Char) -> Char {
  match c {
    // Unicode's quotation marks, apart from those that NFKC makes into these.
    '"' | '«' | '»' | '\u{2018}'..='\u{201f}' | '\u{2039}' | '\u{203a}' | '\u{2e42}' => '\''
    '\u{300c}'..='\u{300f}' | '\u{301d}'..='\u{301f}' => '\''

    // What stands in for them: a grave accent, a prime, modifier letters and Hebrew's marks.
    '`' | '′' | '\u{2b9}'..='\u{2bc}' | '\u{5f3}' | '\u{5f4}' => '\''
    '−' => '-'
    else => if unicode.category(c) is :dash_punctuation { '-' } else { c }
  }
}

// Two names have the same key if they differ only in case, typography, extra spaces or hidden
// characters. The spaces go after the hidden ones, since one may stand between two spaces.
pub fn team_key(name: Str) -> Text {
  // NFKC undoes full-width forms and ligatures, but it would make ´ into a space and an accent.
  var visible = ""
  for c in unicode.nfkc(name.replace("´", "'")).chars {
    if unicode.is_default_ignorable(c) { continue }
    plain = without_style(c)
    repeats_quote = plain == '\'' and visible.ends_with("'")
    if not repeats_quote { visible.push_char(plain) }
  }

  without_case(unicode.words(visible).join(" "))
}

// Two positions in a list of names that are one team's.
pub data Repeat { first: Size, second: Size }

// Finds the first name that repeats an earlier one's team.
pub fn find_repeat(names: [Text]) -> Repeat? {
  claim (result is none) == names.all_distinct(name => team_key(name))

  var first_at = Map<Text, Size>()
  for at, name in names {
    invariant every key: Text {
      first_at.has(key) == names[..at].any(each => team_key(each) == key)
    }

    key = team_key(name)
    if first_at.get(key) is some(first) { return Repeat { first, second: at } }
    first_at[key] = at
  }

  none
}

// No team goes by two names in these matches.
pub spec fn has_one_spelling_each(matches: [Match]) -> Bool {
  every first in matches {
    every second in matches {
      is_one_spelling(first.home, second.home)
        and is_one_spelling(first.home, second.away)
        and is_one_spelling(first.away, second.away)
    }
  }
}

spec fn is_one_spelling(first: Str, second: Str) -> Bool {
  if team_key(first) == team_key(second) { first == second }
}
