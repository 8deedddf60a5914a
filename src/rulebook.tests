test "tiebreakers keep their order, after points" {
  book = parse(`{"tiebreakers": ["head_to_head_points", "wins"]}`).book.value
  expect book.steps() == [:single(:points), :single(:head_to_head_points), :single(:wins)]
  expect (book.win, book.draw) == (3, 1)
}

expect parse(`{"win": 2, "tiebreakers": []}`).book.value
  == Rulebook { win: 2, draw: 1, tiebreakers: [] }

test "a slip in the rules is refused, and never ignored" {
  text = each(
    `{"tiebreakers": ["coin_toss"]}`,
    `{"wins": 2, "tiebreakers": []}`,
    `{"win": 1, "draw": 3, "tiebreakers": []}`,
    `{"draw": -1, "tiebreakers": []}`,
    `{}`,
    `{"team": ["A", "B"], "tiebreakers": []}`,
    `{"teams": "A, B", "tiebreakers": []}`,
    `{"teams": ["A", 2], "tiebreakers": []}`,
    `{"teams": null, "tiebreakers": []}`,
  )
  expect parse(text) fails json.Error { .. }
}

test "a fixture limit is a whole number of at least 1" {
  limit = each(1, 2, 1_000_000)
  expect parse("\{\"fixture_limit\": {limit}, \"tiebreakers\": []}").fixture_limit == limit
}

test "a fixture limit that isn't a whole number of at least 1 is refused" {
  limit = each("0", "-1", "1.5", `"1"`, "true", "null", "[1]")
  expect parse("\{\"fixture_limit\": {limit}, \"tiebreakers\": []}") fails json.Error {
    path: "fixture_limit",
    ..,
  }
}

fn refusal(text: Str) -> Text? {
  _ = parse(text) catch e { return "{e}" }
  none
}

// The choices in a refusal that ends as in "must be a, b or c".
fn choices_offered(text: Str) -> Set<Text> {
  said = refusal(text) else panic("these rules are refused")
  (_, some(choices)) = said.cut_text("must be ") else return Set()
  Set.of(choices.trim_suffix(".").replace(" or ", ", ").split_text(", ").map(word => "{word}"))
}

test "wherever a word is misspelt, the choices offered are just those that would be taken" {
  rules = each(
    `{"tiebreakers": [?]}`,
    `{"tiebreakers": [[?]]}`,
    `{"tiebreakers": ["wins", ["head_to_head_wins", ?], "points"]}`,
    `{"tiebreakers": [["head_to_head_wins"], ?]}`,
    `{"tiebreakers": [["head_to_head_wins"]], "start_again": ?}`,
  )
  slip = each("", "head_to_head_pts", "Wins", "[0][0]")
  words = Rule.all.map(rule => "{rule.name}") + StartAgain.all.map(value => "{value.name}")
  taken = words.filter(word => refusal(rules.replace("?", json.quote(word))) is none)
  expect choices_offered(rules.replace("?", json.quote(slip))) == Set.of(taken)
}

// Every key, as json writes the rules when none is left out.
fn written_keys() -> Set<Text> {
  book = Flat(Rulebook { tiebreakers: [], min_meetings: 1 })
  written = json.encode(RulesFile { book, teams: ["A", "B"], fixture_limit: 1, qualify: 1 })
  Set.of(json.parse(written).root().entries().map(member => "{member.name}"))
}

test "any unknown key is named with its line, and offered just the keys that the rules have" {
  known = each(written_keys().keys())
  key = each("{known}s", known[1..], known.upper_ascii(), "{known} ", "{known}[0][0]", "é", "")
  text = "\{\"tiebreakers\": [],\n\"{key}\":\n1}"
  expect refusal(text) is some(said) and said.starts_with("line 2: \"{key}\" ")
  expect choices_offered(text) == written_keys()
}

expect refusal(`{"wins": 2, "tiebreakers": []}`) is some(said)
  and said.contains("Did you mean win?")
