test "tiebreakers keep their order, after points" {
  book = parse(`{"tiebreakers": ["head_to_head_points", "wins"]}`).book.value
  expect book.steps() == [:single(:points), :single(:head_to_head_points), :single(:wins)]
  expect (book.win, book.draw) == (3, 1)
}

expect parse(`{"win": 2, "tiebreakers": []}`).book.value
  == Rulebook { win: 2, draw: 1, tiebreakers: [] }

test "a slip in the rules is refused, and never ignored" {
  text = each(
    `{"tiebreakers": ["coin_toss"]}`,
    `{"wins": 2, "tiebreakers": []}`,
    `{"win": 1, "draw": 3, "tiebreakers": []}`,
    `{"draw": -1, "tiebreakers": []}`,
    `{}`,
    `{"team": ["A", "B"], "tiebreakers": []}`,
    `{"teams": "A, B", "tiebreakers": []}`,
    `{"teams": ["A", 2], "tiebreakers": []}`,
    `{"teams": null, "tiebreakers": []}`,
  )
  expect parse(text) fails json.Error { .. }
}

test "a fixture limit is a whole number of at least 1" {
  limit = each(1, 2, 1_000_000)
  expect parse("\{\"fixture_limit\": {limit}, \"tiebreakers\": []}").fixture_limit == limit
}

test "and anything else is refused" {
  limit = each("0", "-1", "1.5", `"1"`, "true", "null", "[1]")
  expect parse("\{\"fixture_limit\": {limit}, \"tiebreakers\": []}") fails json.Error {
    path: "fixture_limit",
    ..,
  }
}
