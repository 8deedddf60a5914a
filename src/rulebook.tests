test "tiebreakers keep their order, after points" {
  book = parse(`{"tiebreakers": ["head_to_head_points", "wins"]}`)
  expect book.rules() == [:points, :head_to_head_points, :wins]
  expect (book.win, book.draw) == (3, 1)
}

expect parse(`{"win": 2, "tiebreakers": []}`) == Rulebook { win: 2, draw: 1, tiebreakers: [] }

test "a slip in the rules is refused, and never ignored" {
  text = each(
    `{"tiebreakers": ["coin_toss"]}`,
    `{"wins": 2, "tiebreakers": []}`,
    `{"win": 1, "draw": 3, "tiebreakers": []}`,
    `{"draw": -1, "tiebreakers": []}`,
    `{}`,
  )
  expect parse(text) fails json.Error { .. }
}
