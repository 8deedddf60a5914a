import ./samples { played, unplayed }

test "the live score fills in one match, even if the teams are to meet again" {
  matches = [played("A", 0, 0, "B"), unplayed("A", "B"), unplayed("A", "B")]
  game = LiveMatch.find(matches, "a", "B")
  score = Score { home: 2, away: 1 }
  expect game.season_at(score)
    == [played("A", 0, 0, "B"), played("A", 2, 1, "B"), unplayed("A", "B")]
  expect game.scoreline(score) == "A 2-1 B"
}

test "only a match that's still to be played can be live" {
  matches = [played("A", 1, 0, "B"), unplayed("B", "C")]
  expect LiveMatch.find(matches, "A", "B") fails :already_played
  expect LiveMatch.find(matches, "C", "B") fails :other_way_round
  expect LiveMatch.find(matches, "B", "X") fails :not_listed
}

test "a name can be typed without the file's hidden characters, or with extra spaces" {
  (listed, typed) = each(("Av\u{ad}on", "Avon"), ("Avon Town", "Avon  Town"))
  expect LiveMatch.find([unplayed(listed, "B")], typed, "B").home == listed
  expect LiveMatch.find([unplayed("B", listed)], "B", typed).away == listed
}

test "a name can be typed in any language's capitals, or with a plain apostrophe" {
  (listed, typed) = each(("Beşiktaş", "BEŞİKTAŞ"), ("Queen’s Park", "Queen's Park"))
  expect LiveMatch.find([unplayed(listed, "B")], typed, "B").home == listed
}
