# Notes

## Open questions
None.

## Rules that must always hold
1. Every team appears in the table exactly once.
2. The order of the matches in the file never changes a team's place.
3. A mini-table uses only the matches among the teams that are still tied. Teams stay tied until a
   block ends.
4. Teams are shown as level when no rule that's applied to them separates them, and only then.
5. The totals are the old module's, less deductions, and nobody is placed above a team with more
   points after deductions.
6. A scoreline is marked wrong when the old display would misplace a team, and only then.
7. If the old module fails or lists the wrong teams, nothing is shown, and the exit code isn't 0.
8. When the teams are listed, any table shows exactly those teams, once each.
9. When there's a fixture limit, no table counts a fixture more often than that, the live match
   included.
10. `teams` and `fixture_limit` only ever refuse. Files that pass them get exactly the answer that
    they'd get without them.
11. Rules with no block, `start_again`, `min_meetings` or `deductions` get exactly the answers that
    they got before there were such options, except in how quotes and dashes are compared, and in
    the advice on an unknown key.
12. No mini-table decides a place before its teams have met as often as the rules ask.
13. A deduction changes no figure but that team's overall points.
14. Rules without `qualify` get exactly the answers that they got before there was such a key,
    except in how quotes and dashes are compared, starting again after a mini-table is passed over,
    `compare`'s line on deductions, and the advice on misspelt rules.
15. `qualify` never changes a place, a figure or a verdict.
16. The table and the captions agree on who goes through.
17. Level teams are all told the same about going through, and no more than `qualify` teams are told
    that they do.
18. No table has two teams whose names differ only in the style of their quotes or dashes.
19. If all the teams that share a place have met often enough, every head-to-head rule has found them
    equal, in a mini-table that counted.
20. Starting again after a mini-table is passed over changes no place in a table where none is.

## Other rules
- Without `min_meetings`, a mini-table counts even if its teams haven't all met. So mid-season a
  team can lose a tie to one that it hasn't played.
- The old display is given the supplied points and tiebreakers, with each block opened out in order.
  It knows nothing of `start_again`, `min_meetings` or `deductions`.
- A caption has a sentence for each rule of a block that separates any of the teams still equal with
  its own. It names only those, but its figures and its N are the whole mini-table's.
- A caption says that a mini-table doesn't count yet once for each tie in which one was passed over.
  One that the tie never reached, or had already gone past, wasn't passed over.
- `compare` assumes that the old display runs the build's Python, and has the matches in the file's
  order. So its mistakes can change with either, though the proper places can't.
- Level teams are listed in the order of their names' characters, and the next team skips the places
  that they share, as in 1, =2, =2, 4.
- The old display can't show teams as level, so any level teams make it wrong. That's reported as
  "splits level teams", unless it also has teams "out of order".
- A team with no result yet is in the table, with no points. A loss earns nothing.
- An empty `deductions` deducts nothing. A deduction, a `min_meetings` or a `qualify` that's written
  as `1.0` is refused.
- An unknown key in the rules is refused by name, with the keys that are allowed. A misspelt rule is
  refused with the rules that could stand there, which in a block are only the head-to-head ones.
- `qualify` is checked against all the teams in the matches, including any with no result yet.
- Only exactly 1 is a "point", so it's "-1 points". Captions and notes write points and deductions
  with commas, as in 1,000.
- A repeated line counts as another match, unless it goes over `fixture_limit`.
- To do without `teams` or `fixture_limit`, leave it out. A `null` is refused, as is a limit that's
  written as `1.0`, and an empty list lets no team in.
- The live match has to be in the file with no score. If it's there more than once, it's the first.
  Case, typography, extra spaces and hidden characters don't matter in `--home` and `--away`, and
  `--score` is 0-0 if it's left out.
- Extra spaces in a name in the file are dropped. Two names that differ only in case, typography or
  hidden characters are refused, as are a team that plays itself, half a score and a file with no
  matches.
- Typography is the style of a quote or a dash, as in README.md, and forms such as full-width
  letters. Quotes are in a row if only hidden characters stand between them, but not if a space does.
- Case includes Turkish and Greek capitals, so the dot on an i and the accents on Greek letters
  don't tell two teams apart. Any other accent does.
- A quoted cell may hold a line break. But a row that has one is refused if its cells also hold a
  whole line's worth of commas, since stray quotes, such as ditto marks, may have hidden a match.
  The header has to be on one line.
- A team's goals in a match, and the points for a result, run from 0 to 9999. A draw can't be worth
  more than a win.
- A caption lists rivals from best to worst by the figure that it quotes. It names up to four teams
  in a list, and gives just the count of a longer one.
