# Notes

## Rules that must always hold
1. Every team appears in the table exactly once, so no two rows have names that differ only in case,
   typography or hidden characters. When the teams are listed, any table shows exactly those.
2. The order of the matches in the file never changes a team's place.
3. A mini-table uses only the matches among the teams that are still tied, and decides no place
   before they've met as often as the rules ask. Teams stay tied until a block ends.
4. Teams are shown as level when no rule that's applied to them separates them, and only then. If
   they've all met often enough, every head-to-head rule has found them equal, in a mini-table that
   counted.
5. The totals are the older module's, except that a deduction comes off its own team's overall
   points. Nobody is placed above a team with more points after deductions.
6. A scoreline is marked wrong when the old display would misplace a team, and only then.
7. If the older module fails or lists the wrong teams, nothing is shown, and the exit code isn't 0.
8. When there's a fixture limit, no table counts a fixture more often than that, the live match
   included.
9. `teams`, `fixture_limit` and `qualify` never change a place, a figure or a verdict. The first two
   only ever refuse, so files that pass them get exactly the answer that they'd get without them.
10. The table and the captions agree on who goes through. Level teams are all told the same, and no
    more than `qualify` teams are told that they go through.

## Other rules

### The table
- A team with no result yet is in the table, with no points, and counts among the teams that
  `qualify` is checked against. A loss earns nothing.
- Level teams are listed in the order of their names' characters.
- The old display can't show teams as level, so any level teams make it wrong. That's reported as
  "splits level teams", unless it also has teams "out of order".

### Captions and notes
- A caption has a sentence for each rule of a block that separates any of the teams still equal with
  its own. It names only those, but its figures and the size that it gives are the whole
  mini-table's.
- A caption says that a mini-table doesn't count yet once for each tie in which one was passed over.
  One that the tie never reached, or had already gone past, wasn't passed over.
- A caption lists rivals from best to worst by the figure that it quotes. It names up to four teams
  in a list, and gives just the count of a longer one.
- Only exactly 1 is a "point", so it's "-1 points".
- A caption's first sentence and the notes under the table write numbers of points with commas, as
  in "1,000 points". A caption's figures in brackets have none, as in "Avon (1000)", and nor do the
  table's columns.

### Names
- Extra spaces in a name in the matches are dropped.
- Typography includes forms such as full-width letters. Quotes are in a row if only hidden
  characters stand between them, but not if a space does.
- Case includes Turkish and Greek capitals, so the dot on an i and the accents on Greek letters
  don't tell two teams apart. Any other accent does.

### The files
- A team that plays itself, half a score and a file with no matches are refused.
- A quoted cell may hold a line break. But a row that has one is refused if its cells also hold a
  whole line's worth of commas, since stray quotes, such as ditto marks, may have hidden a match.
  The header has to be on one line.
- A team's goals in a match, and the points for a result, run from 0 to 9999. A draw can't be worth
  more than a win.
- A deduction, a `min_meetings`, a `qualify` or a `fixture_limit` that's written as `1.0` is
  refused.
- To do without a key of the rules, leave it out, since a `null` is refused. An empty `deductions`
  deducts nothing, and an empty `teams` lets no team in.
- An unknown key in the rules is refused by name, with the keys that are allowed. A misspelt rule is
  refused with the rules that could stand there, which in a block are only the head-to-head ones.
