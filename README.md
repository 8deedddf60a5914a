# The Table as It Stands

`standings` shows a scoreboard crew where the live score would leave each team. Their older Python
module, [legacy/scoreboard.py](legacy/scoreboard.py), breaks ties two teams at a time, which goes in
a circle when A beat B, B beat C and C beat A. This command still calls that module for the totals,
but breaks ties with repeated mini-tables, and lists the scorelines that the old display gets wrong.

## Running it

Build it with `stet build`, which needs Python 3.11 or later and a C compiler. That writes tmp/main,
and beside it the folder main.foreign, which has to stay with it. Build with the version of Python
that the crew's display runs, since versions can order a circle differently, as 3.12 and 3.13 do.

**`table`** prints the standings. Level teams share a place, marked as in `=2`. Leave out `--home`,
`--away` and `--score` for the table before kick-off.

    $ files="--matches example/matches.csv --rules example/rules.json"
    $ tmp/main table $files --home Calder --away Avon --score 3-0
    As it stands: Calder 3-0 Avon

    Pos  Team     P  W  D  L  GF  GA  GD  Pts
      1  Calder   3  2  0  1   4   2  +2    6
      2  Brent    3  2  0  1   5   3  +2    6
      3  Avon     3  2  0  1   3   3   0    6
      4  Derwent  3  0  0  3   1   5  -4    0

**`captions`** explains each position, one to a line.

    $ tmp/main captions $files --home Calder --away Avon --score 3-0
    As it stands: Calder 3-0 Avon

    Calder are 1st with 6 points. On goal difference in a mini-table of 3, Calder (+1) are ahead of Brent (0) and Avon (-1).
    ...

**`compare`** tries the current score, and each one with up to `--more` further goals a side (0 to 20,
and 3 by default). Under each wrong scoreline, it names the teams that the old display would
misplace.

    $ tmp/main compare $files --home Calder --away Avon --score 1-0 --more 1
    As it stands: Calder 1-0 Avon

    Score  Calder  Avon  Old display
    1-0    3rd     1st   right
    1-1    3rd     1st   right
    2-0    2nd     3rd   WRONG: out of order
    2-1    3rd     1st   right

    The old display would be wrong on 1 of 4 scorelines.

    Calder 2-0 Avon
      Shown 2nd, but Brent are 1st with 6 points. On overall goal difference, Brent (+2) are ahead of Avon (+1) and Calder (+1).
    ...

It exits with 2 for a mistake in the options or the files, or if the older module can't start. It
exits with 1 if that module raises an error or lists the wrong teams, or the output can't be
written, and with 101 if the module crashes or gives a negative total. Finding the old display wrong
isn't a failure.

## The two files

**The matches** are [CSV](example/matches.csv), with the columns `home`, `away`, `home_goals` and
`away_goals`. Leave the goals blank for the live match, and for any that hasn't started. For a match
in progress at another ground, put in its current score. Spell each team the same way throughout.
For `compare`, list the matches in the order that the old display has them, since its mistakes
depend on that.

Two names in the matches that differ only in the style of their quotes or dashes are refused, and
either style finds the team in `--home`, `--away`, `teams` and `deductions`.
- All apostrophes and quotes are the same mark, single or double, and several in a row count as one.
  They're Unicode's quotation marks, the accents `` ` `` and ´, the primes ′ and ″, the modifier
  letters U+02B9 to U+02BC, and Hebrew's geresh and gershayim (U+05F3 and U+05F4).
- All of Unicode's dash punctuation, and the minus sign, count as a hyphen. Two in a row are two.

*Other lookalikes, or a mark that's left out, still make a different name,* as Avon B is from
Avon 'B'. Listing the [`teams`](#catching-slips) catches those.

**The rules** are [JSON](example/rules.json): the points for a `win` and a `draw` (3 and 1 by
default), and the `tiebreakers` in order.

| From the whole season | From the tied teams' mini-table |
|-|-|
| (points always come first) | `head_to_head_points` |
| `goal_difference` | `head_to_head_goal_difference` |
| `goals_scored` | `head_to_head_goals_scored` |
| `away_goals` | `head_to_head_away_goals` |
| `wins` | `head_to_head_wins` |

A tie is split by the first rule that tells any of its teams apart. Teams that are still tied start
again from the first rule, with a mini-table of just their own matches.

### Following a competition's regulations

Four options work in every command, alone or together.

**A block** is an entry of `tiebreakers` that's a list of one or more head-to-head rules. One
mini-table is drawn up for the tied teams, and they're ordered on it by the first rule, then the
second, and so on. If that separates any, those still equal start again from the first tiebreaker.

**`start_again`** is `"always"` by default. With `"after_head_to_head"`, the teams that an overall
rule's split leaves tied go on to the next entry. If the entries run out they're level, even if an
earlier one would now separate them. A head-to-head rule's or a block's split always starts again.
So does an overall rule's, if a mini-table was passed over in that tie because of `min_meetings`.

**`min_meetings`** is a whole number of at least 1. Head-to-head rules and blocks are passed over
unless every pair of the tied teams has that many matches with a score, at either ground, and the
caption says so. The live match counts, and each smaller tie is judged afresh.

**`deductions`** takes from 1 to 9999 points off a team, as in `{"Avon": 3}`. What's left, which may
be negative, is shown and decides who is ahead and who is tied, but mini-tables ignore deductions.
The caption and a note under the table give the amount. Names are compared as `--home` is, and one
that's in no match, or a team that's given twice, is refused.

The old display gets each block opened out in order. It knows nothing of the three keys, and
`compare` reports the places that it therefore gets wrong. A deduction that moves nobody leaves a
scoreline "right", so whenever any team has one, this line follows the count:

    That counts places only. It also shows too many points for any team with a deduction.

These rules break ties [UEFA's way](example/uefa.json), which puts Romania top of Euro 2024's
Group E:

    {
      "tiebreakers": [
        ["head_to_head_points", "head_to_head_goal_difference", "head_to_head_goals_scored"],
        "goal_difference",
        "goals_scored"
      ],
      "start_again": "after_head_to_head"
    }

These [wait for two meetings](example/two_meetings.json) before a mini-table counts:

    {
      "tiebreakers": [
        "head_to_head_points",
        "head_to_head_goal_difference",
        "goal_difference",
        "goals_scored"
      ],
      "min_meetings": 2
    }

### Showing who goes through

**`qualify`** is the number of teams that go through from the top of the table. It's a whole number
of at least 1, and less than the number of teams. With `"qualify": 2` added to the example's rules,
`table` draws a line under them:

    $ tmp/main table $files --home Calder --away Avon --score 3-0
    As it stands: Calder 3-0 Avon

    Pos  Team     P  W  D  L  GF  GA  GD  Pts
      1  Calder   3  2  0  1   4   2  +2    6
      2  Brent    3  2  0  1   5   3  +2    6
    -----------------------------------------
      3  Avon     3  2  0  1   3   3   0    6
      4  Derwent  3  0  0  3   1   5  -4    0

Each caption then ends with `As it stands, they go through.` or `As it stands, they miss out.` So do
the corrections in `compare`, each for its own scoreline. The old display knows nothing of the key,
and it changes no place, figure or verdict.

*The line never parts level teams,* since they're only listed by name. If there's room for some of
them but not all, it follows the teams above them, and is left out if there are none. Their captions
end with `As it stands, their qualification is undecided.` The table gets a note, before any on
deductions, such as `Undecided: 2 teams are level for 1 place`. There's no last resort, such as
drawing lots.

### Catching slips

The rules may also say what the matches should look like. Every command then refuses a file that
doesn't fit.

**`teams`** lists the league's teams, in any order. Each name in the matches has to be on the list,
and each team has to be on it just once, and have a match, played or not. As in `--home` and
`--away`, case, typography and extra spaces don't matter, and the output has the matches' spelling.
*Without `teams`, a misspelt name, such as Alaves for Alavés, goes unnoticed and makes a second
team.* The list can't catch a slip that spells another listed team, as KaPa does for KäPa.

**`fixture_limit`** is the most lines that may have the same home team and the same away team, with
a score or without. It's a whole number of at least 1, and the return match is a different fixture.
*Without `fixture_limit`, a line that's pasted twice goes unnoticed and counts twice.* A repeat that
stays within the limit still counts, so it helps to list the matches that are still to come.

*But where a fixture is listed again with no score, a finished match can count twice.* The live
score goes into the first line for that fixture with no score. If you enter the result at full time
and run the same live command, the score goes into the next line too, and nothing can tell that from
a real second match. So drop `--home`, `--away` and `--score` once the result is entered.

## How far to trust it

### Proved

The proofs cover what's worked out, and take the older module's answers as given. Reading the files,
handing the matches and the live score to each command, and printing the answer are only tested. So
is the fact that good input always gets an answer.

The table:
- Every team is in it exactly once. Its totals are the ones that the older module gave for these
  matches and the supplied rules, less deductions.
- Ties are broken as described above, including with blocks, `start_again`, `min_meetings` and
  `deductions`. Rules with none of those give the same places as before they were added.
- A mini-table counts exactly the matches among the teams that are tied when its rule or block is
  reached, and each match adds the right points, goals and wins.
- Until two teams have met `min_meetings` times, one is above the other only if it has more points,
  or is better by one of the supplied overall rules.
- If all the teams that share a place have met often enough, each head-to-head rule and block has
  found them equal in a mini-table that counted. That may be the mini-table of a larger tie.
- If none of a team's ties passes over a mini-table, it has the place that it would have if only
  `start_again` said when teams go back.
- A team loses exactly its own deduction, and no figure but its overall points changes.
- Given the same totals, neither their order nor that of the matches changes a team's place.
- Teams share a place just when no rule that's applied to them separates them. Every rule is
  applied, unless `start_again` or `min_meetings` skips it.
- A team with more points after deductions always has a better place.
- The rows run from top to bottom, and the places as in 1, 2, 2, 4.

The live match and `compare`:
- The live match is the first between its teams that has no score, and it's refused only if there's
  none. The live score goes into that match, and every other stays as and where it was.
- Each scoreline in the range is tried once, and no other is. There are never more than 441.
- A team's old place is its position in the order that the older module gave for that scoreline,
  under the supplied points and tiebreakers, with each block opened out in order.
- A scoreline is "right" exactly when every team's old place is its proper one, so never when teams
  are level. It's "out of order" exactly when the old display has a team above one with a better
  place. It gets as many corrections as there are misplaced teams, with their old places.

The checks on the files:
- When the teams are listed, every table in every command has exactly those teams, once each.
- When there's a fixture limit, no table counts a fixture more often, the live match included.
- No table is drawn up with two deductions for one team.
- The checks of `teams`, `fixture_limit` and the names in `deductions` fail just when that key's rule
  is broken, and so does the check that `qualify` is less than the number of teams. That every
  command then refuses a deduction for an unknown team, or too large a `qualify`, is only tested.

Who goes through:
- The top `qualify` teams go through and the rest miss out, except that level teams are undecided
  when there's room for some of them but not all.
- No more than `qualify` teams go through, level teams fare alike, and none fares worse than a team
  below it.
- The position worked out for the line has just the teams that go through above it, and every table
  and caption is given the supplied `qualify`. That the printed line and the printed captions follow
  this, and so agree, is only tested.

The command doesn't exit with 0 after the older module has failed, or listed the wrong teams.

### Checked on every call

The older module lists each team in the matches exactly once. If it doesn't, no table is shown.

### Only tested

- **The Python:** its totals, that they don't depend on the order of the matches, and its old order.
  A circle's old order is an accident of how Python sorts, so beyond a few examples it's only tested
  to put points first.
- **The input:** reading the files, refusing a key's bad value, the advice on a misspelt rule or key,
  deciding whether two names are one team's, quotes and dashes included, and passing the matches and
  the options to each command.
- **The checks for slips:** which line and which names a refusal gives, and that files that pass get
  the same output as they would without the keys.
- **`qualify`:** drawing the line, the note on undecided teams, each caption's last sentence, and
  that the rest of the output is the same as without the key.
- **The rules' names:** which figure each stands for, whether it's head-to-head, which rules an
  entry of `tiebreakers` holds, and reading a figure from the totals.
- **The output:** the captions, including when they say that a mini-table doesn't count yet, the
  notes on deductions, the `=` and "joint" of level teams and the order that they're listed in, the
  two live teams' positions in `compare` and its line on deductions, the layout, and which exit code a
  failure gets.

The tests run each command on generated leagues and rules. They compare its rows, its verdicts and
each caption's first sentence with those of a separate plain model, in src/model.tests. The rest of
each caption is compared with the model's too, without going through the command.
