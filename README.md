# The Table as It Stands

`standings` is a command for a stadium's scoreboard crew. During a match, it shows where the current
score would leave each team in the league, and writes a caption that explains each position.

The crew's old display runs an older Python module, [legacy/scoreboard.py](legacy/scoreboard.py).
That breaks ties two teams at a time, which goes in a circle when A beat B, B beat C and C beat A.
This command takes its totals from the same module, but it breaks ties with *mini-tables*, which
count only the matches among the teams that are still tied. It can also list the scorelines that the
old display would get wrong.

## Building it

Run `stet build` in this folder. It needs Python 3.11 or later and a C compiler. It writes the
command to tmp/main, and beside it the folder main.foreign, which has to stay with it. The examples
below then run from this folder, just as they're shown.

## On match day

You give the command two files. One has [the season's matches](#the-matches), with the goals left
blank for the live match, and the other has [the competition's rules](#the-rules). You name the live
match with `--home` and `--away`, and give its score with `--score`, which is 0-0 if you leave it
out. Read [the limits](#limits-to-know-about) before you put an answer on the screen.

### Showing the table

`table` prints the standings. Level teams share a place, marked as in `=2`. Leave out `--home`,
`--away` and `--score` for the table before kick-off.

    $ tmp/main table --matches example/matches.csv --rules example/rules.json \
        --home Calder --away Avon --score 3-0
    As it stands: Calder 3-0 Avon

    Pos  Team     P  W  D  L  GF  GA  GD  Pts
      1  Calder   3  2  0  1   4   2  +2    6
      2  Brent    3  2  0  1   5   3  +2    6
      3  Avon     3  2  0  1   3   3   0    6
      4  Derwent  3  0  0  3   1   5  -4    0

### Explaining each position

`captions` prints a line for each team.

    $ tmp/main captions --matches example/matches.csv --rules example/rules.json \
        --home Calder --away Avon --score 3-0
    As it stands: Calder 3-0 Avon

    Calder are 1st with 6 points. On goal difference in a mini-table of 3, Calder (+1) are ahead of Brent (0) and Avon (-1).
    Brent are 2nd with 6 points. On goal difference in a mini-table of 3, Brent (0) are behind Calder (+1) but ahead of Avon (-1).
    Avon are 3rd with 6 points. On goal difference in a mini-table of 3, Avon (-1) are behind Calder (+1) and Brent (0).
    Derwent are 4th with 0 points.

### Checking the old display

`compare` tries the current score, and each one with up to `--more` further goals a side (0 to 20,
and 3 by default). Under each wrong scoreline, it names the teams that the old display would
misplace.

    $ tmp/main compare --matches example/matches.csv --rules example/rules.json \
        --home Calder --away Avon --score 1-0 --more 1
    As it stands: Calder 1-0 Avon

    Score  Calder  Avon  Old display
    1-0    3rd     1st   right
    1-1    3rd     1st   right
    2-0    2nd     3rd   WRONG: out of order
    2-1    3rd     1st   right

    The old display would be wrong on 1 of 4 scorelines.

    Calder 2-0 Avon
      Shown 2nd, but Brent are 1st with 6 points. On overall goal difference, Brent (+2) are ahead of Avon (+1) and Calder (+1).
      Shown 3rd, but Calder are 2nd with 6 points. On overall goal difference, Calder (+1) are behind Brent (+2). On points in a mini-table of 2, Calder (3) are ahead of Avon (0).
      Shown 1st, but Avon are 3rd with 6 points. On overall goal difference, Avon (+1) are behind Brent (+2). On points in a mini-table of 2, Avon (0) are behind Calder (3).

### Showing who goes through

If the rules say how many teams `qualify`, then `table` draws a line under them. The rules in
[example/top_two.json](example/top_two.json) have `"qualify": 2`.

    $ tmp/main table --matches example/matches.csv --rules example/top_two.json \
        --home Calder --away Avon --score 3-0
    As it stands: Calder 3-0 Avon

    Pos  Team     P  W  D  L  GF  GA  GD  Pts
      1  Calder   3  2  0  1   4   2  +2    6
      2  Brent    3  2  0  1   5   3  +2    6
    -----------------------------------------
      3  Avon     3  2  0  1   3   3   0    6
      4  Derwent  3  0  0  3   1   5  -4    0

Each caption then ends with `As it stands, they go through.` or `As it stands, they miss out.` So do
the corrections in `compare`, each for its own scoreline.

The line never parts level teams, since they're only listed by name. If there's room for some of
them but not all, it follows the teams above them, and is left out if there are none. Their captions
end with `As it stands, their qualification is undecided.` The table gets a note, before any on
deductions, such as `Undecided: 2 teams are level for 1 place`.

### When it fails

The command exits with 2 for a mistake in the options or the files, or if the older module can't
start. It exits with 1 if that module raises an error or lists the wrong teams, or the output can't
be written, and with 101 if the module crashes or gives a negative total. Finding the old display
wrong isn't a failure.

## Limits to know about

Each of these can put something misleading on the screen, though the command succeeds.

### Slips in the matches

- **A finished match can count twice,** where its fixture is listed again with no score. The live
  score goes into the first line for that fixture with no score. If you enter the result at full
  time and run the same live command, the score goes into the next line too, and nothing can tell
  that from a real second match. So drop `--home`, `--away` and `--score` once the result is
  entered.
- **A misspelt name makes a second team,** unless the rules list the [`teams`](#catching-slips).
  That goes for a missing accent, as in Alaves for Alavés, a mark that's left out, as in Avon B for
  Avon 'B', and any lookalike that isn't in [the fine print](#fine-print-on-names). Even the list
  can't catch a slip that spells another listed team, as KaPa does for KäPa.
- **A line that's pasted twice counts twice,** unless it goes over the
  [`fixture_limit`](#catching-slips). A repeat that stays within the limit still counts, so it helps
  to list the matches that are still to come.
- **A match that's entered again with its teams swapped passes `fixture_limit`.** If Avon 2-0 Brent
  is also entered as Brent 0-2 Avon, that's taken for the return match.
- **Extra columns are ignored,** so a match that one of them marks as abandoned still counts. Take
  its line out, or leave its goals blank.
- **A file that's cut short can go unnoticed,** even if the cut is inside its last number. The lost
  matches don't count, and a score of 2-10 can be read as 2-1.

### Ties

- **A mini-table counts even if its teams haven't all met,** unless the rules have `min_meetings`.
  So mid-season a team can lose a tie to one that it hasn't played.
- **There's no last resort,** such as drawing lots. Teams that no rule separates stay level, even if
  only some of them can go through.

### Comparing with the old display

- **The old display's mistakes depend on the order of the matches.** List them in the order that the
  display has them, since `compare` can't check that.
- **They depend on the version of Python too.** Build with the version that the display runs, since
  versions can order a circle differently, as 3.12 and 3.13 do.
- **"Right" is only about places.** A deduction that moves nobody leaves a scoreline "right". So
  whenever any team has one, this line follows the count:
  `That counts places only. It also shows too many points for any team with a deduction.`

## The matches

The matches are [CSV](example/matches.csv), with the columns `home`, `away`, `home_goals` and
`away_goals`. The live match has to be listed. Leave the goals blank for it, and for any match that
hasn't started. For a match in progress at another ground, put in its current score.

Spell each team the same way throughout. Two names in the matches that differ only in case,
typography or hidden characters are refused. Those differences, and extra spaces, don't matter when
you name a team in `--home`, `--away`, `teams` or `deductions`, and the output always has the
matches' spelling.

## The rules

The rules are [JSON](example/rules.json). They give the points for a `win` and a `draw`, which are 3
and 1 by default, and list the `tiebreakers` in order. These are the tiebreakers to choose from:

| From the whole season | From the tied teams' mini-table |
|-|-|
| (points always come first) | `head_to_head_points` |
| `goal_difference` | `head_to_head_goal_difference` |
| `goals_scored` | `head_to_head_goals_scored` |
| `away_goals` | `head_to_head_away_goals` |
| `wins` | `head_to_head_wins` |

A tie is split by the first rule that tells any of its teams apart. Teams that are still tied start
again from the first rule, with a mini-table of just their own matches.

### Following a competition's regulations

These four options work in every command, alone or together.

**A block** is an entry of `tiebreakers` that's a list of one or more head-to-head rules. One
mini-table is drawn up for the tied teams, and they're ordered on it by the first rule, then the
second, and so on. If that separates any, those still equal start again from the first tiebreaker.

**`start_again`** is `"always"` by default. With `"after_head_to_head"`, the teams that an overall
rule's split leaves tied go on to the next entry. If the entries run out they're level, even if an
earlier one would now separate them. A head-to-head rule's or a block's split always starts again.
So does an overall rule's, if a mini-table was passed over in that tie because of `min_meetings`.

**`min_meetings`** is a whole number of at least 1. Head-to-head rules and blocks are passed over
unless every pair of the tied teams has that many matches with a score, at either ground, and the
caption says so. The live match counts, and each smaller tie is judged afresh.

**`deductions`** takes from 1 to 9999 points off a team, as in `{"Avon": 3}`. What's left, which may
be negative, is shown and decides who is ahead and who is tied, but mini-tables ignore deductions.
The caption and a note under the table give the amount. Names are compared as `--home` is, and one
that's in no match, or a team that's given twice, is refused.

The old display gets each block opened out in order. It knows nothing of the other three options,
and `compare` reports the places that it therefore gets wrong.

These rules break ties [UEFA's way](example/uefa.json), which puts Romania top of Euro 2024's
Group E:

    {
      "tiebreakers": [
        ["head_to_head_points", "head_to_head_goal_difference", "head_to_head_goals_scored"],
        "goal_difference",
        "goals_scored"
      ],
      "start_again": "after_head_to_head"
    }

These [wait for two meetings](example/two_meetings.json) before a mini-table counts:

    {
      "tiebreakers": [
        "head_to_head_points",
        "head_to_head_goal_difference",
        "goal_difference",
        "goals_scored"
      ],
      "min_meetings": 2
    }

### Saying how many go through

**`qualify`** is the number of teams that go through from the top of the table. It's a whole number
of at least 1, and less than the number of teams. The old display knows nothing of it, and it
changes no place, figure or verdict.

### Catching slips

The rules may also say what the matches should look like. Every command then refuses a file that
doesn't fit.

**`teams`** lists the league's teams, in any order. Each name in the matches has to be on the list,
and each team has to be on it just once, and have a match, played or not.

**`fixture_limit`** is the most lines that may have the same home team and the same away team, with
a score or without. It's a whole number of at least 1, and the return match is a different fixture.

## How far to trust it

What's *proved* has been shown by Stet's compiler to hold for every input. What's *only tested* has
been tried on examples and on generated leagues, so a mistake could still hide there.

### Proved

The proofs cover what's worked out, and take the older module's answers as given. Reading the files,
handing the matches and the live score to each command, and printing the answer are only tested. So
is the fact that good input always gets an answer.

These are proved of the table:
- Every team is in it exactly once. Its totals are the ones that the older module gave for these
  matches and the supplied rules, less deductions.
- Ties are broken as described above, including with blocks, `start_again`, `min_meetings` and
  `deductions`. With no block, no `min_meetings` and the default `start_again`, the first rule that
  separates any of the tied teams decides, and those that are still tied start again.
- A mini-table counts exactly the matches among the teams that are tied when its rule or block is
  reached, and each match adds the right points, goals and wins.
- Until two teams have met `min_meetings` times, one is above the other only if it has more points,
  or is better by one of the supplied overall rules.
- If all the teams that share a place have met often enough, each head-to-head rule and block has
  found them equal in a mini-table that counted. That may be the mini-table of a larger tie.
- If none of a team's ties passes over a mini-table, it has the place that it would have if only
  `start_again` said when teams go back.
- A team loses exactly its own deduction, and no figure but its overall points changes.
- Given the same totals, neither their order nor that of the matches changes a team's place.
- Teams share a place just when no rule that's applied to them separates them. Every rule is
  applied, unless `start_again` or `min_meetings` skips it.
- A team with more points after deductions always has a better place.
- The rows run from top to bottom, and the places as in 1, 2, 2, 4.

These are proved of the live match and `compare`:
- The live match is the first between its teams that has no score, and it's refused only if there's
  none. The live score goes into that match, and every other stays as and where it was.
- Each scoreline in the range is tried once, and no other is. There are never more than 441.
- A team's old place is its position in the order that the older module gave for that scoreline,
  under the supplied points and tiebreakers, with each block opened out in order.
- A scoreline is "right" exactly when every team's old place is its proper one, so never when teams
  are level. It's "out of order" exactly when the old display has a team above one with a better
  place. It gets as many corrections as there are misplaced teams, with their old places.

These are proved of the checks on the files:
- When the teams are listed, every table in every command has exactly those teams, once each.
- When there's a fixture limit, no table counts a fixture more often, the live match included.
- No table is drawn up with two deductions for one team.
- The checks of `teams`, `fixture_limit` and the names in `deductions` fail just when that key's
  rule is broken, and so does the check that `qualify` is less than the number of teams. That every
  command then refuses a deduction for an unknown team, or too large a `qualify`, is only tested.

These are proved of who goes through:
- The top `qualify` teams go through and the rest miss out, except that level teams are undecided
  when there's room for some of them but not all.
- No more than `qualify` teams go through, level teams fare alike, and none fares worse than a team
  below it.
- The position worked out for the line has just the teams that go through above it, and every table
  and caption is given the supplied `qualify`. That the printed line and the printed captions follow
  this, and so agree, is only tested.

It's also proved that the command doesn't exit with 0 after the older module has failed, or listed
the wrong teams.

### Checked on every call

The command checks that the older module lists each team in the matches exactly once. If it doesn't,
no table is shown.

### Only tested

- **The Python** is tested for its totals, that they don't depend on the order of the matches, and
  its old order. A circle's old order is an accident of how Python sorts, so beyond a few examples
  it's only tested to put points first.
- **The input** is tested. That covers reading the files, refusing a key's bad value, the advice on
  a misspelt rule or key, deciding whether two names are one team's, and passing the matches and the
  options to each command.
- **The checks for slips** are tested for which line and which names a refusal gives, and that files
  that pass get the same output as they would without the keys.
- **`qualify`** is tested for drawing the line, the note on undecided teams, each caption's last
  sentence, and that the rest of the output is the same as without the key.
- **The rules' names** are tested for which figure each stands for and whether it's head-to-head. So
  are which rules an entry of `tiebreakers` holds, and reading a figure from the totals.
- **The output** is tested. That covers the captions, including when they say that a mini-table
  doesn't count yet, and the notes on deductions. It covers the `=` and "joint" of level teams and
  the order that they're listed in, the two live teams' positions in `compare` and its line on
  deductions, the layout, and which exit code a failure gets.

The tests run each command on generated leagues and rules. They compare its rows, its verdicts and
each caption's first sentence with those of a separate plain model, in src/model.tests. The rest of
each caption is compared with the model's too, without going through the command.

## Working on the code

Run `stet prove --thorough` to check the proofs, and `stet test --thorough --scripts` for the tests.
[NOTES.md](NOTES.md) has the rules that must always hold, and the small ones that this page leaves
out.

- The command is in src/main.stet, and src/ranking.stet puts the teams in order.
- What's proved of the places starts at src/guarantees.stet.
- A module's own tests are beside it, and those of whole commands are in src/end_to_end/, by
  subject.
- The scripts in test/ try the older module and the built command, including this page's examples.

## Fine print on names

These styles of quote and dash count as typography, so they don't tell two names apart.
- All apostrophes and quotes are the same mark, single or double, and several in a row count as one.
  They're Unicode's quotation marks, the accents `` ` `` and ´, the primes ′ and ″, the modifier
  letters U+02B9 to U+02BC, and Hebrew's geresh and gershayim (U+05F3 and U+05F4).
- All of Unicode's dash punctuation, and the minus sign, count as a hyphen. Two in a row are two.
