# Reviews

## 2027-01-08, at 6e84a1a
**No bug was found.**

### What was tried
- 2,000 random leagues of 2 to 8 teams, with mixes of every key, against a model written for this
  review. The rows, the line, the verdicts, the corrections, and each caption's place, rivals and
  last sentence all agreed. The matches were shuffled for `table` and `captions`. In 552 of the
  leagues, level teams competed for the last places. The 24 given cases pass too.
- Bad and repeated keys, odd names and scores, byte order marks, line endings, other encodings, stray
  quotes, wrong columns, a file pasted twice or cut short, links, pipes and a full disk.
- An older module that raises an error, lists no teams or exits with 0. None gave a table or a 0.
- Size: all 441 scorelines for 24 teams took 1.2 s, and a table of 249,500 matches took 1.1 s. The
  slowest was a contrived chain of 1,000 teams that each beat the next, where `compare` took 31 s.

### For the owner to decide
All but the last follow from README.md or NOTES.md, but each could put something misleading on the
screen, with exit code 0. Matches are written as `A 1-0 B`. Unless others are given, the tiebreakers
are `head_to_head_points` and `goal_difference`.

1. **Level teams at the line don't get what the ticket says** (the open question in NOTES.md), and
   the crew can't settle them. Euro 2024's finished Group C, with example/uefa.json and
   `"qualify": 2`, has the line under England alone, and Denmark and Slovenia "undecided". UEFA put
   Denmark second, by criteria that the rules can't express.
2. **`min_meetings` with `"start_again": "after_head_to_head"` can ignore a meeting.** Take A 1-0 B,
   B 1-0 D, D 1-0 A, D 1-0 E and C 5-0 E, with `"min_meetings": 1` and `"qualify": 3`. Goal
   difference lifts C out of a tie with A and B, who are then joint 3rd and undecided. Their
   captions say that no rule separates them, though A beat B and head-to-head is the first
   tiebreaker. With `"always"`, A go through. Should a mini-table that was passed over be tried
   again on the smaller tie?
3. **Without `min_meetings`, a team can miss out on head-to-head to one that it hasn't played.** With
   A 1-0 B, C 5-0 D, B 1-0 D and `"qualify": 1`, C (+5) are "behind A" in the mini-table, and A (+1)
   go through.
4. **Without `teams` and `fixture_limit`, a slip changes who goes through.** In the example's matches,
   `Avn` for Avon on line 2 sends Avn through with `"qualify": 2`, and puts Avon out. Repeating
   Brent 3-1 Derwent sends Brent through in place of Avon with `"qualify": 1`. And even the example's
   `"fixture_limit": 1` accepts Avon 2-0 Brent entered again as Brent 0-2 Avon.
5. **`compare` says "right" when the old display would show the wrong points.** With the example's
   matches and `"deductions": {"Avon": 1}`, Calder 0-1 Avon is "right", though Avon have 8 points and
   the old module gives them 9.
6. **A file that's cut short at the end of a line goes unnoticed.** The example's first four matches,
   with its rules and no live match, give a table with Brent on 3 points and not 6. The rules have no
   way to say how many matches there should be.

## 2027-01-08, a second review, at cb73540
**One bug was found.** The rules are as in the review above, unless others are given.

### Bug: some styles of quote or dash list a team twice
The input is `table` with `{"tiebreakers": ["head_to_head_points", "goal_difference"], "qualify": 1}`
and these matches. The last has German single quotes, U+201A and U+2018.

    home,away,home_goals,away_goals
    Avon 'B',Calder,1,0
    Brent,Calder,3,0
    Calder,Avon ‚B‘,0,1

**The right answer** is to refuse line 4, with exit code 2, as it does for `Avon ‘B’`. NOTES.md says
that two names that differ only in "the style of an apostrophe, a quote or a dash" are refused, and
SPEC.md that every team appears exactly once.

**The program** exits with 0 and shows four teams. Avon 'B' have won twice and should be top with 6
points, but they're listed twice with 3, and Brent go through:

    Pos  Team      P  W  D  L  GF  GA  GD  Pts
      1  Brent     1  1  0  0   3   0  +3    3
    ------------------------------------------
     =2  Avon 'B'  1  1  0  0   1   0  +1    3
     =2  Avon ‚B‘  1  1  0  0   1   0  +1    3
      4  Calder    3  0  0  3   0   5  -5    0

Each of these makes a second team too, beside the keyboard's character:
- For `'`: ‛ (U+201B), ‹ (U+2039), › (U+203A) and the Hebrew ׳ (U+05F3).
- For `"`: ‟ (U+201F), ″ (U+2033) and the Hebrew ״ (U+05F4). Beitar Jerusalem is commonly written
  with either `"` or U+05F4.
- For `-`: ― (U+2015) and the Hebrew ־ (U+05BE).

And where the matches have just one of `Avon 'B'` and `Avon ‚B‘`, the other is refused as unknown in
`--home`, `teams` and `deductions`, though README.md says that typography doesn't matter there.

### What else was tried
Nothing else went wrong.
- Every word of every caption and correction from the built program, against a new model, on 1,000
  random leagues of 9 to 125 teams. They had part-played seasons, repeated fixtures, up to seven
  tiebreakers, and points for a win from 0 to 9999.
- Repeated, misplaced and malformed options. Repeated and blank columns, goals such as `1.0`, `NA`
  and `0x10`, and escaped, huge and deeply nested JSON. Japanese, Korean, Thai, Arabic and emoji names.
- The program moved, renamed or reached by a link, with an empty environment, closed streams, or a
  false scoreboard.py in the current folder and on PYTHONPATH. Forty runs at once, the matches
  replaced during a run, and a run interrupted or killed, which left no Python running.
- Large, sparse leagues: 441 scorelines took 1.1 s for 36 teams and 26 s for 364, and one scoreline
  took 3.3 s for 10,000.

### More for the owner to decide
Each of these exits with 0.

7. **The live match can count twice in a league that repeats its fixtures.** Take C 3-0 B and two
   unplayed lines of A v B, with `teams`, `"fixture_limit": 2` and `"qualify": 1`. With
   `--home A --away B --score 1-0`, C go through. Enter the 1-0 in the file at full time and run the
   same command: the score goes into the later fixture too, and A go through with 6 points. Listing
   the matches still to come, as README.md advises, is what lets this happen.
8. **`compare` can say "right" when the old display is wrong, if its matches are in another order.**
   With A 4-0 B, B 3-0 C and a live C 1-0 A, it's "right". Swap the first two lines, and it's "WRONG:
   out of order". README.md asks for the display's order, but nothing can check it.
9. **A slip that spells another listed team passes both checks.** Take KäPa 2-0 HJK, VPS 1-0 HJK and
   an unplayed KaPa v KäPa, with `teams`, `"fixture_limit": 1` and `"qualify": 1`. Typing KaPa in the
   first match sends KaPa through in place of KäPa.
10. **A file that's cut short inside its last number can change a winner.** `A,B,2,10` cut to
    `A,B,2,1` is a win for A. Unlike in 6, there's a sign of it: the last line has no ending.
11. **Extra columns are ignored, which neither README.md nor NOTES.md says.** A line whose `status`
    column says `abandoned` counts in full, and so does its replay.
12. **A mini-table's points have no commas,** though NOTES.md says that captions write points with
    them. With A 1-0 B, B 1-0 C and `"win": 1000`, a caption has both "with 1,000 points" and
    "A (1000)". It misleads nobody, so the note may be what should change.
