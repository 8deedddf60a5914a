# Reviews

## 2027-01-08, at 6e84a1a
**No bug was found.**

### What was tried
- 2,000 random leagues of 2 to 8 teams, with mixes of every key, against a model written for this
  review. The rows, the line, the verdicts, the corrections, and each caption's place, rivals and
  last sentence all agreed. The matches were shuffled for `table` and `captions`. In 552 of the
  leagues, level teams competed for the last places. The 24 given cases pass too.
- Bad and repeated keys, odd names and scores, byte order marks, line endings, other encodings, stray
  quotes, wrong columns, a file pasted twice or cut short, links, pipes and a full disk.
- An older module that raises an error, lists no teams or exits with 0. None gave a table or a 0.
- Size: all 441 scorelines for 24 teams took 1.2 s, and a table of 249,500 matches took 1.1 s. The
  slowest was a contrived chain of 1,000 teams that each beat the next, where `compare` took 31 s.

### For the owner to decide
All but the last follow from README.md or NOTES.md, but each could put something misleading on the
screen, with exit code 0. Matches are written as `A 1-0 B`. Unless others are given, the tiebreakers
are `head_to_head_points` and `goal_difference`.

1. **Level teams at the line don't get what the ticket says** (the open question in NOTES.md), and
   the crew can't settle them. Euro 2024's finished Group C, with example/uefa.json and
   `"qualify": 2`, has the line under England alone, and Denmark and Slovenia "undecided". UEFA put
   Denmark second, by criteria that the rules can't express.
2. **`min_meetings` with `"start_again": "after_head_to_head"` can ignore a meeting.** Take A 1-0 B,
   B 1-0 D, D 1-0 A, D 1-0 E and C 5-0 E, with `"min_meetings": 1` and `"qualify": 3`. Goal
   difference lifts C out of a tie with A and B, who are then joint 3rd and undecided. Their
   captions say that no rule separates them, though A beat B and head-to-head is the first
   tiebreaker. With `"always"`, A go through. Should a mini-table that was passed over be tried
   again on the smaller tie?
3. **Without `min_meetings`, a team can miss out on head-to-head to one that it hasn't played.** With
   A 1-0 B, C 5-0 D, B 1-0 D and `"qualify": 1`, C (+5) are "behind A" in the mini-table, and A (+1)
   go through.
4. **Without `teams` and `fixture_limit`, a slip changes who goes through.** In the example's matches,
   `Avn` for Avon on line 2 sends Avn through with `"qualify": 2`, and puts Avon out. Repeating
   Brent 3-1 Derwent sends Brent through in place of Avon with `"qualify": 1`. And even the example's
   `"fixture_limit": 1` accepts Avon 2-0 Brent entered again as Brent 0-2 Avon.
5. **`compare` says "right" when the old display would show the wrong points.** With the example's
   matches and `"deductions": {"Avon": 1}`, Calder 0-1 Avon is "right", though Avon have 8 points and
   the old module gives them 9.
6. **A file that's cut short at the end of a line goes unnoticed.** The example's first four matches,
   with its rules and no live match, give a table with Brent on 3 points and not 6. The rules have no
   way to say how many matches there should be.
