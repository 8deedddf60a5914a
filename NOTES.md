# Notes

## Open questions
- **When is a mini-table drawn up again?** SPEC.md says that one uses only matches among the teams
  *still* tied. So as soon as any rule splits a tie, each smaller tie starts again from the first
  rule, with a mini-table of its own. Some competitions instead try all their head-to-head rules on
  one mini-table before they draw up another, which can give a different order.
- **Which rules does the old display use?** SPEC.md doesn't say. It's given the supplied ones, so
  that every difference comes from its way of breaking ties.

## Rules that must always hold
1. Every team appears in the table exactly once.
2. The order of the matches in the file never changes a team's place.
3. A mini-table uses only the matches among the teams that are still tied.
4. Teams are shown as level when no rule separates them, and only then.
5. The totals are the old module's, and nobody is placed above a team with more points.
6. A scoreline is marked wrong when the old display would misplace a team, and only then.
