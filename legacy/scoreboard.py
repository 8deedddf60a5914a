"""The scoreboard crew's older league table.

A match is (home, away, score), where score is (home goals, away goals), or None if the match
hasn't started.

The totals are sound, but `standings` breaks ties two teams at a time. When A beat B, B beat C and
C beat A, that goes in a circle, and the answer depends on which match was listed first. Leave it
that way: it's what the `compare` command measures against.
"""

from collections import defaultdict
from dataclasses import dataclass
from functools import cmp_to_key

HEAD_TO_HEAD = "head_to_head_"


@dataclass
class Record:
    wins: int = 0
    draws: int = 0
    losses: int = 0
    goals_scored: int = 0
    goals_conceded: int = 0
    away_goals: int = 0
    points: int = 0

    @property
    def goal_difference(self):
        return self.goals_scored - self.goals_conceded

    def add(self, scored, conceded, win, draw):
        self.goals_scored += scored
        self.goals_conceded += conceded
        if scored > conceded:
            self.wins += 1
            self.points += win
        elif scored == conceded:
            self.draws += 1
            self.points += draw
        else:
            self.losses += 1


def totals(matches, win=3, draw=1):
    """Returns each team's Record by its name, in the order that the teams first appear."""
    records = defaultdict(Record)
    for home, away, score in matches:
        hosts, visitors = records[home], records[away]
        if score is not None:
            home_goals, away_goals = score
            hosts.add(home_goals, away_goals, win, draw)
            visitors.add(away_goals, home_goals, win, draw)
            visitors.away_goals += away_goals
    return dict(records)


def standings(matches, tiebreakers, win=3, draw=1):
    """Returns the teams from top to bottom. The display numbers them 1, 2, 3 and so on.

    A tiebreaker names a figure of a Record. With "head_to_head_" in front, it counts only the
    matches between the two teams that are being compared.
    """
    overall = totals(matches, win, draw)
    meetings = defaultdict(list)
    for match in matches:
        meetings[frozenset(match[:2])].append(match)

    def compare(first, second):
        between = defaultdict(Record, totals(meetings[frozenset((first, second))], win, draw))
        for rule in ["points", *tiebreakers]:
            records = between if rule.startswith(HEAD_TO_HEAD) else overall
            figure = rule.removeprefix(HEAD_TO_HEAD)
            gap = getattr(records[second], figure) - getattr(records[first], figure)
            if gap:
                return gap
        return 0

    return sorted(overall, key=cmp_to_key(compare))
