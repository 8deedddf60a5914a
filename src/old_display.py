"""The Python side of old_display.stet. It only converts values, to and from the older module."""

from dataclasses import asdict

import scoreboard
from stet import Totals


def as_tuples(matches):
    return [
        (match.home, match.away, None if match.score is None else (match.score.home, match.score.away))
        for match in matches
    ]


def as_totals(team, record):
    figures = asdict(record)
    figures["points_earned"] = figures.pop("points")
    return Totals(team=team, **figures)


def totals(matches, rules):
    records = scoreboard.totals(as_tuples(matches), rules.win, rules.draw)
    return [as_totals(team, record) for team, record in records.items()]


def order(matches, rules):
    tiebreakers = [rule.value for rule in rules.tiebreakers]
    return scoreboard.standings(as_tuples(matches), tiebreakers, rules.win, rules.draw)
