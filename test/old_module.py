#!/usr/bin/env python3
"""Pins down what the crew's older module does, including its fault."""

import sys
import unittest
from itertools import permutations
from pathlib import Path

sys.dont_write_bytecode = True
sys.path.insert(0, str(Path(__file__).resolve().parent.parent / "legacy"))

from scoreboard import Record, standings, totals

RULES = ["head_to_head_points", "goal_difference"]


class OldModule(unittest.TestCase):
    def test_totals(self):
        records = totals([("A", "B", (2, 1)), ("B", "A", (3, 3)), ("C", "A", None)])
        self.assertEqual(records["A"], Record(1, 1, 0, 5, 4, away_goals=3, points=4))
        self.assertEqual(records["B"], Record(0, 1, 1, 4, 5, away_goals=1, points=1))
        self.assertEqual(records["C"], Record())

    def test_two_tied_teams_are_split_by_their_meeting(self):
        matches = [("A", "C", (9, 0)), ("B", "A", (1, 0))]
        self.assertEqual(standings(matches, RULES), ["B", "A", "C"])

    def test_three_tied_teams_go_in_a_circle(self):
        circle = [("A", "B", (1, 0)), ("B", "C", (2, 0)), ("C", "A", (4, 0))]
        leaders = {standings(matches, RULES)[0] for matches in permutations(circle)}
        self.assertEqual(leaders, {"A", "B", "C"})


unittest.main()
