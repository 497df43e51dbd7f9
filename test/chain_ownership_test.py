#!/usr/bin/env python3
"""Pins down what the older module does, including what it misses."""

import sys
import unittest
from fractions import Fraction
from pathlib import Path

sys.dont_write_bytecode = True
sys.path.insert(0, str(Path(__file__).resolve().parent.parent / "legacy"))

import chain_ownership as old


def stakes(**holders):
    """The stakes of a parent P in companies that have 100 shares each."""
    companies = [
        {"name": name, "classes": [{"issued": 100, "holders": held}]}
        for name, held in {"P": {}, **holders}.items()
    ]
    return old.chain_stakes({"parent": "P", "companies": companies})


class OlderModule(unittest.TestCase):
    def test_classes_weigh_profit_and_votes_separately(self):
        company = {"name": "A", "classes": [
            {"issued": 100, "votes_per_share": 10, "holders": {"P": 60}},
            {"issued": 200, "votes_per_share": 0, "profit_weight": 2, "holders": {"P": 5, "B": 50}},
        ]}
        self.assertEqual(old.profit_percentages(company), (500, {"P": 70, "B": 100}))
        self.assertEqual(old.voting_percentages(company), (1000, {"P": 600}))

    def test_own_shares_have_no_votes(self):
        company = {"name": "A", "classes": [{"issued": 100, "holders": {"P": 48, "A": 10}}]}
        self.assertEqual(old.voting_percentages(company), (90, {"P": 48}))

    def test_chains_add_up(self):
        self.assertEqual(stakes(A={"P": 50}, B={"P": 10, "A": 50})["B"], Fraction(35, 100))

    def test_a_fourth_step_is_missed(self):
        found = stakes(A={"P": 50}, B={"A": 50}, C={"B": 50}, D={"C": 50})
        self.assertEqual((found["C"], found["D"]), (Fraction(1, 8), 0))

    def test_a_loop_is_missed(self):
        self.assertEqual(stakes(A={"P": 50, "B": 50}, B={"A": 100})["A"], Fraction(1, 2))

    def test_the_parents_half_cent_goes_to_even(self):
        for profit, outside in [("0.01", 1), ("0.03", 1), ("-0.03", -1), ("7", 350)]:
            company = old.read_register('{"profit": %s}' % profit)
            self.assertEqual(old.outside_cents(company, Fraction(1, 2)), outside)


unittest.main()
