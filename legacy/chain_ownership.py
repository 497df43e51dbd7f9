"""The older ownership calculation, which follows chains of holdings for a few steps.

It understates the parent's stake wherever a chain is longer than MAX_STEPS or comes back on
itself. It trusts its input, so check a register before passing it in.
"""

import json
from collections import Counter, defaultdict, namedtuple
from fractions import Fraction

MAX_STEPS = 3

# Each holder has parts[holder] / whole of one right in a company.
Percentages = namedtuple("Percentages", "whole parts")


def read_register(text):
    """Reads a register of companies and share classes, keeping its amounts exact."""
    return json.loads(text, parse_float=Fraction)


def _percentages(company, right):
    whole, parts = 0, Counter()
    for share_class in company["classes"]:
        per_share = share_class.get(right, 1)
        whole += share_class["issued"] * per_share
        for holder, shares in share_class.get("holders", {}).items():
            parts[holder] += shares * per_share
    return Percentages(whole, {holder: part for holder, part in parts.items() if part})


def profit_percentages(company):
    """Who directly holds the rights to a company's profit, across all of its classes."""
    return _percentages(company, "profit_weight")


def voting_percentages(company):
    """Who directly holds a company's votes. Shares that it holds in itself have none."""
    whole, parts = _percentages(company, "votes_per_share")
    suspended = parts.pop(company["name"], 0)
    return Percentages(whole - suspended, parts)


def chain_stakes(register):
    """The parent's stake in each company, by name, as the sum of its short chains."""
    investments = defaultdict(list)
    for company in register["companies"]:
        whole, parts = profit_percentages(company)
        for holder, part in parts.items():
            investments[holder].append((company["name"], Fraction(part, whole)))

    stakes = {company["name"]: Fraction(0) for company in register["companies"]}

    def follow(chain, stake):
        stakes[chain[-1]] += stake
        if len(chain) > MAX_STEPS:
            return
        for name, share in investments[chain[-1]]:
            if name not in chain:
                follow(chain + [name], stake * share)

    follow([register["parent"]], Fraction(1))
    return stakes


def outside_cents(company, stake):
    """The profit left for outsiders once the parent's is rounded to a cent, with ties to even."""
    cents = int(company["profit"] * 100)
    return cents - round(cents * stake)
