#!/usr/bin/env python3
"""Checks that a mistake on the last of 100 dates is refused quickly, in a group of 500 companies."""

import sys
from datetime import date, timedelta

sys.dont_write_bytecode = True

from program import run

# Each refusal takes a few seconds at most. Working out the earlier periods takes minutes.
SECONDS = 20
DATES = [str(date(2026, 1, 1) + timedelta(3 * n)) for n in range(1, 101)]


def company(name, issued, holders):
    return {"name": name, "profit": 1000, "classes": [{"issued": issued, "holders": holders}]}


def check(companies, deals, reason):
    register = {
        "parent": "P",
        "year": {"first": "2026-01-01", "last": "2026-12-31"},
        "companies": [company("P", 1000, {}), *companies],
        "deals": [{"date": day} | deal for day, deal in zip(DATES, deals, strict=True)],
    }
    outcome = run(register, SECONDS)
    message = f"crosshold: in the period from 2026-10-28: {reason}\n"
    assert (outcome.returncode, outcome.stdout, outcome.stderr) == (1, "", message), outcome.stderr


# The subsidiaries jointly own a hub, which holds a tenth of each.
hub = [company(f"S{n}", 10**6 + n, {"P": 600_000, "Hub": 100_000}) for n in range(1, 499)]
hub.append(company("Hub", 49_800, {f"S{n}": 90 for n in range(1, 499)}))
purchases = [{"company": f"S{n}", "bought": {"P": 1000}} for n in range(1, 100)]
for mistake, reason in [
    ({"bought": {"P": 400_000}}, "S100: holdings of its ordinary shares are above 100%"),
    ({"bought": {"P": -600_001}}, "S100: P's holding of its ordinary shares is below zero"),
    (
        {"bought": {"P": -600_000, "Hub": -100_000, "S100": 1_000_100}},
        "a loop has no outside owner: S100",
    ),
]:
    check(hub, purchases + [{"company": "S100"} | mistake], reason)

# The most holdings there can be: each holds one share in each, until P's only share is cancelled.
names = [f"S{n}" for n in range(1, 500)]
everyone = dict.fromkeys(names, 1)
dense = [company(name, 499, everyone) for name in names[:-1]]
dense.append(company("S499", 500, everyone | {"P": 1}))
issues = [{"company": name, "bought": {"S1": 1}, "new_shares": 1} for name in names[:99]]
closing = {"company": "S499", "bought": {"P": -1}, "new_shares": -1}
check(dense, issues + [closing], f"a loop has no outside owner: {', '.join(names)}")
