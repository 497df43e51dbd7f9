#!/usr/bin/env python3
"""Runs the built program on large groups, and checks what it prints with Python's own fractions."""

import json
import os
import random
import subprocess
import sys
from fractions import Fraction
from pathlib import Path

sys.set_int_max_str_digits(0)
rng = random.Random(1)


def company(number, holders):
    issued = rng.randrange(10**6, 10**7)
    most = issued // max(len(holders), 1)
    held = {f"C{holder}": rng.randrange(most // 2, most) for holder in holders}
    profit = rng.randrange(-10**8, 10**9)
    return {"name": f"C{number}", "profit": profit, "classes": [{"issued": issued, "holders": held}]}


def rows(section):
    """A table's cells, by the first one in each row."""
    return {cells[0]: cells[1:] for cells in map(str.split, section.splitlines()[2:])}


def group(size, holders_of):
    return [company(0, [])] + [company(n, holders_of(n)) for n in range(1, size)]


def run(register, seconds=None, options=()):
    Path("group.json").write_text(json.dumps(register))
    command = [os.environ["PROGRAM"], *options, "group.json"]
    return subprocess.check_output(command, text=True, timeout=seconds)


def run_in_thousands(register, seconds=None):
    preface, report = run(register, seconds, ["--thousands"]).split("\n\n", 1)
    assert preface == "Amounts are in thousands, and may not add up because of rounding."
    return report


def check(size, holders_of, seconds=None):
    companies = group(size, holders_of)
    register = {"parent": "C0", "companies": companies}
    report = run(register, seconds)
    check_report(report, companies)
    check_thousands(run_in_thousands(register, seconds), report)


def check_report(report, companies):
    stake_table, *profit_tables, explanations = report.split("\n\n")
    stake_rows = rows(stake_table)
    stakes = {"C0": Fraction(1)} | {name: Fraction(cells[-1]) for name, cells in stake_rows.items()}
    profits = {name: cells for table in profit_tables for name, cells in rows(table).items()}

    for each in companies[1:]:
        name, [shares] = each["name"], each["classes"]
        owned = sum(stakes[holder] * held for holder, held in shares["holders"].items())
        assert stakes[name] == owned / shares["issued"], name
        profit, parent, outside = (Fraction(cell.replace(",", "")) for cell in profits[name][:3])
        assert parent + outside == profit == each["profit"], name
        assert parent == round(profit * stakes[name], 2), name

    changed = [name for name, cells in stake_rows.items() if cells[-2].startswith("+")]
    explained = [line for line in explanations.splitlines()[1:] if not line.startswith(" ")]
    assert changed and explained == changed


def amounts(cells):
    """A row's last five cells, in cents or in thousands, as they're printed."""
    return [int(cell.replace(",", "").replace(".", "")) for cell in cells[-5:]]


def check_thousands(report, in_cents):
    stake_table, *profit_tables, explanations = report.split("\n\n")
    exact_stakes, *exact_tables, _ = in_cents.split("\n\n")
    assert stake_table == exact_stakes

    unexplained = {}
    for table, exact_table in zip(profit_tables, exact_tables, strict=True):
        shown_rows = rows(table)
        for name, cells in rows(exact_table).items():
            exact = [Fraction(cents, 100_000) for cents in amounts(cells)]
            profit, parent, outside, _, change = shown = amounts(shown_rows[name])
            assert all(abs(a - b) < 1 for a, b in zip(shown, exact)), name
            assert parent + outside == profit == round(exact[0]) and change == round(exact[4]), name
            unexplained[name] = change

    del unexplained["Total"]
    for line in explanations.splitlines()[1:]:
        if line.startswith(" "):
            unexplained[name] -= int(line.split()[1].replace(",", ""))
        else:
            name = line
    assert not any(unexplained.values())


if __name__ == "__main__":
    # A tree in which every fifth company has a second holder, and a group where all hold all.
    check(3000, lambda n: [rng.randrange(n)] + ([rng.randrange(3000)] if n % 5 == 0 else []))
    check(30, lambda _: range(30))
