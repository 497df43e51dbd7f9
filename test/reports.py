"""Reads a printed report, and checks it with Python's own fractions."""

import sys
from fractions import Fraction

sys.set_int_max_str_digits(0)


def rows(section):
    """A table's cells, by the first one in each row."""
    return {cells[0]: cells[1:] for cells in map(str.split, section.splitlines()[2:])}


def amounts(cells):
    """A row's last five cells, in cents or in thousands, as they're printed."""
    return [int(cell.replace(",", "").replace(".", "")) for cell in cells[-5:]]


def check_report(report, companies):
    stake_table, *profit_tables, explanations = report.split("\n\n")
    stake_rows = rows(stake_table)
    stakes = {"C0": Fraction(1)} | {name: Fraction(cells[-1]) for name, cells in stake_rows.items()}
    profits = {name: cells for table in profit_tables for name, cells in rows(table).items()}

    for each in companies[1:]:
        name, [shares] = each["name"], each["classes"]
        owned = sum(stakes[holder] * held for holder, held in shares["holders"].items())
        assert stakes[name] == owned / shares["issued"], name
        profit, parent, outside = (Fraction(cell.replace(",", "")) for cell in profits[name][:3])
        assert parent + outside == profit == each["profit"], name
        assert parent == round(profit * stakes[name], 2), name

    changed = [name for name, cells in stake_rows.items() if cells[-2].startswith("+")]
    explained = [line for line in explanations.splitlines()[1:] if not line.startswith(" ")]
    assert changed and explained == changed


def check_thousands(report, in_cents):
    stake_table, *profit_tables, explanations = report.split("\n\n")
    exact_stakes, *exact_tables, _ = in_cents.split("\n\n")
    assert stake_table == exact_stakes

    unexplained = {}
    for table, exact_table in zip(profit_tables, exact_tables, strict=True):
        shown_rows = rows(table)
        for name, cells in rows(exact_table).items():
            exact = [Fraction(cents, 100_000) for cents in amounts(cells)]
            profit, parent, outside, _, change = shown = amounts(shown_rows[name])
            assert all(abs(a - b) < 1 for a, b in zip(shown, exact)), name
            assert parent + outside == profit == round(exact[0]) and change == round(exact[4]), name
            unexplained[name] = change

    del unexplained["Total"]
    for line in explanations.splitlines()[1:]:
        if line.startswith(" "):
            unexplained[name] -= int(line.split()[1].replace(",", ""))
        else:
            name = line
    assert not any(unexplained.values())
