#!/usr/bin/env python3
"""Runs the built program on 500 companies with deals on 100 dates, and checks every period."""

import sys
from collections import Counter
from datetime import date, timedelta
from fractions import Fraction

sys.dont_write_bytecode = True

from large_group import amounts, check_report, check_thousands, group, rng, rows, run, run_in_thousands

first = date(2026, 1, 1)
companies = group(500, lambda n: [rng.randrange(n)] + ([rng.randrange(500)] if n % 5 == 0 else []))
starts = [0] + sorted(rng.sample(range(1, 365), 100))


def deal(day, company):
    """A small sale and a small issue, which are always possible."""
    holder = rng.choice(list(company["classes"][0]["holders"]))
    return {
        "date": str(first + timedelta(day)),
        "company": company["name"],
        "bought": {holder: -rng.randrange(10**4)},
        "new_shares": rng.randrange(10**4),
    }


deals = {day: [deal(day, each) for each in rng.sample(companies[1:], 50)] for day in starts[1:]}
register = {
    "parent": "C0",
    "year": {"first": "2026-01-01", "last": "2026-12-31"},
    "companies": companies,
    "deals": [each for day in reversed(deals) for each in deals[day]],
}
report = run(register, seconds=60)
year, *periods = report.split("\nPeriod ")
assert len(periods) == len(starts)

rounded_year, *rounded_periods = run_in_thousands(register, seconds=60).split("\nPeriod ")
for rounded, period in zip(rounded_periods, periods, strict=True):
    check_thousands(rounded.split("\n\n", 1)[1], period.split("\n\n", 1)[1])

thousands = Counter()
for table in rounded_year.split("\n\n")[1:]:
    for name, cells in rows(table).items():
        thousands[name] += sum(amounts(cells)[1:3])

for each in companies:
    assert thousands[each["name"]] == round(Fraction(each["profit"], 1000)), each["name"]

classes = {each["name"]: each["classes"][0] for each in companies}
for start, end, period in zip(starts, starts[1:] + [365], periods):
    for each in deals.get(start, []):
        classes[each["company"]]["issued"] += each["new_shares"]
        for holder, shares in each["bought"].items():
            classes[each["company"]]["holders"][holder] += shares

    def profit(company):
        daily = Fraction(company["profit"], 365)
        return round(daily * end, 2) - round(daily * start, 2)

    heading, body = period.split("\n\n", 1)
    assert heading.startswith(f"{first + timedelta(start)} to {first + timedelta(end - 1)} (")
    check_report(body, [each | {"profit": profit(each)} for each in companies])

days, portions = Counter(), Counter()
for table in year.split("\n\n")[1:]:
    for name, cells in rows(table).items():
        if name != "Total":
            days[name] += int(cells[0])
            portions[name] += sum(Fraction(cell.replace(",", "")) for cell in cells[2:4])

for each in companies:
    assert days[each["name"]] == 365 and portions[each["name"]] == each["profit"], each["name"]
