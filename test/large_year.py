#!/usr/bin/env python3
"""Runs the built program on 500 companies with deals on 100 dates, and checks every period."""

import sys
from copy import deepcopy
from datetime import date, timedelta
from fractions import Fraction
from itertools import pairwise

sys.dont_write_bytecode = True

from groups import rng, scattered_group
from program import report_in_thousands, report_on
from reports import amounts, check_report, check_thousands, rows

DAYS = 365


def date_of(day):
    """Days are counted from the year's first, which is 0."""
    return str(date(2026, 1, 1) + timedelta(day))


def draw_deal(day, company):
    """A small sale and a small issue, which are always possible."""
    holder = rng.choice(list(company["classes"][0]["holders"]))
    return {
        "date": date_of(day),
        "company": company["name"],
        "bought": {holder: -rng.randrange(10**4)},
        "new_shares": rng.randrange(10**4),
    }


def apply_deal(deal, share_class):
    share_class["issued"] += deal["new_shares"]
    for holder, shares in deal["bought"].items():
        share_class["holders"][holder] += shares


def profit_between(start, end, company):
    daily = Fraction(company["profit"], DAYS)
    return round(daily * end, 2) - round(daily * start, 2)


def cut_up(report):
    """The year's own tables, and each period's heading and report."""
    year, *periods = report.split("\nPeriod ")
    tables = [rows(table) for table in year.split("\n\n")[1:]]
    return tables, [period.split("\n\n", 1) for period in periods]


def rows_of(company, tables):
    return [table[company["name"]] for table in tables if company["name"] in table]


def check_periods_follow_the_deals(periods, opening, deals_by_day):
    companies = deepcopy(opening)
    classes = {each["name"]: each["classes"][0] for each in companies}
    spans = pairwise([0, *deals_by_day, DAYS])
    for (start, end), (heading, report) in zip(spans, periods, strict=True):
        for deal in deals_by_day.get(start, []):
            apply_deal(deal, classes[deal["company"]])

        assert heading.startswith(f"{date_of(start)} to {date_of(end - 1)} (")
        booked = [each | {"profit": profit_between(start, end, each)} for each in companies]
        check_report(report, booked)


def check_year_has_every_day_and_cent(tables, companies):
    for company in companies:
        own_rows = rows_of(company, tables)
        days = sum(int(cells[0]) for cells in own_rows)
        portions = sum(Fraction(cell.replace(",", "")) for cells in own_rows for cell in cells[2:4])
        assert days == DAYS and portions == company["profit"], company["name"]


def check_periods_in_thousands(periods, in_cents):
    for (_, report), (_, exact_report) in zip(periods, in_cents, strict=True):
        check_thousands(report, exact_report)


def check_year_adds_up_in_thousands(tables, companies):
    for company in companies:
        portions = sum(sum(amounts(cells)[1:3]) for cells in rows_of(company, tables))
        assert portions == round(Fraction(company["profit"], 1000)), company["name"]


def main():
    companies = scattered_group(500)
    deals_by_day = {
        day: [draw_deal(day, each) for each in rng.sample(companies[1:], 50)]
        for day in sorted(rng.sample(range(1, DAYS), 100))
    }
    register = {
        "parent": "C0",
        "year": {"first": "2026-01-01", "last": "2026-12-31"},
        "companies": companies,
        "deals": [deal for day in reversed(deals_by_day) for deal in deals_by_day[day]],
    }

    tables, periods = cut_up(report_on(register, seconds=60))
    check_periods_follow_the_deals(periods, companies, deals_by_day)
    check_year_has_every_day_and_cent(tables, companies)

    rounded_tables, rounded_periods = cut_up(report_in_thousands(register, seconds=60))
    check_periods_in_thousands(rounded_periods, periods)
    check_year_adds_up_in_thousands(rounded_tables, companies)


main()
