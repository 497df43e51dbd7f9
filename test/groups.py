"""Draws large groups, the same ones on every run, and checks the program on them."""

import random

from program import report_in_thousands, report_on
from reports import check_report, check_thousands

rng = random.Random(1)


def company(number, holders):
    issued = rng.randrange(10**6, 10**7)
    most = issued // max(len(holders), 1)
    held = {f"C{holder}": rng.randrange(most // 2, most) for holder in holders}
    profit = rng.randrange(-10**8, 10**9)
    return {"name": f"C{number}", "profit": profit, "classes": [{"issued": issued, "holders": held}]}


def group(size, holders_of):
    return [company(0, [])] + [company(n, holders_of(n)) for n in range(1, size)]


def scattered_group(size):
    """A tree in which every fifth company has a second holder, anywhere in the group."""
    return group(size, lambda n: [rng.randrange(n)] + ([rng.randrange(size)] if n % 5 == 0 else []))


def check_group(companies, seconds=None):
    register = {"parent": "C0", "companies": companies}
    report = report_on(register, seconds)
    check_report(report, companies)
    check_thousands(report_in_thousands(register, seconds), report)
