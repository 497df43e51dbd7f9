"""The Python side of legacy.stet, which turns the older module's answers into records."""

from decimal import Decimal

import chain_ownership
from stet import Estimate, Estimates, Holding, Percentages, Rights


def direct_rights(register_json):
    companies = chain_ownership.read_register(register_json)["companies"]
    positions = {company["name"]: position for position, company in enumerate(companies)}

    def record(percentages):
        holdings = [Holding(positions[name], part) for name, part in percentages.parts.items()]
        return Percentages(percentages.whole, holdings)

    return [
        Rights(
            record(chain_ownership.profit_percentages(company)),
            record(chain_ownership.voting_percentages(company)),
        )
        for company in companies
    ]


def estimates(register_json):
    register = chain_ownership.read_register(register_json)
    stakes = chain_ownership.chain_stakes(register)

    def record(company):
        stake = stakes[company["name"]]
        cents = chain_ownership.outside_cents(company, stake)
        return Estimate(stake.numerator, stake.denominator, Decimal(cents).scaleb(-2))

    return Estimates(chain_ownership.MAX_STEPS, [record(each) for each in register["companies"]])
