"""The Python side of legacy.stet, which turns the older module's answers into records."""

import chain_ownership
from stet import Holding, Percentages, Rights


def direct_rights(register_json):
    companies = chain_ownership.read_register(register_json)["companies"]
    positions = {company["name"]: position for position, company in enumerate(companies)}

    def record(percentages):
        holdings = [Holding(positions[name], part) for name, part in percentages.parts.items()]
        return Percentages(percentages.whole, holdings)

    return [
        Rights(
            record(chain_ownership.profit_percentages(company)),
            record(chain_ownership.voting_percentages(company)),
        )
        for company in companies
    ]
