// Sets the exact figures for each company beside the older module's.
import json
import ./control
import ./fraction { Fraction }
import ./group { Group }
import ./legacy { Legacy }
import ./ownership
import ./profit { Portions }
import ./register { Money, Register }

pub data Figures {
  name: Text,
  is_controlled: Bool,
  commanded_votes: Int,
  total_votes: Int,
  stake: Fraction,
  old_stake: Fraction,
  profit: Money,
  portions: Portions,
  old_outside_profit: Money,
}

pub data Comparison {
  parent: Size,
  holders_of_parent: List<Int>,
  old_max_steps: Size,
  companies: List<Figures>,
}

pub fn compare(register: Register) -> Comparison {
  claim if succeeds {
    result.companies.size == register.companies.size and every at, figures in result.companies {
      figures.portions.parent + figures.portions.outside == register.companies[at].profit
    }
  }

  group = Group.of(register)
  stakes = ownership.solve(group)
  controlled = control.find_controlled(group)
  estimates = Legacy.estimates(json.encode(register))
  var companies = List<Figures>()
  for at, company in register.companies {
    estimate = estimates.companies[at]
    votes = group.rights[at].votes
    companies.push(Figures {
      name: company.name,
      is_controlled: controlled[at],
      commanded_votes: control.commanded_votes(controlled, votes),
      total_votes: votes.whole,
      stake: stakes[at],
      old_stake: Fraction.of_integers(estimate.numerator, estimate.denominator),
      profit: company.profit,
      portions: profit.split(company.profit, stakes[at]),
      old_outside_profit: estimate.outside_profit,
    })
  }

  Comparison {
    parent: group.parent,
    holders_of_parent: group.rights[group.parent].profit.holdings.map(
      holding => Int(holding.holder)
    ),
    old_max_steps: estimates.max_steps,
    companies,
  }
}
