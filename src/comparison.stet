// Sets the exact figures for each company beside the older module's.
import json
import ./causes { Cause, Route }
import ./control
import ./fraction { Fraction }
import ./group { Group }
import ./legacy { Legacy }
import ./ownership
import ./profit { Portions }
import ./register { Money, Register }

// What one route adds to the parent's stake, and how that changes the outsiders' profit.
pub data Adjustment { route: Route, stake: Fraction, outside_cents: i128 }

pub data Figures {
  name: Text,
  is_controlled: Bool,
  commanded_votes: Int,
  total_votes: Int,
  stake: Fraction,
  old_stake: Fraction,
  profit: Money,
  portions: Portions,
  old_outside_profit: Money,
  causes: List<Cause>,
}

pub data Comparison {
  parent: Size,
  holders_of_parent: List<Int>,
  old_max_steps: Size,
  companies: List<Figures>,
}

// Sums of figures, in cents, since they may be too large for Money.
pub data Totals { profit: i128 = 0, parent: i128 = 0, outside: i128 = 0, old_outside: i128 = 0 }

pub fn Totals.add(self, other: Totals) -> Totals {
  Totals {
    profit: @profit + other.profit,
    parent: @parent + other.parent,
    outside: @outside + other.outside,
    old_outside: @old_outside + other.old_outside,
  }
}

pub fn Figures.totals(self) -> Totals {
  Totals {
    profit: @profit.units,
    parent: @portions.parent.units,
    outside: @portions.outside.units,
    old_outside: @old_outside_profit.units,
  }
}

// Adds the causes to the old stake one at a time, and rounds the profit at each running total. So
// the cents add up to the change in the outsiders' profit, which they wouldn't if each was rounded.
pub fn Figures.adjustments(self) -> List<Adjustment> {
  // Each cause has one line, so the lines' stakes add up as the causes' do.
  claim result.size == @causes.size and every at, line in result {
    line.route == @causes[at].route and line.stake == @causes[at].stake
  }

  var adjustments = List<Adjustment>(), stake = @old_stake, before = @old_outside_profit
  for cause in @causes {
    stake = stake.add(cause.stake)
    after = profit.split(@profit, stake).outside
    outside_cents = i128(after.units) - before.units
    adjustments.push(Adjustment { route: cause.route, stake: cause.stake, outside_cents })
    before = after
  }

  adjustments
}

spec fn Comparison.has_control_of(self, group: Group) -> Bool {
  controlled = @companies.map(figures => figures.is_controlled)
  control.is_control(group, controlled) and every at, figures in @companies {
    votes = group.rights[at].votes
    figures.total_votes == votes.whole
      and figures.commanded_votes
        == votes.holdings.sum(holding => control.votes_for(controlled, holding))
  }
}

spec fn Comparison.has_stakes_of(self, group: Group) -> Bool {
  @parent == group.parent and ownership.are_exact(group, @companies.map(figures => figures.stake))
}

// Whether the stakes are exact, and control is by votes, for this register's share classes.
pub spec fn Comparison.is_of(self, register: Register) -> Bool {
  any group: Group {
    group.describes(register) and @has_stakes_of(group) and @has_control_of(group)
  }
}

// `max_named` is how many chains and loops to name for each company.
pub fn compare(register: Register, max_named: Int) -> Comparison {
  claim if succeeds {
    result.companies.size == register.companies.size and every at, figures in result.companies {
      figures.portions.parent + figures.portions.outside == register.companies[at].profit
    }
  }

  // Each company's own profit is divided at the stake that's given for it.
  claim if succeeds {
    every at, figures in result.companies {
      company = register.companies[at]
      figures.name == company.name
        and figures.profit == company.profit
        and figures.portions.is_split_of(company.profit, figures.stake)
    }
  }

  // Those stakes are exact, and control is by votes, at the percentages of the share classes.
  claim if succeeds { result.is_of(register) }

  // Each company's causes account for the whole change in its stake.
  claim if succeeds {
    every figures in result.companies {
      causes.add_up(figures.causes, figures.old_stake, figures.stake)
    }
  }

  // Only `Group.of` refuses a register, and its claim says when.
  claim if fails { Group.of(register) failed _ }

  group = Group.of(register)
  stakes = ownership.solve(group)
  controlled = control.find_controlled(group)
  estimates = Legacy.estimates(json.encode(register))
  limits = causes.Limits { old_max_steps: estimates.max_steps, max_named }
  var companies = List<Figures>()
  for at, company in register.companies {
    invariant companies.size == at and every done, figures in companies {
      figures.is_controlled == controlled[done] and figures.stake == stakes[done]
    }

    estimate = estimates.companies[at]
    old_stake = Fraction.of_integers(estimate.numerator, estimate.denominator)
    votes = group.rights[at].votes
    companies.push(Figures {
      name: company.name,
      is_controlled: controlled[at],
      commanded_votes: control.commanded_votes(controlled, votes),
      total_votes: votes.whole,
      stake: stakes[at],
      old_stake,
      profit: company.profit,
      portions: profit.split(company.profit, stakes[at]),
      old_outside_profit: estimate.outside_profit,
      causes: causes.find(group, stakes, at, old_stake, limits),
    })
  }

  prove companies.map(figures => figures.is_controlled) == controlled
  Comparison {
    parent: group.parent,
    holders_of_parent: group.rights[group.parent].profit.holdings.map(
      holding => Int(holding.holder)
    ),
    old_max_steps: estimates.max_steps,
    companies,
  }
}
