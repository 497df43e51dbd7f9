// Adds up share classes, and checks the older module's percentages against them. Nothing can be
// proved of Python, so that check is what ties the other proofs to the register.
import ./legacy { Holding, Percentages, Rights }
import ./register { Company, Register, ShareClass }

type Right = profit | votes

spec fn per_share(class: ShareClass, right: Right) -> Int {
  if right == :votes { class.votes_per_share } else { class.profit_weight }
}

spec fn held_in(classes: [ShareClass], right: Right, holder: Text) -> Int {
  classes.sum(class => (class.holders.get(holder) else 0) * per_share(class, right))
}

// Shares that a company holds in itself have no votes.
spec fn suspended(company: Company, right: Right) -> Int {
  if right == :votes { held_in(company.classes, right, company.name) } else { 0 }
}

spec fn given_to(holdings: [Holding], companies: [Company], name: Text) -> Int {
  holdings.sum(holding => {
    if holding.holder < companies.size and companies[holding.holder].name == name {
      holding.part
    } else {
      0
    }
  })
}

// Whether the whole is that of all the classes, and each holder has just what its shares give it.
spec fn is_right(given: Percentages, companies: [Company], company: Company, right: Right) -> Bool {
  given.whole + suspended(company, right)
      == company.classes.sum(class => class.issued * per_share(class, right))
    and (every holding in given.holdings { holding.holder < companies.size })
    and every name: Text {
      given_to(given.holdings, companies, name)
        == held_in(company.classes, right, name)
          - if name == company.name { suspended(company, right) } else { 0 }
    }
}

pub spec fn describe(rights: [Rights], register: Register) -> Bool {
  rights.size == register.companies.size and every at, company in register.companies {
    is_right(rights[at].profit, register.companies, company, :profit)
      and is_right(rights[at].votes, register.companies, company, :votes)
  }
}

pub spec fn describe_profit(profits: [Percentages], register: Register) -> Bool {
  profits.size == register.companies.size and every at, company in register.companies {
    is_right(profits[at], register.companies, company, :profit)
  }
}

// A register's companies, and the position of each by its name.
type Directory { companies: [Company], positions: Map<Text, Size> }
  claim every name, at in @positions { at < @companies.size and @companies[at].name == name }

fn Directory.of(companies: [Company]) -> Directory {
  claim identical(result.companies, companies)

  var positions = Map<Text, Size>()
  for at, company in companies { positions[company.name] = at }
  Directory { companies, positions }
}

// One right in a company, over all of its classes. A holder has a holding for each class that gives
// it any.
fn Directory.add_up(self, classes: [ShareClass], right: Right) -> Percentages {
  claim result.whole == classes.sum(class => class.issued * per_share(class, right))
  claim every holding in result.holdings { holding.holder < @companies.size }
  claim every name: Text {
    given_to(result.holdings, @companies, name) == held_in(classes, right, name)
  }

  var whole = 0, holdings = List<Holding>()
  for at, class in classes {
    invariant every name: Text {
      given_to(holdings, @companies, name) == held_in(classes[..at], right, name)
    }

    weight = match right {
      :profit => class.profit_weight
      :votes => class.votes_per_share
    }

    whole += class.issued * weight
    holdings.reserve(class.holders.size)
    for holder, shares in class.holders {
      invariant every name: Text {
        given_to(holdings, @companies, name)
          == held_in(classes[..at], right, name)
            + if _rest.has(name) { 0 } else { (class.holders.get(name) else 0) * weight }
      }

      part = shares * weight
      if part > 0 { holdings.push(Holding { holder: @positions[holder], part }) }
    }
  }

  Percentages { whole, holdings }
}

// Each company's rights to profit. Takes a register that has passed `Register.check`.
pub fn of_profit(register: Register) -> List<Percentages> {
  claim describe_profit(result, register)

  directory = Directory.of(register.companies)
  register.companies.map(company => directory.add_up(company.classes, :profit))
}

fn Directory.parts_by_name(self, holdings: [Holding]) -> Map<Text, Int> {
  claim every name: Text {
    (result.get(name) else 0) == given_to(holdings, @companies, name)
  }

  var parts = Map<Text, Int>()
  for at, holding in holdings {
    invariant every name: Text {
      (parts.get(name) else 0) == given_to(holdings[..at], @companies, name)
    }

    parts.get_or_insert(@companies[holding.holder].name, 0) += holding.part
  }

  parts
}

fn Directory.matches(self, given: Percentages, company: Company, right: Right) -> Bool {
  claim result == is_right(given, @companies, company, right)

  expected = @add_up(company.classes, right)
  var whole: Int = expected.whole, left = @parts_by_name(expected.holdings)
  if right == :votes { whole -= left.swap_remove(company.name) else 0 }
  spec due = left
  for at, holding in given.holdings {
    invariant every name: Text {
      (left.get(name) else 0)
        == (due.get(name) else 0) - given_to(given.holdings[..at], @companies, name)
    }

    holder = @companies.get(holding.holder) else return false
    left.get_or_insert(holder.name, 0) -= holding.part
  }

  whole == given.whole and left.all((_, part) => part == 0)
}

// Takes a register that has passed `Register.check`.
pub fn are_right(rights: [Rights], register: Register) -> Bool {
  claim result == describe(rights, register)

  if rights.size != register.companies.size { return false }
  directory = Directory.of(register.companies)
  for at, company in register.companies {
    if not directory.matches(rights[at].profit, company, :profit) { return false }
    if not directory.matches(rights[at].votes, company, :votes) { return false }
  }

  true
}
