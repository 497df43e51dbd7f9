// Checks the older module's percentages against the share classes that they came from. Nothing can
// be proved of Python, so this is what ties the other proofs to the register.
import ./legacy { Holding, Percentages, Rights }
import ./register { Company, Register, ShareClass }

type Right = profit | votes

spec fn per_share(class: ShareClass, right: Right) -> Int {
  if right == :votes { class.votes_per_share } else { class.profit_weight }
}

spec fn held_in(classes: [ShareClass], right: Right, holder: Text) -> Int {
  classes.sum(class => (class.holders.get(holder) else 0) * per_share(class, right))
}

// Shares that a company holds in itself have no votes.
spec fn suspended(company: Company, right: Right) -> Int {
  if right == :votes { held_in(company.classes, right, company.name) } else { 0 }
}

spec fn given_to(holdings: [Holding], companies: [Company], name: Text) -> Int {
  holdings.sum(holding => {
    if holding.holder < companies.size and companies[holding.holder].name == name {
      holding.part
    } else {
      0
    }
  })
}

// Whether the whole is that of all the classes, and each holder has just what its shares give it.
spec fn is_right(given: Percentages, companies: [Company], company: Company, right: Right) -> Bool {
  given.whole + suspended(company, right)
      == company.classes.sum(class => class.issued * per_share(class, right))
    and (every holding in given.holdings { holding.holder < companies.size })
    and every name: Text {
      given_to(given.holdings, companies, name)
        == held_in(company.classes, right, name)
          - if name == company.name { suspended(company, right) } else { 0 }
    }
}

pub spec fn describe(rights: [Rights], register: Register) -> Bool {
  rights.size == register.companies.size and every at, company in register.companies {
    is_right(rights[at].profit, register.companies, company, :profit)
      and is_right(rights[at].votes, register.companies, company, :votes)
  }
}

// One right in a company, added up over its classes.
type Tally { whole: Int, parts: Map<Text, Int> }

fn Tally.of(classes: [ShareClass], right: Right) -> Tally {
  claim result.whole == classes.sum(class => class.issued * per_share(class, right))
  claim every name: Text {
    (result.parts.get(name) else 0) == held_in(classes, right, name)
  }

  var whole = 0, parts = Map<Text, Int>()
  for at, class in classes {
    invariant whole == classes[..at].sum(each => each.issued * per_share(each, right))
    invariant every name: Text {
      (parts.get(name) else 0) == held_in(classes[..at], right, name)
    }

    weight = match right {
      :profit => class.profit_weight
      :votes => class.votes_per_share
    }

    whole += class.issued * weight
    for holder, shares in class.holders {
      invariant every name: Text {
        (parts.get(name) else 0)
          == held_in(classes[..at], right, name)
            + if _rest.has(name) { 0 } else { (class.holders.get(name) else 0) * weight }
      }

      parts.get_or_insert(holder, 0) += shares * weight
    }
  }

  Tally { whole, parts }
}

fn matches(given: Percentages, companies: [Company], company: Company, right: Right) -> Bool {
  claim result == is_right(given, companies, company, right)

  var left = Tally.of(company.classes, right)
  if right == :votes { left.whole -= left.parts.swap_remove(company.name) else 0 }
  spec due = left.parts
  for at, holding in given.holdings {
    invariant every name: Text {
      (left.parts.get(name) else 0)
        == (due.get(name) else 0) - given_to(given.holdings[..at], companies, name)
    }

    holder = companies.get(holding.holder) else return false
    left.parts.get_or_insert(holder.name, 0) -= holding.part
  }

  left.whole == given.whole and left.parts.all((_, part) => part == 0)
}

pub fn are_right(rights: [Rights], register: Register) -> Bool {
  claim result == describe(rights, register)

  if rights.size != register.companies.size { return false }
  for at, company in register.companies {
    if not matches(rights[at].profit, register.companies, company, :profit) { return false }
    if not matches(rights[at].votes, register.companies, company, :votes) { return false }
  }

  true
}
