// Solves the ownership equations. The parent's stake in itself is 1, and its stake in any other
// company is the sum, over that company's holders, of the holder's share times the stake in the
// holder.
import ./fraction { Fraction }
import ./group { Group }
import ./legacy { Holding, Percentages }
import ./loops { held_by, is_closed_set }

part proofs/ownership

// A stake in each company, as whole numbers of any size over one denominator.
pub spec data Stakes { numerators: List<Int>, denominator: Int }

spec fn through(holdings: [Holding], numerators: [Int]) -> Int {
  holdings.sum(holding => holding.part * (numerators.get(holding.holder) else 0))
}

spec fn balances(group: Group, numerators: [Int]) -> Bool {
  numerators.size == group.rights.size and every company, rights in group.rights {
    company == group.parent
      or rights.profit.whole * numerators[company] == through(rights.profit.holdings, numerators)
  }
}

spec fn solves(group: Group, exact: Stakes) -> Bool {
  balances(group, exact.numerators) and exact.numerators[group.parent] == exact.denominator > 0
}

spec fn stand_for(stakes: [Fraction], exact: Stakes) -> Bool {
  exact.denominator > 0
    and exact.numerators.size == stakes.size
    and every at, stake in stakes { stake.equals(exact.numerators[at], exact.denominator) }
}

// Whether these stakes solve the ownership equations, and no others do.
pub spec fn are_exact(group: Group, stakes: [Fraction]) -> Bool {
  stakes.size == group.rights.size
    and every exact: Stakes { solves(group, exact) == stand_for(stakes, exact) }
}

// The stake in `company` is `known`, plus each unknown company's stake times its coefficient.
type Equation { company: Int, known: Fraction, unknowns: Map<Int, Fraction> }

fn Equation.add_unknown(edit self, company: Int, coefficient: Fraction) {
  edit total = @unknowns.get_or_insert(company, Fraction(0))
  total = total.add(coefficient)
}

// Turns x = rest + r x into x = rest / (1 - r), which counts every trip round the loop. r is below
// 1, since a Group has no loop without an outside owner.
fn Equation.isolate(edit self) {
  returning = @unknowns.swap_remove(@company) else return
  leaving = Fraction(1).sub(returning)
  @known = @known.div(leaving)
  for _, edit coefficient in @unknowns { coefficient = coefficient.div(leaving) }
}

fn Equation.substitute(edit self, isolated: Equation) {
  factor = @unknowns.swap_remove(isolated.company) else return
  @known = @known.add(factor.mul(isolated.known))
  for company, coefficient in isolated.unknowns { @add_unknown(company, factor.mul(coefficient)) }
}

fn equation_for(group: Group, company: Int, solved: Map<Int, Fraction>) -> Equation {
  if company == group.parent {
    return Equation { company, known: Fraction(1), unknowns: Map() }
  }

  var equation = Equation { company, known: Fraction(0), unknowns: Map() }
  profit = group.rights[company].profit
  for holding in profit.holdings {
    share = Fraction(holding.part, profit.whole)
    if solved.get(holding.holder) is some(stake) {
      equation.known = equation.known.add(share.mul(stake))
    } else {
      equation.add_unknown(holding.holder, share)
    }
  }

  equation
}

// Eliminating an equation copies each of its unknowns into each equation that mentions its company.
// Choosing the one with the fewest such copies keeps the rest short (Markowitz's rule).
fn cheapest_to_eliminate(pending: [Equation]) -> Int? {
  var mentions = Map<Int, Int>()
  for equation in pending {
    for company, _ in equation.unknowns { mentions.increment(company) }
  }

  pending.find_min_by(equation => equation.unknowns.size * (mentions.get(equation.company) else 0))
}

// Gaussian elimination. Each equation of the result has only later ones' companies as unknowns.
fn eliminate(take pending: List<Equation>) -> List<Equation> {
  var eliminated = List<Equation>()
  while cheapest_to_eliminate(pending) is some(cheapest) {
    var next = pending.remove(cheapest)
    next.isolate()
    for edit equation in pending { equation.substitute(next) }
    eliminated.push(next)
  }

  eliminated
}

// The part of a company that the parent owns through its holders.
fn through_holders(profit: Percentages, stakes: [Fraction]) -> Fraction {
  claim every exact: Stakes {
    if stand_for(stakes, exact) {
      result.equals(through(profit.holdings, exact.numerators), profit.whole * exact.denominator)
    }
  }

  var total = Fraction(0)
  for at, holding in profit.holdings {
    invariant every exact: Stakes {
      if stand_for(stakes, exact) {
        total.equals(
          through(profit.holdings[..at], exact.numerators),
          profit.whole * exact.denominator,
        )
      }
    }

    share = Fraction(holding.part, profit.whole)
    carried = share.mul(stakes[holding.holder])
    spec before = total
    total = total.add(carried)
    prove every exact: Stakes {
      if stand_for(stakes, exact) {
        total.equals(
          through(profit.holdings[..at + 1], exact.numerators),
          profit.whole * exact.denominator,
        )
      }
    } by {
      adds_holding(
        before,
        share,
        stakes[holding.holder],
        carried,
        total,
        holding.part,
        profit.whole,
        exact.numerators[holding.holder],
        exact.denominator,
        through(profit.holdings[..at], exact.numerators),
      )
    }
  }

  total
}

fn is_solution(group: Group, stakes: [Fraction]) -> Bool {
  require stakes.size == group.rights.size
  claim if result { are_exact(group, stakes) }

  if stakes[group.parent] != Fraction(1) { return false }
  for company, rights in group.rights {
    invariant every exact: Stakes {
      if stand_for(stakes, exact) {
        every earlier in 0..company {
          earlier == group.parent
            or group.rights[earlier].profit.whole * exact.numerators[earlier]
              == through(group.rights[earlier].profit.holdings, exact.numerators)
        }
      }
    }

    if company == group.parent { continue }
    if stakes[company] != through_holders(rights.profit, stakes) { return false }
    prove every exact: Stakes {
      if stand_for(stakes, exact) {
        rights.profit.whole * exact.numerators[company]
          == through(rights.profit.holdings, exact.numerators)
      }
    } by {
      fraction.same_value(
        stakes[company],
        exact.numerators[company],
        exact.denominator,
        through(rights.profit.holdings, exact.numerators),
        rights.profit.whole,
      )
    }
  }

  prove every exact: Stakes {
    if stand_for(stakes, exact) { exact.numerators[group.parent] == exact.denominator }
  }

  proof is_only_solution(group, stakes)
  true
}

// The parent's exact stake in each company.
pub fn solve(group: Group) -> List<Fraction> {
  claim are_exact(group, result)

  var solved = Map<Int, Fraction>()
  for cluster in group.clusters() {
    equations = eliminate(cluster.map(company => equation_for(group, company, solved)))
    for equation in reverse equations {
      var stake = equation.known
      for company, coefficient in equation.unknowns {
        stake = stake.add(coefficient.mul(solved[company]))
      }

      solved[equation.company] = stake
    }
  }

  stakes = List.filled_by(group.rights.size, company => solved[company])
  if not is_solution(group, stakes) { panic("the stakes solve the ownership equations") }
  stakes
}
