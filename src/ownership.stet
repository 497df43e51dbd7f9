// Solves the ownership equations. The parent's stake in itself is 1, and its stake in any other
// company is the sum, over that company's holders, of the holder's share times the stake in the
// holder.
import ./fraction { Fraction }
import ./group { Group }

// The stake in `company` is `known`, plus each unknown company's stake times its coefficient.
type Equation { company: Int, known: Fraction, unknowns: Map<Int, Fraction> }

fn Equation.add_unknown(edit self, company: Int, coefficient: Fraction) {
  edit total = @unknowns.get_or_insert(company, Fraction(0))
  total = total.add(coefficient)
}

// Turns x = rest + r x into x = rest / (1 - r), which counts every trip round the loop. r is below
// 1, since a Group has no loop without an outside owner.
fn Equation.isolate(edit self) {
  returning = @unknowns.swap_remove(@company) else return
  leaving = Fraction(1).sub(returning)
  @known = @known.div(leaving)
  for _, edit coefficient in @unknowns { coefficient = coefficient.div(leaving) }
}

fn Equation.substitute(edit self, isolated: Equation) {
  factor = @unknowns.swap_remove(isolated.company) else return
  @known = @known.add(factor.mul(isolated.known))
  for company, coefficient in isolated.unknowns { @add_unknown(company, factor.mul(coefficient)) }
}

fn equation_for(group: Group, company: Int, solved: Map<Int, Fraction>) -> Equation {
  if company == group.parent {
    return Equation { company, known: Fraction(1), unknowns: Map() }
  }

  var equation = Equation { company, known: Fraction(0), unknowns: Map() }
  profit = group.rights[company].profit
  for holding in profit.holdings {
    share = Fraction(holding.part, profit.whole)
    if solved.get(holding.holder) is some(stake) {
      equation.known = equation.known.add(share.mul(stake))
    } else {
      equation.add_unknown(holding.holder, share)
    }
  }

  equation
}

// Gaussian elimination. Each equation of the result has only later ones' companies as unknowns.
// Taking the shortest equation first keeps the others short.
fn eliminate(take pending: List<Equation>) -> List<Equation> {
  var eliminated = List<Equation>()
  while pending.find_min_by(equation => equation.unknowns.size) is some(shortest) {
    var next = pending.remove(shortest)
    next.isolate()
    for edit equation in pending { equation.substitute(next) }
    eliminated.push(next)
  }

  eliminated
}

// The equations have just one solution, so stakes that pass this are the right ones.
fn is_solution(group: Group, stakes: [Fraction]) -> Bool {
  for company, rights in group.rights {
    var through_holders = Fraction(0)
    for holding in rights.profit.holdings {
      share = Fraction(holding.part, rights.profit.whole)
      through_holders = through_holders.add(share.mul(stakes[holding.holder]))
    }

    expected = if company == group.parent { Fraction(1) } else { through_holders }
    if stakes[company] != expected { return false }
  }

  true
}

// The parent's exact stake in each company.
pub fn solve(group: Group) -> List<Fraction> {
  claim result.size == group.rights.size and is_solution(group, result)

  var solved = Map<Int, Fraction>()
  for cluster in group.clusters() {
    equations = eliminate(cluster.map(company => equation_for(group, company, solved)))
    for equation in reverse equations {
      var stake = equation.known
      for company, coefficient in equation.unknowns {
        stake = stake.add(coefficient.mul(solved[company]))
      }

      solved[equation.company] = stake
    }
  }

  stakes = List.filled_by(group.rights.size, company => solved[company])
  if not is_solution(group, stakes) { panic("the stakes solve the ownership equations") }
  stakes
}
