// Why stakes that pass `is_solution` are the only ones that solve the ownership equations.
part of ownership

// One step of `is_solution`'s sum, in whole numbers.
proof fn adds_holding(
  before: Fraction,
  share: Fraction,
  stake: Fraction,
  carried: Fraction,
  after: Fraction,
  part: Int,
  whole: Int,
  numerator: Int,
  denominator: Int,
  total: Int,
) {
  require before.equals(total, whole * denominator), share.equals(part, whole)
  require stake.equals(numerator, denominator)
  require carried.is_product(share, stake), after.is_sum(before, carried)
  claim after.equals(total + part * numerator, whole * denominator)

  fraction.product_equals(carried, share, stake, part, whole, numerator, denominator)
}

// Any list of fractions can be put over one denominator.
spec fn over_one_denominator(stakes: [Fraction]) -> Stakes {
  claim stand_for(stakes, result)

  last = stakes.last() else return Stakes { numerators: [], denominator: 1 }
  rest = over_one_denominator(stakes[..stakes.size - 1])
  Stakes {
    numerators: rest.numerators.map(each => each * last.bottom()) + [last.top() * rest.denominator],
    denominator: rest.denominator * last.bottom(),
  }
}

spec fn largest(values: [Int]) -> Int {
  claim result >= 0 and every value in values { value <= result }
  claim result == 0 or values.has(result)

  last = values.last() else return 0
  max(largest(values[..values.size - 1]), last)
}

// Holders that are below the peak bring less than their share of it.
proof fn falls_short(holdings: [Holding], gaps: [Int], at_peak: [Bool], peak: Int) {
  require at_peak.size == gaps.size, every holding in holdings { holding.holder < gaps.size }
  require every at, gap in gaps { gap <= peak and at_peak[at] == (gap == peak) }
  claim through(holdings, gaps)
    <= (peak - 1) * holdings.sum(holding => holding.part) + held_by(at_peak, holdings)

  if holdings.size > 0 {
    falls_short(holdings[..holdings.size - 1], gaps, at_peak, peak)
  }
}

// If the gaps between two solutions had a positive peak, the companies at that peak would be wholly
// held by one another, and a Group has no such companies.
proof fn has_no_peak(group: Group, gaps: [Int]) {
  require gaps.size == group.rights.size, gaps[group.parent] == 0, balances(group, gaps)
  claim every gap in gaps { gap <= 0 }

  peak = largest(gaps)
  if peak > 0 {
    at_peak = gaps.map(gap => gap == peak)
    prove every company in 0..gaps.size {
      if at_peak[company] {
        held_by(at_peak, group.rights[company].profit.holdings)
          >= group.rights[company].profit.whole
      }
    } by {
      profit = group.rights[company].profit
      falls_short(profit.holdings, gaps, at_peak, peak)
    }

    // This contradicts Group's claim.
    prove at_peak.has(true) and is_closed_set(group.rights.map(company => company.profit), at_peak)
  }
}

// How far `a` is above `b` in each company, times both denominators.
spec fn gaps_between(a: Stakes, b: Stakes) -> [Int] {
  claim result.size == a.numerators.size
  claim every at in 0..result.size {
    result[at] == a.numerators[at] * b.denominator - (b.numerators.get(at) else 0) * a.denominator
  }

  range_list(0, a.numerators.size).map(at => {
    (a.numerators.get(at) else 0) * b.denominator - (b.numerators.get(at) else 0) * a.denominator
  })
}

proof fn gaps_pass_through(holdings: [Holding], a: Stakes, b: Stakes) {
  require a.numerators.size == b.numerators.size
  claim through(holdings, gaps_between(a, b))
    == through(holdings, a.numerators) * b.denominator
      - through(holdings, b.numerators) * a.denominator

  if holdings.size > 0 { gaps_pass_through(holdings[..holdings.size - 1], a, b) }
}

proof fn neither_is_above(group: Group, a: Stakes, b: Stakes) {
  require solves(group, a), solves(group, b)
  claim every at in 0..group.rights.size {
    a.numerators[at] * b.denominator <= b.numerators[at] * a.denominator
  }

  gaps = gaps_between(a, b)
  prove every company in 0..gaps.size {
    if company != group.parent {
      group.rights[company].profit.whole * gaps[company]
        == through(group.rights[company].profit.holdings, gaps)
    }
  } by {
    gaps_pass_through(group.rights[company].profit.holdings, a, b)
  }

  has_no_peak(group, gaps)
}

proof fn is_only_solution(group: Group, stakes: [Fraction]) {
  require every exact: Stakes {
    if stand_for(stakes, exact) { solves(group, exact) }
  }

  claim are_exact(group, stakes)

  found = over_one_denominator(stakes)
  prove every other: Stakes {
    if solves(group, other) { stand_for(stakes, other) }
  } by {
    neither_is_above(group, found, other)
    neither_is_above(group, other, found)
  }
}
