import ./samples { Sketch, sample }

test "the lines for a company add up to its changes, to the cent" (sketch: Sketch, few: Bool) {
  // loops.tests checks which ones are refused.
  comparison = compare(sketch.register(), if few { 1 } else { 1000 }) catch _ { return }
  for company in comparison.companies {
    var stake = company.old_stake, outside_cents = i128(company.old_outside_profit.units)
    for adjustment in company.adjustments() {
      stake = stake.add(adjustment.stake)
      outside_cents += adjustment.outside_cents
    }

    expect stake == company.stake and outside_cents == company.portions.outside.units
  }
}

test "three causes that share two cents don't get one each" {
  var register = sample("P; A: P 100; B: A 100; X: B 100; Y: B 100; Z: B 100; C: X 33, Y 33, Z 33")
  register.companies[6].profit = 0.02
  expect compare(register, 10).companies[6].adjustments().map(line => line.outside_cents)
    == [-1, 0, -1]
}

test "the largest loss can move wholly to the parent" {
  var register = sample("P; A: P 100; B: A 100; C: B 100; D: C 100")
  register.companies[4].profit = Money.units(Int.min_value())
  expect compare(register, 10).companies[4].adjustments()[0].outside_cents == -i128(Int.min_value())
}
