import json
import ./legacy { Legacy }
import ./ownership
import ./register { Register }
import ./samples { Few, Position, Sketch, sample }

fn old_stake_in(register: Register, company: Int) -> Fraction {
  estimates = Legacy.estimates(json.encode(register))
  estimate = estimates.companies[company]
  Fraction.of_integers(estimate.numerator, estimate.denominator)
}

fn causes_in(
  register: Register,
  company: Int,
  max_named: Int = Int.max_value(),
  max_switches: Int? = none,
) -> List<Cause> {
  group = Group.of(register)
  var limits = Limits { old_max_steps: 3, max_named }
  if max_switches is some(few) { limits.max_switches = few }
  find(group, ownership.solve(group), company, old_stake_in(register, company), limits)
}

test "a chain is named only if it's too long for the older module" {
  register = sample("P; A: P 50; B: A 50; C: B 50; D: C 50, P 40")
  expect causes_in(register, each(0..4)).is_empty()
  expect causes_in(register, 4)
    == [Cause { route: :chain([0, 1, 2, 3, 4]), stake: Fraction(1, 16) }]
}

test "a loop is named for its members and for the companies below it" {
  register = sample("P; A: P 50, B 50; B: A 100; C: A 10")
  expect causes_in(register, 1) == [Cause { route: :loop([1, 2, 1], []), stake: Fraction(1, 2) }]
  expect causes_in(register, 3) == [Cause { route: :loop([1, 2, 1], [3]), stake: Fraction(1, 20) }]
}

test "a company's own shares are a loop" {
  expect causes_in(sample("P; A: P 60, A 10"), 1)
    == [Cause { route: :loop([1, 1], []), stake: Fraction(1, 15) }]
}

test "a loop that carries none of the parent's stake isn't blamed" {
  register = sample("P: A 5; A: P 50, A 10, X 20; X: Y 50; Y: X 50")
  expect causes_in(register, 1).map(cause => cause.route) == [:loop([1, 1], [])]
}

test "the largest cause is named, though ten larger holdings lead to smaller ones" {
  var text = "P; A: P 100; B: A 100; C: B 100", holders = "C 8"
  for number in 1..=10 {
    text += "; H{number}: B 40, A 30, P 30"
    holders += ", H{number} 9"
  }

  expect causes_in(sample("{text}; Z: {holders}"), 14, max_named: 10)[0]
    == Cause { route: :chain([0, 1, 2, 3, 14]), stake: Fraction(8, 100) }
}

test "a trillion equal chains are summed up, and one large one is still named" {
  var text = "P; A0: P 100; B0: P 100"
  for tier in 1..=40 {
    holders = "A{tier - 1} 50, B{tier - 1} 50"
    text += "; A{tier}: {holders}; B{tier}: {holders}"
  }

  register = sample("{text}; X: A0 100; Y: X 100; Z: A40 60, Y 40")
  causes = causes_in(register, register.companies.size - 1, max_named: 2)
  expect causes.map(cause => cause.stake)
    == [Fraction(2, 5), Fraction(3, 5 << 40), Fraction(3, 5).sub(Fraction(3, 5 << 40))]
  expect causes[2].route is :others(_)
}

// The product of the shares along a route, which fails the test if one of them isn't held.
fn share_along(group: Group, companies: [Int]) -> Fraction {
  var share = Fraction(1)
  for step in 1..companies.size {
    profit = group.rights[companies[step]].profit
    holding = profit.holdings.first_where(each => each.holder == companies[step - 1])
      else panic("a named holding exists")
    share = share.mul(Fraction(holding.part, profit.whole))
  }

  share
}

test "the causes are real, distinct and add up to the difference" (
  sketch: Sketch,
  company: Position,
) {
  register = sketch.register()
  group = Group.of(register) catch _ { return }  // loops.tests checks which ones are refused.
  stakes = ownership.solve(group)
  causes = causes_in(register, company)
  var total = old_stake_in(register, company)
  for cause in causes {
    path = match cause.route {
      :chain(companies) => {
        expect companies[0] == group.parent and companies.size > 4
        companies
      }
      :loop(ring, onward) => {
        expect ring.size > 1 and ring.first() == ring.last() and not ring.has(group.parent)
        ring + onward
      }
      :others(_) => panic("every cause was asked for")
    }

    expect path.last() == company and causes.count(other => other.route == cause.route) == 1
    expect cause.stake.sign() > 0 and cause.stake == stakes[path[0]].mul(share_along(group, path))
    total = total.add(cause.stake)
  }

  expect total == stakes[company]
}

// Floats can't tell nearly equal stakes apart, nor tiny ones.
type Scale = plain | nearly_equal | tiny
data Lot { units: Few, odd_shares: Few }

// C0 is the parent, or with tiny stakes is far below it. `lots[n]` has the holders of C(n + 1).
fn tangle(lots: [[Lot; 5]; 4], scale: Scale) -> Register {
  unit = if scale == :plain { 1 } else { 10.pow(17) }
  depth = if scale == :tiny { 18 } else { 0 }
  var text = "C{-depth}"
  for number in 1 - depth..=0 { text += "; C{number}: C{number - 1} 1" }
  for at, held in lots {
    holdings = List.filled_by(held.size, holder => {
      "C{holder} {held[holder].units * (unit + held[holder].odd_shares)}"
    })

    text += "; C{at + 1}: {holdings.join(", ")}"
  }

  var register = sample(text)
  for edit company in register.companies { company.classes[0].issued = 64 * unit }
  register
}

test "no route is left out for a smaller one without a warning" (
  lots: [[Lot; 5]; 4],
  scale: Scale,
  extra_named: Few,
  few_switches: Few?,
) {
  register = tangle(lots, scale)
  company = register.companies.size - 1
  causes = causes_in(register, company, 1 + extra_named, few_switches)
  named = causes.filter(cause => cause.route is not :others(_))
  left_out = causes_in(register, company).filter(cause => not named.has(cause))
  if left_out.any(hidden => named.any(cause => hidden.stake.is_above(cause.stake))) {
    expect causes.last()?.route == :others(may_be_larger: true)
  }
}

test "a search that stops early doesn't warn of ties, or of chains that were counted" {
  holdings = each("H: X 30, Y 30, Z 30; T: H 60, P 40", "H: X 50, Y 50; T: H 60, A 40")
  register = sample("P; A: P 100; X: A 100; Y: A 100; Z: A 100; {holdings}")
  causes = causes_in(register, 6, max_named: 1, max_switches: 0)
  expect causes[1].route == :others(may_be_larger: false)
}
