import ./register { Company }
import ./samples { Sketch, sample }

fn stakes_of(text: Str) -> Text {
  solve(Group.of(sample(text))).map(stake => "{stake}").join(" ")
}

test "a chain multiplies, however long it is and in whatever order it's listed" {
  expect stakes_of("P; E: D 50; A: P 50; D: C 50; B: A 50; C: B 50") == "1 1/32 1/2 1/16 1/4 1/8"
}

test "a loop is followed all the way" {
  // a = 0.8 + 0.2 b and b = 0.7 a, so a = 0.8 / 0.86.
  expect stakes_of("P; A: P 80, B 20; B: A 70") == "1 40/43 28/43"
}

test "a loop whose only owner is the parent is all the parent's" {
  expect stakes_of("P; A: P 1, B 99; B: A 100") == "1 1 1"
}

test "a company's own shares count for its other holders" {
  expect stakes_of("P; A: P 60, A 10") == "1 2/3"
}

test "shares in the parent change no stake" { expect stakes_of("P: A 10; A: P 80") == "1 4/5" }

test "a loop that the parent doesn't reach is none of its own" {
  expect stakes_of("P; A: B 50; B: A 50") == "1 0 0"
}

test "the check rejects wrong stakes" {
  group = Group.of(sample("P; A: P 80, B 20; B: A 70"))
  expect not is_solution(group, [Fraction(1), Fraction(80, 100), Fraction(56, 100)])
  expect not is_solution(group, [Fraction(0), Fraction(0), Fraction(0)])
}

fn dividend_share(company: Company, holder: Str) -> F64 {
  held = company.classes.sum(class => (class.holders.get(holder) else 0) * class.profit_weight)
  F64(held) / F64(company.classes.sum(class => class.issued * class.profit_weight))
}

test "a stake is what reaches the parent if everyone keeps paying out what they get" (
  sketch: Sketch,
) {
  register = sketch.register()
  group = Group.of(register) catch _ { return }  // loops.tests checks which ones are refused.
  shares = register.companies.map(
    payer => register.companies.map(holder => dividend_share(payer, holder.name))
  )
  for source, stake in solve(group) {
    var cash = List.filled(shares.size, 0.0), received = 0.0
    cash[source] = 1.0
    while cash.any(amount => amount > 1e-12) {
      received += replace(edit cash[sketch.parent], 0.0)
      for payer, row in shares {
        if payer == sketch.parent { continue }
        dividend = replace(edit cash[payer], 0.0)
        for holder, share in row { cash[holder] += dividend * share }
      }
    }

    billionths = stake.rounded_part_of(1_000_000_000).to_float() else panic("a stake is small")
    expect stake.is_proportion() and (billionths - received * 1e9).abs() < 1.0
  }
}
