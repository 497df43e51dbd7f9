expect split(100, Fraction(2, 3)) == Portions { parent: 66.67, outside: 33.33 }
expect split(-100, Fraction(2, 3)) == Portions { parent: -66.67, outside: -33.33 }

test "a cent that falls halfway is given out once" {
  expect split(0.01, Fraction(1, 2)) == Portions { parent: 0, outside: 0.01 }
  expect split(0.03, Fraction(1, 2)) == Portions { parent: 0.02, outside: 0.01 }
}

test "the largest amounts are split without overflow" {
  amount = Money.units(each(Int.min_value(), Int.max_value()))
  expect split(amount, Fraction(1)) == Portions { parent: amount, outside: 0 }
  expect split(amount, Fraction(0)) == Portions { parent: 0, outside: amount }
}
