type Denominator = Int where it > 0

expect "{Fraction(6, 8)} {Fraction(-6, 3)} {Fraction(0, 7)}" == "3/4 -2 0"
expect Fraction(1, 6).add(Fraction(1, 3)) == Fraction(1, 2)
expect Fraction(3, 5).div(Fraction(9, 10)) == Fraction(2, 3)

test "a tie rounds to the even number" {
  expect [1, 3, -1, -3].map(n => "{Fraction(1, 2).rounded_part_of(n)}").join(" ") == "0 2 0 -2"
}

test "equal values are equal however they were reached" (
  a: Int,
  b: Denominator,
  c: Denominator,
  d: Denominator,
) {
  first = Fraction(a, b)
  second = Fraction(c, d)
  expect first.add(second).sub(second) == first
  expect first.mul(second).div(second) == first
}

// The claims give only a result's value, and `==` and the report also need its lowest terms.
test "sums and products of all small fractions are in lowest terms" {
  var fractions = List<(Int, Int)>()
  for top in -12..=12 {
    for bottom in 1..=12 { fractions.push((top, bottom)) }
  }

  for (a, b) in fractions {
    for (c, d) in fractions {
      expect Fraction(a, b).add(Fraction(c, d)) == Fraction(a * d + c * b, b * d)
      expect Fraction(a, b).mul(Fraction(c, d)) == Fraction(a * c, b * d)
    }
  }
}
