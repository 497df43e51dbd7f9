import ./register { Year }

// A year of the first `days` days of January, with interim results on some of them.
fn january(days: Int, profit: Money, interims: List<(Int, Money)> = []) -> Accrual {
  profit_to = Map.of(interims, ((day, figure)) => ("2026-01-{day.zero_pad(2)}", figure))
  year = Span.of(Year { first: "2026-01-01", last: "2026-01-{days.zero_pad(2)}" })
  Accrual.of(Company { name: "A", profit, profit_to, classes: [] }, year)
}

fn Accrual.daily(take self) -> List<Money> {
  var accrual = self
  List.filled_by(accrual.year.days(), at => accrual.book_through(accrual.year.first + at))
}

test "the running total is rounded, with ties to even" {
  expect january(3, 1).daily() == [0.33, 0.34, 0.33]
  expect january(4, 0.02).daily() == [0, 0.01, 0.01, 0]
  expect january(4, -0.10).daily() == [-0.02, -0.03, -0.03, -0.02]
}

test "a tie goes to the even cent after an odd interim result too" {
  expect january(3, 0.02, [(1, 0.01)]).daily() == [0.01, 0.01, 0]
  expect january(3, 0, [(1, 0.01)]).daily() == [0.01, -0.01, 0]
}

test "profit accrues evenly between interim results, in whatever order they're given" {
  expect january(6, 10, [(4, 2), (2, -4)]).daily() == [-2, -2, 3, 3, 4, 4]
}

test "an interim result is inside the year, and before its last day" {
  expect january(3, 1, [(3, 1)]) fails Mistake.misdated_interim("A", "2026-01-03")
  expect january(3, 1, [(4, 1)]) fails Mistake.misdated_interim("A", "2026-01-04")
  expect january(3, 1, [(32, 1)]) fails Mistake.not_a_date("2026-01-32", :interim)
}

test "the widest swing is spread exactly, unless one period has to hold it all" {
  (least, most) = (Money.units(Int.min_value()), Money.units(Int.max_value()))
  expect january(4, most, [(1, least)]).daily()[1..].all(day => day.units == 6148914691236517205)
  expect january(2, most, [(1, least)]).daily() fails Mistake.too_much_profit("A")
}
