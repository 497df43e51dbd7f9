fn year(first: Str, last: Str) -> Span { Span.of(Year { first, last }) }

test "a year includes both of its dates, and may have any length" {
  expect "{year("2026-01-01", "2026-01-01")}" == "2026-01-01 to 2026-01-01 (1 day)"
  expect "{year("2027-04-01", "2028-03-31")}" == "2027-04-01 to 2028-03-31 (366 days)"
  expect "{year("0000-01-01", "9999-12-31")}" == "0000-01-01 to 9999-12-31 (3,652,425 days)"
}

expect year("2026-01-02", "2026-01-01") fails Mistake.backward_year("2026-01-02", "2026-01-01")

test "a date has to be a real YYYY-MM-DD" {
  written = each("2026-02-29", "2100-02-29", "2026-13-01", "2026-1-01", "2026-01-01 ", "20260101")
  expect read(written, :deal) fails Mistake.not_a_date(written, :deal)
}

test "the first day starts one period, and so does each other day that's given" {
  spans = Span { first: 1, last: 9 }.cut_before([9, 4, 1, 4, 5])
  expect spans.map(span => (Int(span.first), Int(span.last))) == [(1, 3), (4, 4), (5, 8), (9, 9)]
}
