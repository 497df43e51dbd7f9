// Runs of whole days, such as a year and its periods.
import time { Date }
import ./register { Mistake, Year }

pub type Day = time.DayNumber

pub fn read(written: Str) -> Day {
  date = Date.parse(written) else fail Mistake.not_a_date(written)
  date.day_number()
}

pub fn write(day: Day) -> Text { "{Date.from_day_number(day)}" }

// Both days are included.
pub data Span { first: Day, last: Day } where first <= last

pub fn Span.of(year: Year) -> Span {
  first = read(year.first)
  last = read(year.last)
  if last < first { fail Mistake.backward_year(year.first, year.last) }
  Span { first, last }
}

pub fn Span.days(self) -> Int { @last - @first + 1 }

// Cuts the span before each of these days of it, which may come in any order and more than once.
pub fn Span.cut_before(self, days: [Day]) -> List<Span> {
  var spans = List<Span>(), first = @first
  for day in days.sorted() {
    if day <= first { continue }
    spans.push(Span { first, last: day - 1 })
    first = day
  }

  spans.push(Span { first, last: @last })
  spans
}

pub Span is Shown {
  fn text(self) -> Text {
    "{write(@first)} to {write(@last)} ({@days().with_noun("day")})"
  }
}
