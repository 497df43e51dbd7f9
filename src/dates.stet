// Runs of whole days, such as a year and its periods.
import time { Date }
import ./mistakes { DateField, Mistake }
import ./register { Year }

pub type Day = time.DayNumber

pub spec fn is_written_as(day: Int, written: Str) -> Bool {
  Date.parse(written) is some(date) and date.day_number() == day
}

// `field` lets a refusal find the date's line.
pub fn read(written: Str, field: DateField) -> Day {
  claim if succeeds { is_written_as(result, written) }

  date = Date.parse(written) else fail Mistake.not_a_date(written, field)
  date.day_number()
}

pub fn write(day: Day) -> Text { "{Date.from_day_number(day)}" }

// Both days are included.
pub data Span { first: Day, last: Day } where first <= last

pub fn Span.of(year: Year) -> Span {
  claim if succeeds {
    is_written_as(result.first, year.first) and is_written_as(result.last, year.last)
  }

  first = read(year.first, :year)
  last = read(year.last, :year)
  if last < first { fail Mistake.backward_year(year.first, year.last) }
  Span { first, last }
}

pub fn Span.days(self) -> Int { @last - @first + 1 }

// Whether each day of this span is in exactly one of `parts`, which are in order.
pub spec fn Span.is_cut_into(self, parts: [Span]) -> Bool {
  parts.size > 0
    and parts[0].first == @first
    and parts[parts.size - 1].last == @last
    and every at in 1..parts.size { parts[at].first == parts[at - 1].last + 1 }
}

// Cuts the span before each of these days of it, which may come in any order and more than once.
pub fn Span.cut_before(self, days: [Day]) -> List<Span> {
  claim @is_cut_into(result)
  claim every span in result { span.first == @first or days.has(span.first) }

  // No span runs on past one of the days.
  claim every span in result {
    every day in days { day <= span.first or day > span.last }
  }

  var spans = List<Span>(), first = @first
  in_order = days.sorted()
  for at, day in in_order {
    invariant every done in 0..at { in_order[done] <= first }

    if day <= first { continue }
    spans.push(Span { first, last: day - 1 })
    first = day
  }

  spans.push(Span { first, last: @last })
  spans
}

pub Span is Shown {
  fn text(self) -> Text {
    "{write(@first)} to {write(@last)} ({@days().with_noun("day")})"
  }
}
