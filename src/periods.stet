// Compares each period of a year by itself, and adds up each company's periods.
import ./comparison { Comparison, Totals }
import ./dates { Span }
import ./register { Mistake, Register, Year }

pub data Period { span: Span, comparison: Comparison }
pub data Periods { year: Span, in_order: List<Period> }

// One company's line in one of the year's two tables.
pub data YearRow { days: Int, totals: Totals }

// Adds up the periods in which a company was controlled, or those in which it wasn't.
pub fn Periods.row(self, company: Int, is_controlled: Bool) -> YearRow {
  var days = 0, totals = Totals {}
  for period in @in_order {
    figures = period.comparison.companies[company]
    if figures.is_controlled == is_controlled {
      days += period.span.days()
      totals = totals.add(figures.totals())
    }
  }

  YearRow { days, totals }
}

// Takes a register that has passed `Register.read`'s checks, and its year.
pub fn compare(register: Register, written: Year, max_named: Int) -> Periods {
  year = Span.of(written)
  compared = comparison.compare(register, max_named) catch closed {
    fail Mistake.at_opening(written.first, closed.message())
  }

  Periods { year, in_order: [Period { span: year, comparison: compared }] }
}
