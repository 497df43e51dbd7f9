// Compares each period of a year by itself, and adds up each company's periods.
import ./accrual { Accrual }
import ./comparison { Comparison, Totals }
import ./dates { Span }
import ./group { Group }
import ./register { Company, Mistake, Register, Year }

pub data Period { span: Span, comparison: Comparison }
pub data Periods { year: Span, in_order: List<Period> }

// One company's line in one of the year's two tables.
pub data YearRow { days: Int, totals: Totals }

// Adds up the periods in which a company was controlled, or those in which it wasn't.
pub fn Periods.row(self, company: Int, is_controlled: Bool) -> YearRow {
  var days = 0, totals = Totals {}
  for period in @in_order {
    figures = period.comparison.companies[company]
    if figures.is_controlled == is_controlled {
      days += period.span.days()
      totals = totals.add(figures.totals())
    }
  }

  YearRow { days, totals }
}

// A register with no year, which has one period's holdings and profits.
fn register_for(period: Span, register: Register, accruals: [Accrual]) -> Register {
  var companies = List<Company>()
  for at, company in register.companies {
    profit = accruals[at].during(period)
    companies.push(Company { name: company.name, profit, classes: company.classes })
  }

  Register { parent: register.parent, companies }
}

// Takes a register that has passed `Register.read`'s checks, and its year.
pub fn compare(register: Register, written: Year, max_named: Int) -> Periods {
  year = Span.of(written)
  accruals = register.companies.map(company => Accrual.of(company, year))
  _ = Group.of(register) catch closed { fail Mistake.at_opening(written.first, closed.message()) }
  compared = comparison.compare(register_for(year, register, accruals), max_named)
  Periods { year, in_order: [Period { span: year, comparison: compared }] }
}
