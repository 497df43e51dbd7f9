// Compares each period of a year by itself, and adds up each company's periods.
import ./accrual { Accrual }
import ./comparison { Comparison, Totals }
import ./dates { Span }
import ./deals { Changes, DatedDeal }
import ./group { ClosedLoop, Group }
import ./register { Company, Mistake, Register, Year }

pub data Period { span: Span, comparison: Comparison }
pub data Periods { year: Span, in_order: List<Period> }

// One company's line in one of the year's two tables.
pub data YearRow { days: Int, totals: Totals }

// Adds up the periods in which a company was controlled, or those in which it wasn't.
pub fn Periods.row(self, company: Int, is_controlled: Bool) -> YearRow {
  var days = 0, totals = Totals {}
  for period in @in_order {
    figures = period.comparison.companies[company]
    if figures.is_controlled == is_controlled {
      days += period.span.days()
      totals = totals.add(figures.totals())
    }
  }

  YearRow { days, totals }
}

// A register with no year, which has one period's holdings and profits.
fn register_for(
  period: Span,
  opening: Register,
  dated: [DatedDeal],
  accruals: [Accrual],
) -> Register {
  changes = Changes.through(dated, period.first)
  var companies = List<Company>()
  for at, company in opening.companies {
    companies.push(Company {
      name: company.name,
      profit: accruals[at].during(period),
      classes: company.classes.map(class => changes.apply(company.name, class)),
    })
  }

  register = Register { parent: opening.parent, companies }
  register.check()
  register
}

// Takes a register that has passed `Register.read`'s checks, and its year.
pub fn compare(register: Register, written: Year, max_named: Int) -> Periods {
  year = Span.of(written)
  dated = deals.read(register, year)
  accruals = register.companies.map(company => Accrual.of(company, year))

  // No period has the opening holdings if there's a deal on the first day.
  _ = Group.of(register) catch closed { fail Mistake.at_opening(written.first, closed.message()) }

  // Each period is finished before the next is checked, so a refusal is of the earliest.
  var in_order = List<Period>()
  for span in year.cut_before(dated.map(deal => deal.day)) {
    compared = comparison.compare(
      register_for(span, register, dated, accruals),
      max_named,
    ) catch e {
      fail Mistake.in_period(dates.write(span.first), match e {
        Mistake(mistake) => mistake.message()
        ClosedLoop(closed) => closed.message()
      })
    }

    in_order.push(Period { span, comparison: compared })
  }

  Periods { year, in_order }
}
