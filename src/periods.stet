// Compares each period of a year by itself, and adds up each company's periods.
import ./accrual { Accrual }
import ./comparison { Comparison, Totals }
import ./dates { Day, Span }
import ./deals { Changes, DatedDeal }
import ./loops
import ./mistakes { Mistake }
import ./ownership
import ./register { Company, Money, Register, Year }

pub data Period { span: Span, comparison: Comparison }
pub data Periods { year: Span, in_order: List<Period> }

// One company's line in one of the year's two tables.
pub data YearRow { days: Int, totals: Totals }

// The cents of a company's profit that a period gives to the parent and to outsiders.
spec fn Period.shared_out(self, company: Int) -> Int {
  figures = @comparison.companies.get(company) else return 0
  figures.portions.parent.units + figures.portions.outside.units
}

spec fn Period.has_control(self, company: Int) -> Bool {
  @comparison.companies.get(company) is some(figures) and figures.is_controlled
}

spec fn Periods.shared_out(self, company: Int, is_controlled: Bool) -> Int {
  @in_order.sum(period => if period.has_control(company) == is_controlled {
    period.shared_out(company)
  } else {
    0
  })
}

// Adds up the periods in which a company was controlled, or those in which it wasn't.
pub fn Periods.row(self, company: Int, is_controlled: Bool) -> YearRow {
  claim result.totals.parent + result.totals.outside == @shared_out(company, is_controlled)

  // A row with no days, which the report leaves out, has no cents either.
  claim if result.days == 0 { result.totals == Totals {} }

  var days = 0, totals = Totals {}
  for period in @in_order {
    figures = period.comparison.companies[company]
    if figures.is_controlled == is_controlled {
      days += period.span.days()
      totals = totals.add(figures.totals())
    }
  }

  YearRow { days, totals }
}

// Whether `register` has the opening holdings plus the deals up to `day`.
spec fn has_holdings_on(
  register: Register,
  day: Int,
  opening: Register,
  dated: [DatedDeal],
) -> Bool {
  register.parent == opening.parent
    and register.companies.size == opening.companies.size
    and every at, company in register.companies {
      is_company_on(company, day, opening.companies[at], dated)
    }
}

spec fn is_company_on(company: Company, day: Int, opening: Company, dated: [DatedDeal]) -> Bool {
  company.name == opening.name
    and company.classes.size == opening.classes.size
    and every at, class in company.classes {
      deals.is_class_on(class, day, opening.name, opening.classes[at], dated)
    }
}

// Whether the period's stakes and control are those of the holdings on its first day.
spec fn Period.follows(self, opening: Register, dated: [DatedDeal]) -> Bool {
  any register: Register {
    has_holdings_on(register, @span.first, opening, dated) and @comparison.is_of(register)
  }
}

// A register with no year, which has the holdings on `day`, and these profits.
fn register_on(day: Day, opening: Register, dated: [DatedDeal], profits: [Money]) -> Register {
  claim if succeeds { has_holdings_on(result, day, opening, dated) }
  claim if succeeds {
    every at, company in result.companies { company.profit == profits[at] }
  }

  changes = Changes.through(dated, day)
  var companies = List<Company>()
  for at, company in opening.companies {
    invariant companies.size == at and every done, each in companies {
      each.profit == profits[done] and is_company_on(each, day, opening.companies[done], dated)
    }

    classes = company.classes.map(class => changes.apply(company.name, class))
    companies.push(Company { name: company.name, profit: profits[at], classes })
  }

  Register { parent: opening.parent, companies }
}

// A period's own register. Periods have to come in order, since each takes its profits from
// `accruals`.
fn book_period(
  span: Span,
  opening: Register,
  dated: [DatedDeal],
  edit accruals: List<Accrual>,
) -> Register {
  require accruals.size == opening.companies.size
  claim accruals.size == (old accruals).size
  claim if succeeds { has_holdings_on(result, span.first, opening, dated) }
  claim if succeeds {
    every at, accrual in accruals {
      accrual.has_booked(result.companies[at].profit.units, span.last, (old accruals)[at])
    }
  }

  var profits = List<Money>()
  for done, edit accrual in accruals {
    invariant profits.size == done and every at, profit in profits {
      accruals[at].has_booked(profit.units, span.last, (old accruals)[at])
    }

    profits.push(accrual.book_through(span.last))
  }

  register = register_on(span.first, opening, dated, profits)
  register.check()
  register
}

// No period has the opening holdings if there's a deal on the first day, so they're checked too.
// `Register.read` has found all of their mistakes but a closed loop.
fn check_opening(opening: Register, year: Year) {
  loops.check_classes(opening, :first_listed) catch mistake {
    fail Mistake.at_opening(year.first, mistake)
  }
}

// Refuses the earliest period that's at fault. The registers aren't kept, since each is as large as
// the opening one.
fn check_periods(spans: [Span], opening: Register, dated: [DatedDeal], accruals: [Accrual]) {
  // Booking a period uses up its profit, and each is booked again when it's solved.
  var trial_accruals = copy accruals
  for span in spans {
    {
      register = book_period(span, opening, dated, edit trial_accruals)
      loops.check_classes(register, :first_entitled)
    } catch mistake {
      fail Mistake.in_period(dates.write(span.first), mistake)
    }
  }
}

// Takes a register that has passed `Register.read`'s checks, and its year.
pub fn compare(register: Register, written: Year, max_named: Int) -> Periods {
  // A company's two rows for the year share out all of its profit, and no more.
  claim if succeeds {
    every at, company in register.companies {
      result.shared_out(at, true) + result.shared_out(at, false) == company.profit.units
    }
  }

  // Each day is in one period.
  claim if succeeds {
    result.year.is_cut_into(result.in_order.map(period => period.span))
  }

  // No deal falls after a period's first day and inside it, and each period's stakes and control
  // come from the deals up to that day.
  claim if succeeds {
    any dated: [DatedDeal] {
      deals.are_those_of(dated, register) and every period in result.in_order {
        period.follows(register, dated)
          and every deal in dated { deal.day <= period.span.first or deal.day > period.span.last }
      }
    }
  }

  // Every period is checked before any is solved.
  claim if fails { ownership.solve never called }

  year = Span.of(written)
  dated = deals.read(register, year)
  var accruals = register.companies.map(company => Accrual.of(company, year))
  spans = year.cut_before(dated.map(deal => deal.day))
  check_opening(register, written)
  check_periods(spans, register, dated, accruals)

  var in_order = List<Period>()
  for done, span in spans {
    invariant in_order.size == done and every at, period in in_order {
      period.span == spans[at] and period.follows(register, dated)
    }

    invariant accruals.size == register.companies.size and every at, accrual in accruals {
      accrual.year == year
        and accrual.profit == register.companies[at].profit
        and in_order.sum(period => period.shared_out(at)) == accrual.booked.units
        and if done == spans.size { accrual.booked == accrual.profit }
    }

    compared = comparison.compare(
      book_period(span, register, dated, edit accruals),
      max_named,
    ) catch _ {
      panic("every period has passed its checks")
    }

    in_order.push(Period { span, comparison: compared })
  }

  Periods { year, in_order }
}
