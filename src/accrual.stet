// Spreads a company's profit over the days of the year.
import big { Integer }
import ./dates { Span }
import ./register { Company, Mistake, Money }

// The profit from the year's start through `day`.
data Known { day: Int, profit: Money }

pub type Accrual { company: Text, year: Span, profit: Money, interims: List<Known> }

pub fn Accrual.of(company: Company, year: Span) -> Accrual {
  var interims = List<Known>()
  for written, profit in company.profit_to else Map() {
    day = dates.read(written)
    if not (year.first <= day < year.last) { fail Mistake.misdated_interim(company.name, written) }
    interims.push(Known { day, profit })
  }

  Accrual { company: company.name, year, profit: company.profit, interims }
}

// The whole figure is rounded, and not just its growth since `before`, or a tie could go to an odd
// cent.
fn interpolate(before: Known, after: Known, day: Int) -> Money {
  require before.day <= day <= after.day, before.day < after.day

  weighted = Integer.from_int(before.profit.units)
    .mul_int(after.day - day)
    .add(Integer.from_int(after.profit.units).mul_int(day - before.day))
  cents = weighted.div_rounded(Integer.from_int(after.day - before.day), :half_even)?.to_int()
    else panic("a figure between two amounts is an amount")
  Money.units(cents)
}

// The profit from the year's start through `day`, which may be the day before it starts.
fn Accrual.through(self, day: Int) -> Money {
  var before = Known { day: @year.first - 1, profit: 0 }
  var after = Known { day: @year.last, profit: @profit }
  for interim in @interims {
    if before.day < interim.day < day { before = interim }
    if day <= interim.day < after.day { after = interim }
  }

  interpolate(before, after, day)
}

pub fn Accrual.during(self, period: Span) -> Money {
  cents = @through(period.last).units.checked_sub(@through(period.first - 1).units)
    else fail Mistake.too_much_profit(@company)
  Money.units(cents)
}
