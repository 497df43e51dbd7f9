// Spreads a company's profit over the days of the year.
import big { Integer }
import ./dates { Day, Span }
import ./mistakes { Mistake }
import ./register { Company, Money }

// The profit from the year's start through `day`.
data Known { day: Int, profit: Money }

// `booked` is the profit that has been given to periods so far.
pub type Accrual {
  company: Text,
  pub readonly year: Span,
  pub readonly profit: Money,
  interims: List<Known>,
  pub readonly booked: Money = 0,
}
  claim every interim in @interims { @year.first <= interim.day < @year.last }

pub fn Accrual.of(company: Company, year: Span) -> Accrual {
  claim if succeeds {
    result.year == year and result.profit == company.profit and result.booked == 0
  }

  var interims = List<Known>()
  for written, profit in company.profit_to else Map() {
    day = dates.read(written, :interim)
    if not (year.first <= day < year.last) { fail Mistake.misdated_interim(company.name, written) }
    interims.push(Known { day, profit })
  }

  Accrual { company: company.name, year, profit: company.profit, interims }
}

// Whether `figure` is `before` plus an even part of the growth for each day, to the nearest cent.
spec fn is_on_line(figure: Money, day: Int, before: Known, after: Known) -> Bool {
  days = after.day - before.day
  growth = after.profit.units - before.profit.units
  days > 0
    and big.is_rounded_quotient(
      figure.units,
      before.profit.units * days + growth * (day - before.day),
      days,
      :half_even,
    )
}

// The whole figure is rounded, and not just its growth since `before`, or a tie could go to an odd
// cent.
fn interpolate(before: Known, after: Known, day: Int) -> Money {
  require before.day <= day <= after.day, before.day < after.day
  claim is_on_line(result, day, before, after)
  claim if day == after.day { result == after.profit }

  weighted = Integer.from_int(before.profit.units)
    .mul_int(after.day - day)
    .add(Integer.from_int(after.profit.units).mul_int(day - before.day))
  cents = weighted.div_rounded(Integer.from_int(after.day - before.day), :half_even)?.to_int()
    else panic("a figure between two amounts is an amount")
  Money.units(cents)
}

// The profit from the year's start through `day`.
fn Accrual.through(self, day: Day) -> Money {
  claim if day == @year.last { result == @profit }

  var before = Known { day: @year.first - 1, profit: 0 }
  var after = Known { day: @year.last, profit: @profit }
  for interim in @interims {
    invariant if day == @year.last { after == Known { day: @year.last, profit: @profit } }

    if before.day < interim.day < day { before = interim }
    if day <= interim.day < after.day { after = interim }
  }

  interpolate(before, after, day)
}

// Whether this is `earlier` with `cents` more booked, which leaves nothing once the year is over.
pub spec fn Accrual.has_booked(self, cents: Int, last: Int, earlier: Accrual) -> Bool {
  @year == earlier.year
    and @profit == earlier.profit
    and @booked.units == earlier.booked.units + cents
    and if last == @year.last { @booked == @profit }
}

// Returns the profit of the next period, which ends on `last`.
pub fn Accrual.book_through(edit self, last: Day) -> Money {
  claim if succeeds { @has_booked(result.units, last, old self) }

  figure = @through(last)
  cents = figure.units.checked_sub(@booked.units) else fail Mistake.too_much_profit(@company)
  @booked = figure
  Money.units(cents)
}
