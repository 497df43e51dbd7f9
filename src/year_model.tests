// What a year's report has to say of a small group, worked out slowly, one day at a time.
import ./model { Model, Row }
import ./register { Company, Deal, Money, Register, Year }
import ./samples { Position, Sketch, has_set_with_no_outside_owner }

pub const calendar = [
  "2028-02-26", "2028-02-27", "2028-02-28", "2028-02-29", "2028-03-01", "2028-03-02",
]

pub type DayOfYear = Int where 0 <= it < 6
pub type Step = Int where -2 <= it <= 2

pub data Trade {
  day: DayOfYear,
  company: Position,
  is_special: Bool,
  bought: List<(Position, Step)>,
  new_shares: Step,
}

pub data Interim { day: DayOfYear, company: Position, cents: i32 }

// Most trades are impossible, so with `is_careful`, those that would spoil the year are left out.
pub data YearSketch {
  group: Sketch,
  trades: List<Trade>,
  interims: List<Interim>,
  is_careful: Bool,
}

fn Trade.deal(self) -> Deal {
  var deal = Deal {
    date: calendar[@day],
    company: "C{@company}",
    class: if @is_special { "special" } else { "ordinary" },
    new_shares: @new_shares,
  }

  for (holder, shares) in @bought.last_items(2) { deal.bought["C{holder}"] = shares }
  deal
}

pub fn YearSketch.register(self) -> Register {
  var register = @group.register(), deals = List<Deal>()
  register.year = Year { first: calendar[0], last: calendar[calendar.size - 1] }
  for at, edit company in register.companies {
    own = @interims.filter(each => each.company == at and each.day < calendar.size - 1)
    company.profit_to = Map.of(own, each => (Text(calendar[each.day]), Money.units(each.cents)))
  }

  for trade in @trades {
    register.deals = deals + [trade.deal()]
    if not @is_careful or first_refused_date(register) is none { deals.push(trade.deal()) }
  }

  Register { ..register, deals }
}

// The cents through the first `days` days.
fn profit_through(company: Company, days: Int) -> i128 {
  var known = Map.of_pairs([(0, i128(0)), (calendar.size, i128(company.profit.units))])
  for day, date in calendar {
    if company.profit_to?.get(date) is some(figure) { known[day + 1] = figure.units }
  }

  if known.get(days) is some(cents) { return cents }
  var before = days, after = days
  while not known.has(before) { before -= 1 }
  while not known.has(after) { after += 1 }
  length = i128(after - before)
  scaled = known[before] * length + (known[after] - known[before]) * (days - before)
  candidates = [scaled / length - 1, scaled / length, scaled / length + 1]
  candidates.min_by(
    cents => (max(cents * length - scaled, scaled - cents * length), cents % 2 != 0)
  ) else panic("there are candidates")
}

// The register without a year for the days in `first..end`, or none if a count is below zero.
fn period_register(register: Register, first: Int, end: Int) -> Register? {
  var companies = List<Company>()
  for company in register.companies {
    var classes = copy company.classes
    for edit class in classes {
      done = (register.deals else []).filter(deal => {
        deal.date <= calendar[first] and deal.company == company.name and deal.class == class.name
      })

      class.issued = try Size.of(class.issued + done.sum(deal => deal.new_shares))
      for holder in register.companies {
        bought = done.sum(deal => deal.bought.get(holder.name) else 0)
        if bought == 0 { continue }
        class.holders[holder.name] = try Size.of((class.holders.get(holder.name) else 0) + bought)
      }
    }

    cents = try Int.of(profit_through(company, end) - profit_through(company, first))
    companies.push(Company { name: company.name, profit: Money.units(cents), classes })
  }

  Register { parent: register.parent, companies }
}

fn is_refused(register: Register) -> Bool {
  has_set_with_no_outside_owner(register) or register.companies.any(company => {
    company.classes.any(class => class.holders.values().sum() > class.issued)
      or company.classes.all(class => class.issued * class.profit_weight == 0)
  })
}

// Each period's first day, and the day after its last.
fn bounds(register: Register) -> List<(Int, Int)> {
  var periods: List<(Int, Int)> = [(0, 1)]
  for day in 1..calendar.size {
    if (register.deals else []).any(deal => deal.date == calendar[day]) { periods.push((day, day)) }
    periods[periods.size - 1].1 += 1
  }

  periods
}

pub fn first_refused_date(register: Register) -> Text? {
  if is_refused(register) { return calendar[0] }
  for (first, end) in bounds(register) {
    period = period_register(register, first, end) else return calendar[first]
    if is_refused(period) { return calendar[first] }
  }

  none
}

pub data ModelPeriod { heading: Text, days: Int, register: Register }

pub fn periods_of(register: Register) -> List<ModelPeriod> {
  bounds(register).map(((first, end)) => {
    days = end - first
    length = if days == 1 { "1 day" } else { "{days} days" }
    ModelPeriod {
      heading: "Period {calendar[first]} to {calendar[end - 1]} ({length})",
      days,
      register: period_register(register, first, end) else panic("the year isn't refused"),
    }
  })
}

// The sections that come before the first period.
pub fn year_tables(periods: [ModelPeriod]) -> List<List<Row>> {
  models = periods.map(period => (period.days, Model.of(period.register)))
  tables = [
    model.year_table("Profit of the parent and the companies that it controls", models, true),
    model.year_table("Profit of the companies that it doesn't control", models, false),
  ]
  [[["Year 2028-02-26 to 2028-03-02 (6 days)"]]] + tables.filter_map(table => table)
}
