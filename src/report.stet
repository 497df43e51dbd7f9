// Writes a comparison, or a year's periods, as text.
import big { Integer }
import unicode
import ./amounts { Amounts, Unit }
import ./causes { Route }
import ./comparison { Comparison, Figures, Totals }
import ./fraction { Fraction }
import ./periods { Periods }

// Writes a count of hundredths, say, with two decimal places, and without its sign.
fn unsigned_decimal(units: Integer, places: Size) -> Text {
  digits = units.magnitude.decimal().pad_start(places + 1, '0')
  if places == 0 { return digits.with_commas() }
  point = digits.size - places
  "{digits[..point].with_commas()}.{digits[point..]}"
}

fn sign_mark(sign: Int) -> Str {
  if sign < 0 { "-" } else if sign > 0 { "+" } else { "" }
}

fn percent(stake: Fraction) -> Text { "{unsigned_decimal(stake.rounded_part_of(1_000_000), 4)}%" }

// A change that's too small to show still has its sign.
fn percent_change(change: Fraction) -> Text { "{sign_mark(change.sign())}{percent(change)}" }

fn amount(units: i128, unit: Unit) -> Text {
  "{if units < 0 { "-" } else { "" }}{unsigned_decimal(Integer.from_i128(units), unit.places)}"
}

fn amount_change(units: i128, unit: Unit) -> Text {
  "{if units > 0 { "+" } else { "" }}{amount(units, unit)}"
}

fn names(comparison: Comparison, companies: [Int], separator: Str = " > ") -> Text {
  companies.map(company => comparison.companies[company].name).join(separator)
}

fn stakes_section(comparison: Comparison) -> Text {
  var rows: List<List<Text>> = [
    ["Company", "Controlled", "Group's votes", "Old stake", "New stake", "Change", "Exactly"],
  ]
  for at, company in comparison.companies {
    if at == comparison.parent { continue }
    rows.push([
      company.name,
      if company.is_controlled { "yes" } else { "no" },
      "{company.commanded_votes.with_commas()} of {company.total_votes.with_commas()}",
      percent(company.old_stake),
      percent(company.stake),
      percent_change(company.stake.sub(company.old_stake)),
      "{company.stake}",
    ])
  }

  "Stakes of {comparison.companies[comparison.parent].name}\n"
    + unicode.format_table(rows, [:left, :left, :right, :right, :right, :right])
    + treasury_note(comparison)
}

fn treasury_note(comparison: Comparison) -> Text {
  if comparison.holders_of_parent.is_empty() { return "" }
  holders = names(comparison, comparison.holders_of_parent, ", ")
  "Shares in the parent held by {holders} change no stake: what reaches the parent stays there.\n"
}

// `labels` are the cells before the amounts. `totals` is in cents, and `shown` is rounded.
data ProfitRow { labels: List<Text>, totals: Totals, shown: Amounts }

fn ProfitRow.cells(self, unit: Unit) -> List<Text> {
  columns = [@shown.profit, @shown.parent, @shown.outside, @shown.old_outside]
  @labels + columns.map(units => amount(units, unit)) + [amount_change(@shown.change, unit)]
}

fn profit_section(title: Str, headings: List<Text>, companies: [ProfitRow], unit: Unit) -> Text {
  if companies.is_empty() { return "" }
  var rows: List<List<Text>> = [
    headings + ["Profit", "Parent", "Outsiders", "Old outsiders", "Change"],
  ]
  var totals = Totals {}
  for company in companies {
    rows.push(company.cells(unit))
    totals = totals.add(company.totals)
  }

  // If just one row has any cents, the total repeats it, even if it was rounded the other way.
  with_cents = companies.filter(company => company.totals != Totals {})
  shown = if with_cents is [only] { only.shown } else { unit.row(totals) }
  labels = List.filled_by(headings.size, at => if at == 0 { Text("Total") } else { "" })
  rows.push(ProfitRow { labels, totals, shown }.cells(unit))
  alignments = [unicode.Align.left] + List.filled(rows[0].size - 1, unicode.Align.right)
  "\n{title}\n{unicode.format_table(rows, alignments)}"
}

// `rows` gives the companies that are controlled, or those that aren't.
fn profit_sections(headings: List<Text>, unit: Unit, rows: fn(Bool) -> List<ProfitRow>) -> Text {
  controlled = "Profit of the parent and the companies that it controls"
  others = "Profit of the companies that it doesn't control"
  profit_section(controlled, headings, rows(true), unit)
    + profit_section(others, headings, rows(false), unit)
}

fn profit_rows(comparison: Comparison, is_controlled: Bool, unit: Unit) -> List<ProfitRow> {
  comparison.companies.filter_map(company => {
    if company.is_controlled != is_controlled { return none }
    totals = company.totals()
    ProfitRow { labels: [company.name], totals, shown: unit.row(totals) }
  })
}

fn year_rows(periods: Periods, is_controlled: Bool, unit: Unit) -> List<ProfitRow> {
  var rows = List<ProfitRow>()
  for at, company in periods.in_order[0].comparison.companies {
    controlled = periods.row(at, true)
    other = periods.row(at, false)
    rounded = unit.year_rows(controlled.totals, other.totals)
    (row, shown) = if is_controlled { (controlled, rounded.0) } else { (other, rounded.1) }
    if row.days == 0 { continue }
    rows.push(ProfitRow {
      labels: [company.name, row.days.with_commas()],
      totals: row.totals,
      shown,
    })
  }

  rows
}

fn describe(comparison: Comparison, route: Route) -> Text {
  match route {
    :chain(companies) => "chain {names(comparison, companies)}"
    :circuit(ring, onward) if onward.is_empty() => "loop {names(comparison, ring)}"
    :circuit(ring, onward) => "loop {names(comparison, ring)}, then {names(comparison, onward)}"
    :others(may_be_larger) if may_be_larger =>
      "other chains and loops, perhaps larger (--causes names more)"
    :others(_) => "other chains and loops (--causes names more)"
  }
}

fn explanation(comparison: Comparison, company: Figures, unit: Unit) -> Text {
  adjustments = company.adjustments()
  changes = unit.causes(adjustments.map(adjustment => adjustment.outside_cents), company.totals())
  var rows = List<List<Text>>()
  for at, adjustment in adjustments {
    rows.push([
      "",
      percent_change(adjustment.stake),
      amount_change(changes[at], unit),
      describe(comparison, adjustment.route),
    ])
  }

  "{company.name}\n{unicode.format_table(rows, [:left, :right, :right])}"
}

fn causes_section(comparison: Comparison, unit: Unit) -> Text {
  changed = comparison.companies.filter(company => company.stake != company.old_stake)
  if changed.is_empty() { return "\nThe old calculation missed nothing.\n" }
  "\nWhat the old {comparison.old_max_steps}-step calculation missed, in stake and in outsiders' profit\n"
    + changed.map(company => explanation(comparison, company, unit)).join("")
}

fn sections(comparison: Comparison, unit: Unit) -> Text {
  stakes_section(comparison)
    + profit_sections(
      ["Company"],
      unit,
      is_controlled => profit_rows(comparison, is_controlled, unit),
    )
    + causes_section(comparison, unit)
}

table preface(unit: Unit) -> Str {
  :cents     => ""
  :thousands => "Amounts are in thousands, and may not add up because of rounding.\n\n"
}

// The report on a register without a year.
pub fn write(comparison: Comparison, unit: Unit) -> Text {
  preface(unit) + sections(comparison, unit)
}

pub fn write_year(periods: Periods, unit: Unit) -> Text {
  var text = "{preface(unit)}Year {periods.year}\n"
  text += profit_sections(
    ["Company", "Days"],
    unit,
    is_controlled => year_rows(periods, is_controlled, unit),
  )
  for period in periods.in_order {
    text += "\nPeriod {period.span}\n\n{sections(period.comparison, unit)}"
  }

  text
}
