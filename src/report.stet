// Writes a comparison, or a year's periods, as text.
import big { Integer }
import unicode
import ./amounts { Amounts, RunningTotal, Unit }
import ./causes { Route }
import ./comparison { Comparison, Figures, Totals }
import ./fraction { Fraction }
import ./periods { Periods, YearRow }

// Writes a count of hundredths, say, with two decimal places, and without its sign.
fn unsigned_decimal(units: Integer, places: Size) -> Text {
  digits = units.magnitude.decimal().pad_start(places + 1, '0')
  if places == 0 { return digits.with_commas() }
  point = digits.size - places
  "{digits[..point].with_commas()}.{digits[point..]}"
}

fn sign_mark(sign: Int) -> Str {
  if sign < 0 { "-" } else if sign > 0 { "+" } else { "" }
}

fn percent(stake: Fraction) -> Text { "{unsigned_decimal(stake.rounded_part_of(1_000_000), 4)}%" }

// A change that's too small to show still has its sign.
fn percent_change(change: Fraction) -> Text { "{sign_mark(change.sign())}{percent(change)}" }

fn amount(units: i128, unit: Unit) -> Text {
  "{if units < 0 { "-" } else { "" }}{unsigned_decimal(Integer.from_i128(units), unit.places)}"
}

fn amount_change(units: i128, unit: Unit) -> Text {
  "{if units > 0 { "+" } else { "" }}{amount(units, unit)}"
}

fn names(comparison: Comparison, companies: [Int], separator: Str = " > ") -> Text {
  companies.map(company => comparison.companies[company].name).join(separator)
}

fn stakes_section(comparison: Comparison) -> Text {
  var rows: List<List<Text>> = [
    ["Company", "Controlled", "Group's votes", "Old stake", "New stake", "Change", "Exactly"],
  ]
  for at, company in comparison.companies {
    if at == comparison.parent { continue }
    rows.push([
      company.name,
      if company.is_controlled { "yes" } else { "no" },
      "{company.commanded_votes.with_commas()} of {company.total_votes.with_commas()}",
      percent(company.old_stake),
      percent(company.stake),
      percent_change(company.stake.sub(company.old_stake)),
      "{company.stake}",
    ])
  }

  "Stakes of {comparison.companies[comparison.parent].name}\n"
    + unicode.format_table(rows, [:left, :left, :right, :right, :right, :right])
    + treasury_note(comparison)
}

fn treasury_note(comparison: Comparison) -> Text {
  if comparison.holders_of_parent.is_empty() { return "" }
  holders = names(comparison, comparison.holders_of_parent, ", ")
  "Shares in the parent held by {holders} change no stake: what reaches the parent stays there.\n"
}

// `labels` are the cells before the amounts.
data ProfitRow { labels: List<Text>, shown: Amounts }

fn ProfitRow.cells(self, unit: Unit) -> List<Text> {
  columns = [@shown.profit, @shown.parent, @shown.outside, @shown.old_outside]
  @labels + columns.map(units => amount(units, unit)) + [amount_change(@shown.change, unit)]
}

type ProfitTable { rows: List<ProfitRow> = [], total: RunningTotal = RunningTotal() }

fn ProfitTable.add(edit self, take labels: List<Text>, cents: Totals, shown: Amounts) {
  @rows.push(ProfitRow { labels, shown })
  @total.add(cents, shown)
}

// A row with no days is left out.
fn ProfitTable.add_year_row(edit self, company: Text, row: YearRow, shown: Amounts) {
  if row.days != 0 { @add([company, row.days.with_commas()], row.totals, shown) }
}

// `headings` are those of the labels.
fn ProfitTable.section(self, title: Str, headings: List<Text>, unit: Unit) -> Text {
  if @rows.is_empty() { return "" }
  var lines: List<List<Text>> = [
    headings + ["Profit", "Parent", "Outsiders", "Old outsiders", "Change"],
  ]
  for row in @rows { lines.push(row.cells(unit)) }
  labels = List.filled_by(headings.size, at => if at == 0 { Text("Total") } else { "" })
  lines.push(ProfitRow { labels, shown: @total.shown(unit) }.cells(unit))
  alignments = [unicode.Align.left] + List.filled(lines[0].size - 1, unicode.Align.right)
  "\n{title}\n{unicode.format_table(lines, alignments)}"
}

type ProfitTables { controlled: ProfitTable = ProfitTable {}, others: ProfitTable = ProfitTable {} }

fn ProfitTables.of_comparison(comparison: Comparison, unit: Unit) -> ProfitTables {
  var tables = ProfitTables {}
  for company in comparison.companies {
    edit chosen = if company.is_controlled { tables.controlled } else { tables.others }
    cents = company.totals()
    chosen.add([company.name], cents, unit.row(cents))
  }

  tables
}

fn ProfitTables.of_year(periods: Periods, unit: Unit) -> ProfitTables {
  var tables = ProfitTables {}
  for at, company in periods.in_order[0].comparison.companies {
    controlled = periods.row(at, is_controlled: true)
    other = periods.row(at, is_controlled: false)
    (controlled_shown, other_shown) = unit.year_rows(controlled.totals, other.totals)
    tables.controlled.add_year_row(company.name, controlled, controlled_shown)
    tables.others.add_year_row(company.name, other, other_shown)
  }

  tables
}

fn ProfitTables.sections(self, headings: List<Text>, unit: Unit) -> Text {
  @controlled.section("Profit of the parent and the companies that it controls", headings, unit)
    + @others.section("Profit of the companies that it doesn't control", headings, unit)
}

fn describe(comparison: Comparison, route: Route) -> Text {
  match route {
    :chain(companies) => "chain {names(comparison, companies)}"
    :loop(ring, onward) if onward.is_empty() => "loop {names(comparison, ring)}"
    :loop(ring, onward) => "loop {names(comparison, ring)}, then {names(comparison, onward)}"
    :others(may_be_larger) if may_be_larger =>
      "other chains and loops, perhaps larger (--causes names more)"
    :others(_) => "other chains and loops (--causes names more)"
  }
}

fn explanation(comparison: Comparison, company: Figures, unit: Unit) -> Text {
  adjustments = company.adjustments()
  changes = unit.causes(adjustments.map(adjustment => adjustment.outside_cents), company.totals())
  var rows = List<List<Text>>()
  for at, adjustment in adjustments {
    rows.push([
      "",
      percent_change(adjustment.stake),
      amount_change(changes[at], unit),
      describe(comparison, adjustment.route),
    ])
  }

  "{company.name}\n{unicode.format_table(rows, [:left, :right, :right])}"
}

fn causes_section(comparison: Comparison, unit: Unit) -> Text {
  changed = comparison.companies.filter(company => company.stake != company.old_stake)
  if changed.is_empty() { return "\nThe old calculation missed nothing.\n" }
  "\nWhat the old {comparison.old_max_steps}-step calculation missed, in stake and in outsiders' profit\n"
    + changed.map(company => explanation(comparison, company, unit)).join("")
}

fn sections(comparison: Comparison, unit: Unit) -> Text {
  stakes_section(comparison)
    + ProfitTables.of_comparison(comparison, unit).sections(["Company"], unit)
    + causes_section(comparison, unit)
}

table preface(unit: Unit) -> Str {
  :cents     => ""
  :thousands => "Amounts are in thousands, and may not add up because of rounding.\n\n"
}

// The report on a register without a year.
pub fn write(comparison: Comparison, unit: Unit) -> Text {
  preface(unit) + sections(comparison, unit)
}

pub fn write_year(periods: Periods, unit: Unit) -> Text {
  var text = "{preface(unit)}Year {periods.year}\n"
  text += ProfitTables.of_year(periods, unit).sections(["Company", "Days"], unit)
  for period in periods.in_order {
    text += "\nPeriod {period.span}\n\n{sections(period.comparison, unit)}"
  }

  text
}
