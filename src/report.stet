// Writes a comparison as text.
import big { Integer }
import unicode
import ./causes { Route }
import ./comparison { Comparison, Figures }
import ./fraction { Fraction }
import ./register { Money }

// Writes a count of hundredths, say, with two decimal places, and without its sign.
fn unsigned_decimal(units: Integer, places: Size) -> Text {
  digits = units.magnitude.decimal().pad_start(places + 1, '0')
  point = digits.size - places
  "{digits[..point].with_commas()}.{digits[point..]}"
}

fn sign_mark(sign: Int) -> Str {
  if sign < 0 { "-" } else if sign > 0 { "+" } else { "" }
}

fn percent(stake: Fraction) -> Text { "{unsigned_decimal(stake.rounded_part_of(1_000_000), 4)}%" }

// A change that's too small to show still has its sign.
fn percent_change(change: Fraction) -> Text { "{sign_mark(change.sign())}{percent(change)}" }

fn amount(cents: Integer) -> Text {
  "{if cents.negative { "-" } else { "" }}{unsigned_decimal(cents, 2)}"
}

fn amount_change(cents: Integer) -> Text { "{sign_mark(cents.sign())}{unsigned_decimal(cents, 2)}" }

fn names(comparison: Comparison, companies: [Int], separator: Str = " > ") -> Text {
  companies.map(company => comparison.companies[company].name).join(separator)
}

fn stakes_section(comparison: Comparison) -> Text {
  var rows: List<List<Text>> = [
    ["Company", "Controlled", "Group's votes", "Old stake", "New stake", "Change", "Exactly"],
  ]
  for at, company in comparison.companies {
    if at == comparison.parent { continue }
    rows.push([
      company.name,
      if company.is_controlled { "yes" } else { "no" },
      "{company.commanded_votes.with_commas()} of {company.total_votes.with_commas()}",
      percent(company.old_stake),
      percent(company.stake),
      percent_change(company.stake.sub(company.old_stake)),
      "{company.stake}",
    ])
  }

  "Stakes of {comparison.companies[comparison.parent].name}\n"
    + unicode.format_table(rows, [:left, :left, :right, :right, :right, :right])
    + treasury_note(comparison)
}

fn treasury_note(comparison: Comparison) -> Text {
  if comparison.holders_of_parent.is_empty() { return "" }
  holders = names(comparison, comparison.holders_of_parent, ", ")
  "Shares in the parent held by {holders} change no stake: what reaches the parent stays there.\n"
}

// A total may be too large for Money.
fn total_cents(companies: [Figures], column: fn(Figures) -> Money) -> Integer {
  Integer.from_i128(companies.sum(company => i128(column(company).units)))
}

fn profit_row(label: Str, companies: [Figures]) -> List<Text> {
  old_outside = total_cents(companies, company => company.old_outside_profit)
  outside = total_cents(companies, company => company.portions.outside)
  [
    label,
    amount(total_cents(companies, company => company.profit)),
    amount(total_cents(companies, company => company.portions.parent)),
    amount(outside),
    amount(old_outside),
    amount_change(outside.sub(old_outside)),
  ]
}

fn profit_section(title: Str, companies: [Figures]) -> Text {
  if companies.is_empty() { return "" }
  var rows: List<List<Text>> = [
    ["Company", "Profit", "Parent", "Outsiders", "Old outsiders", "Change"],
  ]
  for at, company in companies { rows.push(profit_row(company.name, companies[at..at + 1])) }
  rows.push(profit_row("Total", companies))
  "\n{title}\n{unicode.format_table(rows, [:left, :right, :right, :right, :right, :right])}"
}

fn describe(comparison: Comparison, route: Route) -> Text {
  match route {
    :chain(companies) => "chain {names(comparison, companies)}"
    :circuit(ring, onward) if onward.is_empty() => "loop {names(comparison, ring)}"
    :circuit(ring, onward) => "loop {names(comparison, ring)}, then {names(comparison, onward)}"
    :others => "other chains and loops (--causes names more)"
  }
}

fn explanation(comparison: Comparison, company: Figures) -> Text {
  var rows = List<List<Text>>()
  for adjustment in company.adjustments() {
    rows.push([
      "",
      percent_change(adjustment.stake),
      amount_change(Integer.from_i128(adjustment.outside_cents)),
      describe(comparison, adjustment.route),
    ])
  }

  "{company.name}\n{unicode.format_table(rows, [:left, :right, :right])}"
}

fn causes_section(comparison: Comparison) -> Text {
  changed = comparison.companies.filter(company => company.stake != company.old_stake)
  if changed.is_empty() { return "\nThe old calculation missed nothing.\n" }
  "\nWhat the old {comparison.old_max_steps}-step calculation missed, in stake and in outsiders' profit\n"
    + changed.map(company => explanation(comparison, company)).join("")
}

pub fn write(comparison: Comparison) -> Text {
  controlled = comparison.companies.filter(company => company.is_controlled)
  others = comparison.companies.filter(company => not company.is_controlled)
  stakes_section(comparison)
    + profit_section("Profit of the parent and the companies that it controls", controlled)
    + profit_section("Profit of the companies that it doesn't control", others)
    + causes_section(comparison)
}
