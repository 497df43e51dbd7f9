// What a report in thousands has to say, worked out slowly from the printed report in cents.
import ./model { Row }

const thousand: i128 = 100_000

fn cents_in(cell: Str) -> i128 {
  i128.parse(cell.trim_prefix("+").replace(",", "").replace(".", ""))
}

fn distance(thousands: i128, cents: i128) -> i128 { (thousands * thousand - cents).abs() }

// The nearest thousand, and then the one on the other side, if there is one.
fn choices(cents: i128) -> List<i128> {
  [cents / thousand - 1, cents / thousand, cents / thousand + 1]
    .filter(choice => distance(choice, cents) < thousand)
    .sorted_by(choice => (distance(choice, cents), choice % 2 != 0))
}

fn nearest(cents: i128) -> i128 { choices(cents)[0] }

// Tries every way of rounding the parts up and down. Those that leave the first parts at their
// nearest come first, and so win a tie.
fn adding_up_to(whole: i128, parts: [i128]) -> List<i128> {
  var ways: List<List<(i128, i128)>> = [[]]
  for cents in parts {
    ways = ways.flat_map(way => choices(cents).map(choice => way + [(choice, cents)]))
  }

  possible = ways.filter(way => way.sum(((choice, _)) => choice) == whole)
  best = possible.min_by(
    way => (
      way.count(((choice, cents)) => choice != nearest(cents)),
      way.sum(((choice, cents)) => distance(choice, cents)),
    )
  ) else panic("the parts can be made to add up")
  best.map(((choice, _)) => choice)
}

fn amount(thousands: i128) -> Text { "{thousands}".with_commas() }

fn amount_change(thousands: i128) -> Text {
  if thousands > 0 { "+{amount(thousands)}" } else { amount(thousands) }
}

// Profit, Parent, Outsiders, Old outsiders and Change.
fn figures(row: Row) -> List<i128> { row.last_items(5).map(cell => cents_in(cell)) }

fn profit_row(row: Row, profit: i128) -> Row {
  cents = figures(row)
  portions = adding_up_to(profit, cents[1..3])
  old_outside = if cents[3] == cents[2] { portions[1] } else { nearest(cents[3]) }
  row[..row.size - 5]
    + [profit, portions[0], portions[1], old_outside].map(amount)
    + [amount_change(nearest(cents[4]))]
}

fn is_profit_table(section: [Row]) -> Bool { section[0][0].starts_with("Profit of") }

fn rows_of(company: Str, sections: [List<Row>]) -> List<Row> {
  sections
    .filter(section => is_profit_table(section))
    .flat_map(rows => rows.filter(row => row[0] == company))
}

fn profit_table(sections: [List<Row>], at: Int) -> List<Row> {
  rows = sections[at]
  companies = rows[2..rows.size - 1].map(row => {
    profits = rows_of(row[0], sections).map(own => figures(own)[0])
    earlier = rows_of(row[0], sections[..at]).size
    profit_row(row, adding_up_to(nearest(profits.sum()), profits)[earlier])
  })

  total = rows[rows.size - 1]
  with_amounts = rows[2..rows.size - 1].filter(row => figures(row).any(cents => cents != 0))
  shown = if with_amounts is [only] {
    total[..1] + companies.filter(row => row[0] == only[0])[0].last_items(5)
  } else {
    profit_row(total, nearest(figures(total)[0]))
  }

  rows[..2] + companies + [shown]
}

fn explanations(sections: [List<Row>], at: Int) -> List<Row> {
  var rows = copy sections[at]
  for start in 1..rows.size {
    [company] = sections[at][start] else continue
    rest = sections[at][start + 1..]
    lines = rest[..rest.find_where(row => row.size == 1) else rest.size]
    change = nearest(figures(rows_of(company, sections)[0])[4])
    for line, shown in adding_up_to(change, lines.map(row => cents_in(row[1]))) {
      rows[start + 1 + line][1] = amount_change(shown)
    }
  }

  rows
}

// Takes the whole report in cents, and gives the sections, lines and cells of the one in thousands.
pub fn sections_for(report: Str) -> List<List<Row>> {
  var converted: List<List<Row>> = [
    [["Amounts are in thousands, and may not add up because of rounding."]],
  ]
  for part in report.replace("\n\nPeriod ", "\tPeriod ").split('\t') {
    sections = model.cut_up(part)
    for at, section in sections {
      converted.push(
        if is_profit_table(section) {
          profit_table(sections, at)
        } else if section[0][0].starts_with("What the old") {
          explanations(sections, at)
        } else {
          section
        }
      )
    }
  }

  converted
}
