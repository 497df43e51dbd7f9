// What a report has to say of a small group, worked out slowly from its share classes. It shares
// only the proved arithmetic of fractions with the program, and nothing with the Python module.
import ./fraction { Fraction }
import ./register { Register, ShareClass }

const old_max_steps = 3

// A line of the report, cut into its cells.
pub type Row = List<Text>

// Cuts a report into sections, lines and cells.
pub fn cut_up(report: Str) -> List<List<Row>> {
  report.split_text("\n\n").map(section => section.lines().map(line => {
    line.split_text("  ").filter(cell => not cell.is_blank()).map(cell => "{cell.trim()}")
  }))
}

// How much of one right each company has in all, and `held[company][holder]` of it.
type Table { totals: List<Int>, held: List<List<Int>> }

fn tabulate(register: Register, per_share: fn(ShareClass) -> Int) -> Table {
  Table {
    totals: register.companies.map(
      company => company.classes.sum(class => class.issued * per_share(class))
    ),
    held: register.companies.map(company => register.companies.map(holder => {
      company.classes.sum(class => (class.holders.get(holder.name) else 0) * per_share(class))
    })),
  }
}

// Each path that ends as `path` does, and has no company twice.
fn Table.paths_into(self, path: List<Int>, parent: Int) -> List<List<Int>> {
  var paths: List<List<Int>> = [path]
  if path[0] == parent { return paths }
  for holder, part in @held[path[0]] {
    if part > 0 and not path.has(holder) { paths.append(@paths_into([holder] + path, parent)) }
  }

  paths
}

fn Table.share_along(self, path: [Int]) -> Fraction {
  var share = Fraction(1)
  for step in 1..path.size {
    share = share.mul(Fraction(@held[path[step]][path[step - 1]], @totals[path[step]]))
  }

  share
}

fn determinant(rows: [List<Int>]) -> Int {
  if rows.is_empty() { return 1 }
  var total = 0
  for column, entry in rows[0] {
    if entry == 0 { continue }
    minor = determinant(rows[1..].map(row => row[..column] + row[column + 1..]))
    total += if column % 2 == 0 { entry * minor } else { -entry * minor }
  }

  total
}

// Cramer's rule.
fn Table.stakes(self, parent: Int) -> List<Fraction> {
  size = @totals.size
  equations = List.filled_by(size, company => List.filled_by(size, holder => {
    own = if holder == company { 1 } else { 0 }
    if company == parent { own } else { own * @totals[company] - @held[company][holder] }
  }))

  List.filled_by(size, company => {
    var replaced = copy equations
    for at, edit row in replaced {
      row[company] = if at == parent { 1 } else { 0 }
    }

    Fraction(determinant(replaced), determinant(equations))
  })
}

pub type Model {
  register: Register,
  parent: Int,
  profit: Table,
  votes: Table,
  stakes: List<Fraction>,
}

pub fn Model.of(register: Register) -> Model {
  parent = register.companies.map(company => company.name).find(register.parent)
    else panic("the parent is listed")
  profit = tabulate(register, class => class.profit_weight)
  var votes = tabulate(register, class => class.votes_per_share)
  for at, edit total in votes.totals { total -= replace(edit votes.held[at][at], 0) }
  Model { register, parent, stakes: profit.stakes(parent), profit, votes }
}

fn Model.everyone(self) -> List<Int> { List.filled_by(@stakes.size, company => company) }

fn Model.name(self, company: Int) -> Text { @register.companies[company].name }

fn Model.votes_of(self, voters: [Int], company: Int) -> Int {
  voters.sum(voter => @votes.held[company][voter])
}

fn Model.controlled(self) -> List<Int> {
  var members: List<Int> = [@parent]
  for _ in @stakes {
    members = @everyone().filter(company => {
      company == @parent or 2 * @votes_of(members, company) > @votes.totals[company]
    })
  }

  members
}

pub fn Model.old_stake(self, company: Int) -> Fraction {
  var stake = Fraction(0)
  for path in @profit.paths_into([company], @parent) {
    if path[0] == @parent and path.size - 1 <= old_max_steps {
      stake = stake.add(@profit.share_along(path))
    }
  }

  stake
}

fn Model.outside_cents(self, company: Int, stake: Fraction) -> i128 {
  cents = @register.companies[company].profit.units
  i128(cents) - (stake.rounded_part_of(cents).to_i128() else panic("a part fits"))
}

fn percent(stake: Fraction) -> Text {
  millionths = stake.rounded_part_of(1_000_000).to_int() else panic("a stake is small")
  "{millionths / 10_000}.{(millionths % 10_000).zero_pad(4)}%"
}

fn amount(cents: i128) -> Text {
  if cents < 0 { return "-{amount(-cents)}" }
  "{"{cents / 100}".with_commas()}.{Int(cents % 100).zero_pad(2)}"
}

fn amount_change(cents: i128) -> Text {
  if cents > 0 { "+{amount(cents)}" } else { amount(cents) }
}

// Those with a right to its profit, in the order in which its classes first name them.
fn Model.holders_of_parent(self) -> List<Text> {
  var named = List<Text>()
  for class in @register.companies[@parent].classes {
    for holder, _ in class.holders { named.push_unique(holder) }
  }

  named.filter(name => @everyone()
    .any(holder => { @name(holder) == name and @profit.held[@parent][holder] > 0 }))
}

fn Model.stakes_table(self) -> List<Row> {
  var rows: List<Row> = [
    ["Stakes of {@register.parent}"],
    ["Company", "Controlled", "Group's votes", "Old stake", "New stake", "Change", "Exactly"],
  ]
  controlled = @controlled()
  for company, stake in @stakes {
    if company == @parent { continue }
    old_stake = @old_stake(company)
    rows.push([
      @name(company),
      if controlled.has(company) { "yes" } else { "no" },
      "{@votes_of(controlled, company)} of {@votes.totals[company]}",
      percent(old_stake),
      percent(stake),
      if stake == old_stake { "0.0000%" } else { "+{percent(stake.sub(old_stake))}" },
      "{stake}",
    ])
  }

  holders = @holders_of_parent()
  if not holders.is_empty() {
    names = holders.join(", ")
    rows.push([
      "Shares in the parent held by {names} change no stake: what reaches the parent stays there.",
    ])
  }

  rows
}

// Cents of profit, of the outsiders' portion, and of their old portion.
fn Model.cents(self, company: Int) -> [i128; 3] {
  [
    i128(@register.companies[company].profit.units),
    @outside_cents(company, @stakes[company]),
    @outside_cents(company, @old_stake(company)),
  ]
}

fn sum_cells(parts: [[i128; 3]]) -> Row {
  profit = parts.sum(cents => cents[0])
  outside = parts.sum(cents => cents[1])
  old_outside = parts.sum(cents => cents[2])
  [
    amount(profit),
    amount(profit - outside),
    amount(outside),
    amount(old_outside),
    amount_change(outside - old_outside),
  ]
}

fn Model.profit_row(self, label: Str, companies: [Int]) -> Row {
  [Text(label)] + sum_cells(companies.map(company => @cents(company)))
}

// One of a year's tables, from each period's days and model. It's none if it has no rows.
pub fn year_table(title: Str, periods: [(Int, Model)], is_controlled: Bool) -> List<Row>? {
  var rows: List<Row> = [
    [title],
    ["Company", "Days", "Profit", "Parent", "Outsiders", "Old outsiders", "Change"],
  ]
  var all_parts = List<[i128; 3]>()
  for company in periods[0].1.everyone() {
    var days = 0, parts = List<[i128; 3]>()
    for (length, period) in periods {
      if period.controlled().has(company) != is_controlled { continue }
      days += length
      parts.push(period.cents(company))
    }

    if days > 0 {
      rows.push([periods[0].1.name(company), "{days}"] + sum_cells(parts))
    }

    all_parts.append(parts)
  }

  if all_parts.is_empty() { return none }
  rows + [[Text("Total")] + sum_cells(all_parts)]
}

fn Model.profit_table(self, title: Str, companies: [Int]) -> List<Row> {
  var rows: List<Row> = [
    [title],
    ["Company", "Profit", "Parent", "Outsiders", "Old outsiders", "Change"],
  ]
  for company in companies { rows.push(@profit_row(@name(company), [company])) }
  rows + [@profit_row("Total", companies)]
}

// The sections that come before the causes.
pub fn Model.tables(self) -> List<List<Row>> {
  controlled = @controlled()
  others = @everyone().filter(company => not controlled.has(company))
  var tables: List<List<Row>> = [
    @stakes_table(),
    @profit_table("Profit of the parent and the companies that it controls", controlled),
  ]
  if not others.is_empty() {
    tables.push(@profit_table("Profit of the companies that it doesn't control", others))
  }

  tables
}

// A route as the report words it, and the stake that it carries.
pub data Missed { route: Text, stake: Fraction }

fn Model.names(self, path: [Int]) -> Text { path.map(company => @name(company)).join(" > ") }

// Every chain and loop into a company that the old calculation leaves out.
pub fn Model.missed(self, company: Int) -> List<Missed> {
  var missed = List<Missed>()
  for path in @profit.paths_into([company], @parent) {
    if path[0] == @parent {
      if path.size - 1 > old_max_steps {
        missed.push(Missed { route: "chain {@names(path)}", stake: @profit.share_along(path) })
      }

      continue
    }

    for at, holder in path {
      stake = @stakes[holder].mul(@profit.share_along([holder] + path))
      if stake.is_zero() { continue }
      onward = if at + 1 < path.size { ", then {@names(path[at + 1..])}" } else { "" }
      missed.push(Missed { route: "loop {@names([holder] + path[..at + 1])}{onward}", stake })
    }
  }

  missed
}

// A company's lines, if these causes are given in this order.
pub fn Model.explanation(self, company: Int, causes: [Missed]) -> List<Row> {
  var rows: List<Row> = [[@name(company)]], stake = @old_stake(company)
  for cause in causes {
    before = @outside_cents(company, stake)
    stake = stake.add(cause.stake)
    change = @outside_cents(company, stake) - before
    rows.push(["+{percent(cause.stake)}", amount_change(change), cause.route])
  }

  expect causes.size > 0 and stake == @stakes[company]
  rows
}
