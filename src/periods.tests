// These tests run the real main on registers that have a year.
import json
import random
import ./command { refusal_of, refusal_of_file, report_on, report_on_file, run }
import ./model
import ./register { Deal, Money, ShareClass }
import ./samples { example, sample }
import ./year_model { DayOfYear, YearSketch }

fn in_2026(companies: Str) -> Register {
  Register { ..sample(companies), year: Year { first: "2026-01-01", last: "2026-12-31" } }
}

test "a year with no deals has its own tables, and then one period with the usual report" {
  companies = "P; A: P 60, B 20; B: A 50"
  expect report_on(in_2026(companies)) == """
    Year 2026-01-01 to 2026-12-31 (365 days)

    Profit of the parent and the companies that it controls
    Company  Days    Profit    Parent  Outsiders  Old outsiders  Change
    P         365  1,000.00  1,000.00       0.00           0.00    0.00
    A         365  1,000.00    666.67     333.33         400.00  -66.67
    Total          2,000.00  1,666.67     333.33         400.00  -66.67

    Profit of the companies that it doesn't control
    Company  Days    Profit  Parent  Outsiders  Old outsiders  Change
    B         365  1,000.00  333.33     666.67         700.00  -33.33
    Total          1,000.00  333.33     666.67         700.00  -33.33

    Period 2026-01-01 to 2026-12-31 (365 days)

    {report_on(sample(companies))}
    """
}

test "a year needs real dates, in order" {
  (first, last, reason) = each(
    ("2026-02-30", "2026-12-31", `line 1: "2026-02-30" isn't a real date in the form YYYY-MM-DD`),
    ("2026-01-01", "31/12/2026", `line 1: "31/12/2026" isn't a real date in the form YYYY-MM-DD`),
    ("2026-01-02", "2026-01-01", "the year ends on 2026-01-01, before it begins on 2026-01-02"),
  )
  expect refusal_of(Register { ..sample("P"), year: Year { first, last } }) == reason
}

test "opening holdings are refused as they are without a year" {
  companies = each("P; A: P 70, B 31; B", "P; A: B 100; B: A 100", "P; A: Q 1")
  expect refusal_of(in_2026(companies))
    == "at the opening on 2026-01-01: {refusal_of(sample(companies))}"
}

test "a null year isn't taken for a missing one" {
  source = json.encode(sample("P")).replace(`{"parent"`, `{"year": null, "parent"`)
  _ = refusal_of_file(source)
}

test "interim results start no period" {
  var register = in_2026("P; A: P 60")
  register.companies[1].profit_to = Map.of_pairs([("2026-01-01", 5), ("2026-12-30", -5)])
  expect report_on(register) == report_on(in_2026("P; A: P 60"))
}

test "the refusal of an interim result gives its date" {
  date = each("2025-12-31", "2026-12-31", "2027-01-01", "2026-06-31")
  var register = in_2026("P")
  register.companies[0].profit_to = Map.of_pairs([(date, 5)])
  expect refusal_of(register).contains(date)
}

test "interim results need a year, even if there are none" {
  var register = sample("P")
  register.companies[0].profit_to = Map()
  expect refusal_of(register) == "`profit_to` needs a `year`"
  _ = refusal_of_file(json.encode(register).replace(`"profit_to":{}`, `"profit_to":null`))
}

test "the examples' reports" {
  name = each("takeover", "interim_results", "founder_shares", "four_days", "equal_deals")
  expect report_on_file(example("{name}.json")).bytes == example("{name}.txt")
}

fn with_deals(companies: Str, entries: [Str]) -> Register {
  opening = `{"deals": [` + entries.join(", ") + `], "parent"`
  json.decode_strict<Register>(json.encode(in_2026(companies)).replace(`{"parent"`, opening))
}

const nearly_closed = "Harbor; Mills: Harbor 10, Foods 90; Foods: Mills 100"
const oversale = `{"date": "2026-04-01", "company": "Mills", "bought": {"Harbor": -11}}`
const closing = `{"date": "2026-03-01", "company": "Mills", "bought": {"Harbor": -10, "Foods": 10}}`

test "a holding below zero is refused, though a later deal mends it" {
  later = `{"date": "2026-05-01", "company": "Mills", "bought": {"Harbor": 5, "Foods": -5}}`
  expect refusal_of(with_deals(nearly_closed, [later, oversale]))
    == "in the period from 2026-04-01: Mills: Harbor's holding of its ordinary shares is below zero"
}

test "holdings above one hundred percent are refused, even for one day" {
  register = with_deals(nearly_closed, [
    `{"date": "2026-06-01", "company": "Mills", "bought": {"Harbor": 20}}`,
    `{"date": "2026-06-02", "company": "Mills", "bought": {"Foods": -20}}`,
  ])
  expect refusal_of(register)
    == "in the period from 2026-06-01: Mills: holdings of its ordinary shares are above 100%"
}

test "a loop that's closed for a while is refused, ahead of any later mistake" {
  reopening = `{"date": "2026-03-09", "company": "Mills", "bought": {"Harbor": 10, "Foods": -10}}`
  expect refusal_of(with_deals(nearly_closed, [each(reopening, oversale), closing]))
    == "in the period from 2026-03-01: a loop has no outside owner: Mills, Foods"
}

test "a deal has to be on a real date in the year" {
  date = each("2027-01-01", "2025-12-31", "2026-02-29")
  deal = `{"date": "DATE", "company": "Mills", "bought": {"Harbor": -1}}`.replace("DATE", date)
  expect refusal_of(with_deals(nearly_closed, [deal])).contains(date)
}

test "every name in a deal has to be known, even if no shares move" {
  (fields, reason) = each(
    (`"company": "Q"`, "Q, which isn't a listed company"),
    (`"company": "P", "bought": {"Q": 0}`, "Q, which isn't a listed company"),
    (`"company": "p"`, "p, which isn't a listed company"),
    (`"company": "P", "bought": {"p": 0}`, "p, which isn't a listed company"),
    (`"company": "P", "class": "Ordinary"`, "Ordinary shares, which P doesn't have"),
    (`"company": "P", "class": "founder"`, "founder shares, which P doesn't have"),
  )
  expect refusal_of(with_deals("P", [`{"date": "2026-05-01", ` + fields + "}"]))
    == "the deal on 2026-05-01 names {reason}"
}

test "an unknown name in a late deal is refused ahead of an earlier period's mistake" {
  register = with_deals("P; A: P 60", [
    `{"date": "2026-03-01", "company": "A", "bought": {"P": 50}}`,
    `{"date": "2026-09-01", "company": "A", "bought": {"Nobody": 1}}`,
  ])
  expect refusal_of(register) == "the deal on 2026-09-01 names Nobody, which isn't a listed company"
}

test "a company can't be wound up by buying in and cancelling all of its shares" {
  deal = `{"date": "2026-10-01", "company": "A", "bought": {"P": -80}, "new_shares": -100}`
  expect refusal_of(with_deals("P; A: P 80", [deal]))
    == "in the period from 2026-10-01: A: none of its shares has a right to profit"
}

test "a cancellation has to leave enough shares" {
  (cancelled, reason) = each(
    ("41", "holdings of its ordinary shares are above 100%"),
    ("101", "its issued ordinary shares are below zero"),
  )
  deal = `{"date": "2026-12-31", "company": "A", "new_shares": -N}`.replace("N", cancelled)
  expect refusal_of(with_deals("P; A: P 60", [deal]))
    == "in the period from 2026-12-31: A: {reason}"
  expect refusal_of(with_deals("P; A", [deal.replace(cancelled, "100")]))
    == "in the period from 2026-12-31: A: none of its shares has a right to profit"
}

test "a deal on the first day doesn't excuse the opening holdings" {
  sale = `{"date": "2026-01-01", "company": "A", "bought": {"B": -1}}`
  register = with_deals(each("P; A: B 100; B: A 100", "P; A: B 101; B"), [sale])
  expect refusal_of(register).starts_with("at the opening on 2026-01-01: ")
}

test "a loop that's closed at the opening is refused, though the parent buys in that day" {
  deal = `{"date": "2026-01-01", "company": "A", "bought": {"B": -60, "P": 60}}`
  expect refusal_of(with_deals("P; A: B 100; B: A 100", [deal]))
    == "at the opening on 2026-01-01: a loop has no outside owner: A, B"
}

// X lists B before A, but gives B a right to profit only in its second class.
fn with_second_class(take register: Register) -> Register {
  second = ShareClass { name: "second", issued: 1, holders: Map.of_pairs([("B", 1)]) }
  register.companies[1].classes.push(second)
  register
}

test "the order of a company's holders decides which of two closed loops above it is named" {
  closed = "P; X: B 0, A 1; A: A 100; B: B 100"
  expect refusal_of(with_second_class(sample(closed))) == "a loop has no outside owner: B"
  expect refusal_of(with_second_class(in_2026(closed)))
    == "at the opening on 2026-01-01: a loop has no outside owner: B"

  closed_later = with_deals(closed.replace("100", "99"), [
    `{"date": "2026-05-01", "company": "B", "new_shares": -1}`,
    `{"date": "2026-05-01", "company": "A", "new_shares": -1}`,
  ])
  expect refusal_of(with_second_class(closed_later))
    == "in the period from 2026-05-01: a loop has no outside owner: A"
}

test "a period's profit has to fit in 64 bits, but a row for the year needn't" {
  var register = with_deals("P; A: P 60", [
    `{"date": "2026-02-01", "company": "A", "bought": {"P": -60}}`,
    `{"date": "2026-03-01", "company": "A", "bought": {"P": 60}}`,
  ])
  most = Money.units(Int.max_value())
  register.companies[1].profit = most
  register.companies[1].profit_to = Map.of_pairs([("2026-01-31", most), ("2026-02-28", 0)])
  expect report_on(register).contains("337  184,467,440,737,095,516.14")
  register.companies[1].profit_to = Map.of_pairs([("2026-01-31", most), ("2026-02-28", -1)])
  expect refusal_of(register)
    == "in the period from 2026-02-01: A: its profit in cents doesn't fit in 64 bits"
}

test "deals need a year, even if there are none" {
  expect refusal_of(Register { ..sample("P"), deals: List<Deal>() }) == "`deals` needs a `year`"
}

test "a year's report, or the date of its refusal, matches a slow model's" (sketch: YearSketch) {
  register = sketch.register()
  if year_model.first_refused_date(register) is some(date) {
    expect refusal_of(register).contains(" {date}: ")
    return
  }

  expected = year_model.periods_of(register)
  report = report_on(register)
  (tables, _) = report.cut_text("\nPeriod ")
  expect model.cut_up(tables) == year_model.year_tables(expected)
  expect report[tables.size..]
    == expected.map(period => "\n{period.heading}\n\n{report_on(period.register)}").join("")
}

test "the order of the deals, and of the holders in each, changes nothing" (
  sketch: YearSketch,
  seed: Int,
) {
  register = sketch.register()
  var shuffled: List<Deal> = register.deals else [], rng = random.new(seed)
  rng.shuffle(edit shuffled)
  for edit deal in shuffled {
    deal.bought = Map.of(deal.bought.entry_list().reversed(), entry => (entry.key, entry.value))
  }

  expect run(json.encode(Register { ..register, deals: shuffled })) == run(json.encode(register))
}

test "new holders of the parent are named in one order, whichever deal comes first" {
  by_a = `{"date": "2026-05-01", "company": "P", "bought": {"A": 5}}`
  by_b = by_a.replace(`"A"`, `"B"`)
  register = with_deals("P; B: P 60; A: P 60", each([by_a, by_b], [by_b, by_a]))
  expect report_on(register).contains("Shares in the parent held by A, B change no stake")
}

// Each period's table of stakes and control.
fn stake_tables(register: Register) -> List<Text> {
  report_on(register)
    .split_text("\n\n")
    .filter(section => section.starts_with("Stakes of"))
    .map(section => Text(section))
}

test "a deal changes no stake and no control before its date" (sketch: YearSketch, day: DayOfYear) {
  register = YearSketch { ..sketch, is_careful: true }.register()
  earlier = (register.deals else []).filter(deal => deal.date <= year_model.calendar[day])
  without_later = Register { ..register, deals: earlier }

  // The test against the model checks that these are refused.
  if [register, without_later].any(each => year_model.first_refused_date(each) is not none) {
    return
  }

  expected = stake_tables(without_later)
  expect stake_tables(register)[..expected.size] == expected
}

test "two equal deals both count" {
  deal = `{"date": "2026-05-01", "company": "A", "bought": {"P": 10}}`
  expect report_on(with_deals("P; A: P 60", [deal, deal]))
    == report_on(with_deals("P; A: P 60", [deal.replace("10", "20")]))
}
