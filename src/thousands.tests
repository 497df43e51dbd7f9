// These tests run the real main with --thousands.
import json
import ./command { Outcome, report_on, report_on_file, run }
import ./model { Row }
import ./register { Deal, Money, Register, Year }
import ./samples { Few, Sketch, example, sample }
import ./thousands_model
import ./year_model { YearSketch }

test "the examples' reports in thousands" {
  name = each("one_loop", "ties", "large_and_small", "late_takeover", "idle_parent", "two_loops")
  expect report_on_file(example("{name}.json"), "--thousands").bytes
    == example("{name}.thousands.txt")
}

test "without the option, amounts are in cents" {
  expect report_on_file(example("one_loop.json")).bytes == example("one_loop.txt")
}

test "the option works with --causes, in either order" {
  options = each("--causes 1 --thousands", "--thousands --causes 1")
  expect report_on_file(example("long_chain.json"), options).bytes
    == example("long_chain.thousands.txt")
}

fn with_profits(companies: Str, profits: [Money]) -> Register {
  var register = sample(companies)
  for at, edit company in register.companies { company.profit = profits[at] }
  register
}

// The report's sections, lines and cells, after its first line.
fn in_thousands(register: Register) -> List<List<Row>> {
  model.cut_up(report_on(register, "--thousands"))[1..]
}

test "portions add up to their profit, and moving one makes no difference from the old" {
  expect in_thousands(with_profits("P; A: P 50", [0, 3000]))[2][2..]
    == [["A", "3", "2", "1", "1", "0"], ["Total", "3", "2", "1", "1", "0"]]
}

test "the first line warns that a row such as this one may not add up" {
  var register = with_profits("P; A: P 5000, A 1", [0, 3000])
  register.companies[1].classes[0].issued = 10_000
  sections = model.cut_up(report_on(register, "--thousands"))
  expect sections[0] == [["Amounts are in thousands, and may not add up because of rounding."]]
  expect sections[2][3] == ["A", "3", "2", "1", "2", "0"]
}

test "a total is rounded from its cents, and its own portions add up" {
  expect in_thousands(with_profits("P; A: P 60", [800, 1000]))[1][2..] == [
    ["P", "1", "1", "0", "0", "0"],
    ["A", "1", "1", "0", "0", "0"],
    ["Total", "2", "1", "1", "1", "0"],
  ]
  expect in_thousands(with_profits("P; A: P 100", [400, 400]))[1][2..] == [
    ["P", "0", "0", "0", "0", "0"],
    ["A", "0", "0", "0", "0", "0"],
    ["Total", "1", "1", "0", "0", "0"],
  ]
}

test "the largest losses and their total are shown in thousands" {
  least = Money.units(Int.min_value())
  expect in_thousands(with_profits("P; A: P 100", [least, least]))[1][4]
    == ["Total", "-184,467,440,737,096", "-184,467,440,737,096", "0", "0", "0"]
}

test "a company's causes add up to its change, though each is under half a thousand" {
  sections =
    in_thousands(with_profits("P; A: P 60, B 21, C 19; B: A 100; C: A 100", [0, -2000, 0, 0]))
  expect sections[1][3] == ["A", "-2", "-2", "0", "-1", "+1"]
  expect sections[2][1..4]
    == [["A"], ["+21.0000%", "+1", "loop A > B > A"], ["+19.0000%", "0", "loop A > C > A"]]
}

test "a company's two rows for the year add up to its profit, and a total of one row repeats it" {
  // Ferries makes 453.70 while it's controlled, and 1,346.30 before that.
  sections =
    model.cut_up(report_on_file(example("takeover.json").replace("365000", "1800"), "--thousands"))
  expect sections[2][3] == ["Ferries", "92", "1", "1", "0", "0", "0"]
  expect sections[3][2] == ["Ferries", "273", "1", "0", "1", "1", "0"]

  // Here it makes 151.23 and 448.77.
  smaller =
    model.cut_up(report_on_file(example("takeover.json").replace("365000", "600"), "--thousands"))
  expect smaller[2][3] == ["Ferries", "92", "0", "0", "0", "0", "0"]
  expect smaller[3][2..]
    == [["Ferries", "273", "1", "0", "1", "1", "0"], ["Total", "1", "0", "1", "1", "0"]]
}

// With `has_round_profits`, each profit is a few times 250, so that ties are common.
fn check_against_model(take register: Register, extra_causes: Few, has_round_profits: Bool) {
  if has_round_profits {
    for edit company in register.companies {
      company.profit = Money.units(company.profit.units % 50 * 25_000)
    }
  }

  source = json.encode(register)
  in_cents = run(source, "--causes {1 + extra_causes}")
  options = "--causes {1 + extra_causes} --thousands"
  if in_cents.exit_code == 0 {
    expected = thousands_model.sections_for(in_cents.output)
    expect model.cut_up(report_on_file(source, options)) == expected
  } else {
    refused = Outcome { exit_code: 1, messages: in_cents.messages }
    expect in_cents == refused and run(source, options) == refused
  }
}

test "a group's report in thousands matches a slow model's, or its refusal is the same" (
  sketch: Sketch,
  extra_causes: Few,
  has_round_profits: Bool,
) {
  check_against_model(sketch.register(), extra_causes, has_round_profits)
}

test "a year's report in thousands matches a slow model's, or its refusal is the same" (
  sketch: YearSketch,
  extra_causes: Few,
  has_round_profits: Bool,
) {
  check_against_model(sketch.register(), extra_causes, has_round_profits)
}

// B and C earn nothing, and nor does P, so both tables have rows of zeros.
test "a year in which only one company earns anything matches the slow model's" (
  first_half: i8,
  second_half: i8,
  held: Few,
) {
  step: Money = 50
  profit = step * (Int(first_half) + second_half)
  var register = with_profits("P; A: P {15 * held}; B: P 60; C", [0, profit, 0, 0])
  register.year = Year { first: "2026-01-01", last: "2026-12-31" }
  register.companies[1].profit_to = Map.of_pairs([("2026-06-30", step * first_half)])
  register.deals = [Deal { date: "2026-07-01", company: "A", bought: Map.of_pairs([("P", 55)]) }]
  check_against_model(register, 0, has_round_profits: false)
}
