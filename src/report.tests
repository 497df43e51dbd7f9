// The report in cents on a register without a year. periods.tests and thousands.tests have the
// rest.
import ./command { report_on, report_on_file }
import ./model { Missed, Model, Row }
import ./register { Money, Register }
import ./samples { Few, Sketch, example, has_set_with_no_outside_owner, sample }

test "the example's report" {
  expect report_on_file(example("harbor.json")).bytes == example("harbor.txt")
}

test "the report on a company that holds its own shares, and some of the parent's" {
  expect report_on_file(example("own_shares.json")).bytes == example("own_shares.txt")
}

test "the report says how shares in the parent are treated" {
  report = report_on(sample("P: A 10; A: P 80"))
  expect report.contains("Shares in the parent held by A change no stake")
}

test "causes beyond the number asked for share one line" {
  report = report_on_file(example("harbor.json"), "--causes 1")
  expect report.ends_with("+2.7349%    -246.14  other chains and loops (--causes names more)\n")
}

test "the report says when the two calculations agree" {
  report = report_on(sample(each("P", "P; A: P 80; B: A 50")))
  expect report.ends_with("\nThe old calculation missed nothing.\n")
}

test "the largest profits cross to Python and back, and their total is exact" {
  var register = sample("P; A: P 1; B")
  for edit company in register.companies { company.profit = Money.units(Int.max_value()) }
  expect report_on(register).contains(
    "184,467,440,737,095,516.14  922,337,203,685,477.58  183,545,103,533,410,038.56  183,545,103,533,410,038.56"
  )
}

// Runs the command, and cuts its report into sections, lines and cells.
fn sections_for(register: Register, max_named: Int = 10) -> List<List<Row>> {
  model.cut_up(report_on(register, "--causes {max_named}"))
}

test "a report is about the parent, wherever that's listed" {
  var register = sample("A: P 50; B: P 51, A 49; P: B 10")
  register.parent = "P"
  expect sections_for(register)[0] == [
    ["Stakes of P"],
    ["Company", "Controlled", "Group's votes", "Old stake", "New stake", "Change", "Exactly"],
    ["A", "no", "50 of 100", "50.0000%", "50.0000%", "0.0000%", "1/2"],
    ["B", "yes", "51 of 100", "75.5000%", "75.5000%", "0.0000%", "151/200"],
    ["Shares in the parent held by B change no stake: what reaches the parent stays there."],
  ]
}

test "every figure in the tables matches a slow model's" (sketch: Sketch) {
  register = sketch.register()
  if has_set_with_no_outside_owner(register) { return }  // loops.tests checks that it's refused.
  sections = sections_for(register)
  expect sections[..sections.size - 1] == Model.of(register).tables()
}

// Each line has to name the largest route that's left, and the rest have to share a line. Routes
// can tie, so this takes the report's choice from `lines`.
fn chosen_causes(missed: [Missed], lines: [Row], max_named: Int) -> List<Missed> {
  var unnamed = copy missed, causes = List<Missed>()
  for line in lines[..min(missed.size, max_named)] {
    at = unnamed.find_where(cause => cause.route == line[2]) else panic("a named route was missed")
    cause = unnamed.remove(at)
    expect not unnamed.any(other => other.stake.is_above(cause.stake))
    causes.push(cause)
  }

  if unnamed.is_empty() { return causes }
  var stake = Fraction(0)
  for cause in unnamed { stake = stake.add(cause.stake) }
  causes + [Missed { route: "other chains and loops (--causes names more)", stake }]
}

test "the causes' lines match a slow model's list of every route" (sketch: Sketch, limit: Few) {
  register = sketch.register()
  if has_set_with_no_outside_owner(register) { return }  // loops.tests checks that it's refused.
  max_named = if limit == 0 { Int.max_value() } else { limit }
  sections = sections_for(register, max_named)
  printed = sections[sections.size - 1]
  model = Model.of(register)
  var expected: List<Row> = [
    ["What the old 3-step calculation missed, in stake and in outsiders' profit"],
  ]
  for company in 0..register.companies.size {
    missed = model.missed(company)
    if missed.is_empty() { continue }
    causes = chosen_causes(missed, printed[expected.size + 1..], max_named)
    expected.append(model.explanation(company, causes))
  }

  if expected.size == 1 {
    expect printed == [["The old calculation missed nothing."]]
  } else {
    expect printed == expected
  }
}

test "a stake too small for a float is still explained, and its change keeps its sign" {
  var text = "A0"
  for step in 1..=30 { text += "; A{step}: A{step - 1} 1" }
  var register = sample(text)
  for edit company in register.companies { company.classes[0].issued = 1_000_000_000_000_000_000 }
  sections = sections_for(register)
  expect sections[0][31][3..] == ["0.0000%", "0.0000%", "+0.0000%", "1/1{"0".repeat(540)}"]
  chain = register.companies.map(company => company.name).join(" > ")
  expect sections.last()?.last() == ["+0.0000%", "0.00", "chain {chain}"]
}

// P wholly owns X through two companies, and X wholly owns 20 more. Those hold equal parts of 150
// others, which each hold 0.6% of T. X holds 0.5% of T too.
fn thinly_spread() -> Register {
  owned = List.filled_by(20, number => "M{number}")
  joint = List.filled_by(150, number => "N{number}")
  var text = "P; A: P 100; B: A 100; X: B 100"
  for name in owned { text += "; {name}: X 100" }
  for name in joint { text += "; {name}: {owned.join(" 5, ")} 5" }
  var register = sample("{text}; T: {joint.join(" 6, ")} 6, X 5")
  register.companies[register.companies.size - 1].classes[0].issued = 1000
  register
}

const warning = "other chains and loops, perhaps larger (--causes names more)"

test "a large route that's hidden among thousands of small ones is named or warned of" {
  (max_named, largest_named, last_line) =
    each((1, "+0.0300%", warning), (10, "+0.5000%", "other chains and loops (--causes names more)"))
  sections = sections_for(thinly_spread(), max_named)
  lines = sections[sections.size - 1].last_items(max_named + 2)
  expect lines[0] == ["T"] and lines[1][0] == largest_named and lines[max_named + 1][2] == last_line
}
