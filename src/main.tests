// Which runs get a report, and the exit codes and messages of those that don't.
import ./command { Outcome, refusal_of, refusal_of_file, report_on_file, run }
import ./samples { example, sample }

test "a refused register gets a reason and no figures" {
  (register, reason) = each(
    ("P; A: P 70, B 31; B", "A: holdings of its ordinary shares are above 100%"),
    ("P; A: B 100; B: A 100", "a loop has no outside owner: A, B"),
    ("P; A: Q 1", "A: the holder Q isn't a listed company (leave outside shareholders out)"),
    ("P; A; A", "A is listed twice"),
  )
  expect refusal_of(sample(register), each("", "--thousands")) == reason
}

test "a missing file is told apart from a refused one" {
  expect run(none)
    == Outcome { exit_code: 2, messages: [`crosshold: "in": no such file or folder`] }
}

test "a profit that isn't a 64-bit number of cents is refused, and not rounded" {
  profit = each("0.001", "92233720368547758.08", "-92233720368547758.09")
  _ = refusal_of_file(example("harbor.json").replace("215000", profit))
}

test "a wrong option gets no report" {
  outcome = run(example("harbor.json"), "--causes 0")
  expect outcome.exit_code == 2 and outcome.output == ""
}

test "lost output isn't a success" {
  expect run(example("harbor.json"), loses_output: true).exit_code == 3
}

test "a damaged register gets either a report or a reason" (position: u16, new_byte: u8?) {
  var input = copy example("harbor.json")
  index = Int(position) % input.size
  if new_byte is some(byte) { input[index] = byte } else { input.truncate(index) }
  outcome = run(input)
  ending = (outcome.exit_code, outcome.output.is_empty(), outcome.messages.size)
  expect ending == (0, false, 0) or ending == (1, true, 1)
}

// P has no profit, and holds 6 of the 10 shares of each of these companies.
fn with_companies(first: Str, second: Str) -> List<u8> {
  company = `{"name": "NAME", "profit": 1000, "classes": [{"issued": 10, "holders": {"P": 6}}]}`
  concat([
    `{"parent": "P", "companies": [{"name": "P", "profit": 0, "classes": [{"issued": 1000}]}, `,
    "{company.replace("NAME", first)}, {company.replace("NAME", second)}]}",
  ])
}

test "a company that's entered twice is refused, though its name is typed another way" {
  (first, second) = each(("Mills", "Mills "), ("Caf\u{e9}", "Cafe\u{301}"))
  expect refusal_of_file(with_companies(first, second)) == "{second} is listed twice"
}

test "a name in Turkish capitals is another company" {
  expect report_on_file(example("turkish_names.json")).bytes == example("turkish_names.txt")
}

test "an accent makes another company" {
  expect report_on_file(with_companies("Cafe", "Café")) == """
    Stakes of P
    Company  Controlled  Group's votes  Old stake  New stake   Change  Exactly
    Cafe     yes               6 of 10   60.0000%   60.0000%  0.0000%  3/5
    Café     yes               6 of 10   60.0000%   60.0000%  0.0000%  3/5

    Profit of the parent and the companies that it controls
    Company    Profit    Parent  Outsiders  Old outsiders  Change
    P            0.00      0.00       0.00           0.00    0.00
    Cafe     1,000.00    600.00     400.00         400.00    0.00
    Café     1,000.00    600.00     400.00         400.00    0.00
    Total    2,000.00  1,200.00     800.00         800.00    0.00

    The old calculation missed nothing.

    """
}
