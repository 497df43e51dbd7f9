// These tests run the real main on registers that have a year.
import json
import system { FakeDisk, FakeEnv, FakeLog, FakeStdout }
import ./main
import ./samples { sample }

with Env = FakeEnv.new(),
  Fs, Disk = FakeDisk.new(),
  Log = FakeLog.new(),
  Stdout, Console = FakeStdout.new()

fn run(source: [u8]) -> u8 {
  Fs.files["in"] = source
  Env.arguments = ["in"]
  Stdout.out = []
  Log.lines = []
  main.main()
}

fn report_on(register: Register) -> Text {
  expect run(json.encode(register)) == 0 and Log.lines.is_empty()
  Stdout.out.utf8_lossy()
}

fn refusal_of(register: Register) -> Text {
  expect run(json.encode(register)) == 1 and Stdout.out.is_empty() and Log.lines.size == 1
  Log.lines[0].trim_prefix("crosshold: ")
}

fn in_2026(companies: Str) -> Register {
  Register { ..sample(companies), year: Year { first: "2026-01-01", last: "2026-12-31" } }
}

test "a year with no deals has its own tables, and then one period with the usual report" {
  companies = "P; A: P 60, B 20; B: A 50"
  expect report_on(in_2026(companies)) == """
    Year 2026-01-01 to 2026-12-31 (365 days)

    Profit of the parent and the companies that it controls
    Company  Days    Profit    Parent  Outsiders  Old outsiders  Change
    P         365  1,000.00  1,000.00       0.00           0.00    0.00
    A         365  1,000.00    666.67     333.33         400.00  -66.67
    Total          2,000.00  1,666.67     333.33         400.00  -66.67

    Profit of the companies that it doesn't control
    Company  Days    Profit  Parent  Outsiders  Old outsiders  Change
    B         365  1,000.00  333.33     666.67         700.00  -33.33
    Total          1,000.00  333.33     666.67         700.00  -33.33

    Period 2026-01-01 to 2026-12-31 (365 days)

    {report_on(sample(companies))}
    """
}

test "a year needs real dates, in order" {
  (first, last, reason) = each(
    ("2026-02-30", "2026-12-31", `"2026-02-30" isn't a real date in the form YYYY-MM-DD`),
    ("2026-01-01", "31/12/2026", `"31/12/2026" isn't a real date in the form YYYY-MM-DD`),
    ("2026-01-02", "2026-01-01", "the year ends on 2026-01-01, before it begins on 2026-01-02"),
  )
  expect refusal_of(Register { ..sample("P"), year: Year { first, last } }) == reason
}

test "opening holdings are refused as they are without a year" {
  companies = each("P; A: P 70, B 31; B", "P; A: B 100; B: A 100", "P; A: Q 1")
  expect refusal_of(in_2026(companies))
    == "at the opening on 2026-01-01: {refusal_of(sample(companies))}"
}

test "a null year isn't taken for a missing one" {
  source = json.encode(sample("P")).replace(`{"parent"`, `{"year": null, "parent"`)
  expect run(source) == 1 and Stdout.out.is_empty()
}

test "interim results start no period" {
  var register = in_2026("P; A: P 60")
  register.companies[1].profit_to = Map.of_pairs([("2026-01-01", 5), ("2026-12-30", -5)])
  expect report_on(register) == report_on(in_2026("P; A: P 60"))
}

test "the refusal of an interim result gives its date" {
  date = each("2025-12-31", "2026-12-31", "2027-01-01", "2026-06-31")
  var register = in_2026("P")
  register.companies[0].profit_to = Map.of_pairs([(date, 5)])
  expect refusal_of(register).contains(date)
}

test "interim results need a year, even if there are none" {
  var register = sample("P")
  register.companies[0].profit_to = Map()
  expect refusal_of(register) == "`profit_to` needs a `year`"
  expect run(json.encode(register).replace(`"profit_to":{}`, `"profit_to":null`)) == 1
}
