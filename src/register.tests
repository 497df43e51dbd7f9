const parent = `{"name": "P", "profit": 0, "classes": [{"issued": 1}]}`

fn read_companies(companies: Str) -> Register {
  Register.read(`{"parent": "P", "companies": [` + companies + "]}")
}

// Reads a register of P and a company A that has these classes.
fn read_classes(classes: Str) -> Register {
  read_companies(parent + `, {"name": "A", "profit": -12.5, "classes": [` + classes + "]}")
}

test "a class is ordinary unless it says otherwise" {
  company = read_classes(`{"issued": 100, "holders": {"P": 60}}`).companies[1]
  expect company.profit == -12.50
  expect json.encode(Register { parent: "P", companies: [company] }).contains(
    `{"name":"ordinary","issued":100,"votes_per_share":1,"profit_weight":1,"holders":{"P":60}}`
  )
}

test "one hundred percent is accepted, and one share more is refused" {
  _ = read_classes(`{"issued": 100, "holders": {"P": 60, "A": 40}}`)
  expect read_classes(`{"issued": 100, "holders": {"P": 60, "A": 41}}`) fails Mistake.overheld(
    "A",
    "ordinary",
  )
}

test "an overheld class can't hide behind a larger one" {
  expect read_classes(
    `{"issued": 1000}, {"name": "B", "issued": 1, "holders": {"P": 2}}`
  ) fails Mistake.overheld("A", "B")
}

test "huge numbers are refused and don't overflow" {
  most = "{Int.max_value()}"
  expect read_classes(
    `{"issued": N, "holders": {"P": N, "A": N}}`.replace("N", most)
  ) fails Mistake.overheld("A", "ordinary")
  classes = each(
    `{"issued": N, "votes_per_share": 2}`,
    `{"issued": N, "profit_weight": 2}`,
    `{"issued": N}, {"name": "B", "issued": 1}`,
  )
  expect read_classes(classes.replace("N", most)) fails Mistake.too_many_rights("A")
}

test "every name has to mean exactly one thing" {
  expect read_companies("") fails Mistake.unknown_parent("P")
  expect read_companies("{parent}, {parent}") fails Mistake.listed_twice("P")
  expect read_classes(`{"issued": 9, "holders": {"p": 1}}`) fails Mistake.unknown_holder("A", "p")
  expect read_classes(`{"issued": 9}, {"issued": 9}`) fails Mistake.class_listed_twice(
    "A",
    "ordinary",
  )
}

test "somebody has to have a right to the profit" {
  classes = each("", `{"issued": 0}`, `{"issued": 9, "profit_weight": 0}`)
  expect read_classes(classes) fails Mistake.no_profit_rights("A")
}

test "a malformed class is refused" {
  classes = each(
    `{"issued": 9, "holders": {"P": -1}}`,
    `{"issued": 9, "holders": {"P": 1.5}}`,
    `{"issued": 9, "holders": {"P": 5, "P": 5}}`,
    `{"issued": 9, "holder": {"P": 5}}`,
    `{"issued": 9, "name": " "}`,
    `{"issued": 9, "name": "a\nb"}`,
  )
  expect read_classes(classes) fails json.Error { .. }
}

test "a class that's entered twice is refused, though its name is typed another way" {
  expect read_classes(
    `{"name": "Founder A", "issued": 10}, {"name": "founder\u00a0 a", "issued": 10}`
  ) fails Mistake.class_listed_twice("A", "founder\u{a0} a")
}
