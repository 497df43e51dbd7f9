import ./samples { Few }

const parent = `{"name": "P", "profit": 0, "classes": [{"issued": 1}]}`

fn read_companies(companies: Str) -> Register {
  Register.read(`{"parent": "P", "companies": [` + companies + "]}")
}

// Reads a register of P and a company A that has these classes.
fn read_classes(classes: Str) -> Register {
  read_companies(parent + `, {"name": "A", "profit": -12.5, "classes": [` + classes + "]}")
}

test "a class is ordinary unless it says otherwise" {
  company = read_classes(`{"issued": 100, "holders": {"P": 60}}`).companies[1]
  expect company.profit == -12.50
  expect json.encode(Register { parent: "P", companies: [company] }).contains(
    `{"name":"ordinary","issued":100,"votes_per_share":1,"profit_weight":1,"holders":{"P":60}}`
  )
}

test "one hundred percent is accepted, and one share more is refused" {
  _ = read_classes(`{"issued": 100, "holders": {"P": 60, "A": 40}}`)
  expect read_classes(`{"issued": 100, "holders": {"P": 60, "A": 41}}`) fails Mistake.overheld(
    "A",
    "ordinary",
  )
}

test "an overheld class can't hide behind a larger one" {
  expect read_classes(
    `{"issued": 1000}, {"name": "B", "issued": 1, "holders": {"P": 2}}`
  ) fails Mistake.overheld("A", "B")
}

test "huge numbers are refused and don't overflow" {
  most = "{Int.max_value()}"
  expect read_classes(
    `{"issued": N, "holders": {"P": N, "A": N}}`.replace("N", most)
  ) fails Mistake.overheld("A", "ordinary")
  classes = each(
    `{"issued": N, "votes_per_share": 2}`,
    `{"issued": N, "profit_weight": 2}`,
    `{"issued": N}, {"name": "B", "issued": 1}`,
  )
  expect read_classes(classes.replace("N", most)) fails Mistake.too_many_rights("A")
}

test "every name has to mean exactly one thing" {
  expect read_companies("") fails Mistake.unknown_parent("P")
  expect read_companies(parent.replace(`"P"`, `"P "`)) fails Mistake.unknown_parent("P")
  expect read_companies("{parent}, {parent}") fails Mistake.listed_twice("P")
  expect read_classes(`{"issued": 9, "holders": {"p": 1}}`) fails Mistake.unknown_holder("A", "p")
  expect read_classes(`{"issued": 9}, {"issued": 9}`) fails Mistake.class_listed_twice(
    "A",
    "ordinary",
  )
}

test "somebody has to have a right to the profit" {
  classes = each("", `{"issued": 0}`, `{"issued": 9, "profit_weight": 0}`)
  expect read_classes(classes) fails Mistake.no_profit_rights("A")
}

test "a malformed class is refused" {
  classes = each(
    `{"issued": 9, "holders": {"P": -1}}`,
    `{"issued": 9, "holders": {"P": 1.5}}`,
    `{"issued": 9, "holders": {"P": 5, "P": 5}}`,
    `{"issued": 9, "holder": {"P": 5}}`,
    `{"issued": 9, "name": " "}`,
    `{"issued": 9, "name": "a\nb"}`,
  )
  expect read_classes(classes) fails Mistake.malformed(_)
}

test "a class that's entered twice is refused, though its name is typed another way" {
  expect read_classes(
    `{"name": "Founder A", "issued": 10}, {"name": "founder\u00a0 a", "issued": 10}`
  ) fails Mistake.class_listed_twice("A", "founder\u{a0} a")
}

// Each row is one word, typed in four ways.
const spellings = [
  ["cafe", "Cafe", "CAFE", "cAFe"],
  ["caf\u{e9}", "Cafe\u{301}", "CAF\u{c9}", "CAFE\u{301}"],
  ["cafecafe", "CafeCafe", "CAFECAFE", "cafeCAFE"],
  ["straße", "Straße", "STRASSE", "STRA\u{1e9e}E"],
]

const gaps = [" ", "   ", "\u{a0}", "\u{202f} \u{3000}"]
const margins = ["", " ", "\u{a0}", "\u{2003} "]

data TypedWord { word: Few, spelling: Few, gap: Few }
data TypedName { before: Few, first: TypedWord, second: TypedWord?, after: Few }

fn TypedName.written(self) -> Text {
  var text = "{margins[@before]}{spellings[@first.word][@first.spelling]}"
  if @second is some(next) {
    text += "{gaps[next.gap]}{spellings[next.word][next.spelling]}"
  }

  text + margins[@after]
}

test "two companies or classes are refused just when their names have the same words" (
  a: TypedName,
  b: TypedName,
) {
  names = [a, b].map(name => json.quote(name.written()))
  companies = "{parent}, {names.map(name => parent.replace(`"P"`, name)).join(", ")}"
  classes = names.map(name => `{"issued": 1, "name": ` + name + "}").join(", ")
  if a.first.word == b.first.word and a.second?.word == b.second?.word {
    expect read_companies(companies) fails Mistake.listed_twice(_)
    expect read_classes(classes) fails Mistake.class_listed_twice("A", _)
  } else {
    expect read_companies(companies).companies[2].name == b.written()
    expect read_classes(classes).companies[1].classes[1].name == b.written()
  }
}
