const most = Int.max_value()

fn deal(day: Day, bought: List<(Text, Int)>, new_shares: Int = 0) -> DatedDeal {
  var terms = Deal { date: dates.write(day), company: "A", new_shares }
  for (holder, shares) in bought { terms.bought[holder] = shares }
  DatedDeal { day, terms }
}

// A's ordinary shares, of which P opens with 60 of 100.
fn class_on(day: Day, deals: [DatedDeal]) -> ShareClass {
  opening = ShareClass { issued: 100, holders: Map.of_pairs([("P", 60)]) }
  Changes.through(deals, day).apply("A", opening)
}

test "a deal counts from the start of its date" {
  deals = [deal(9, [("P", -5)]), deal(5, [("P", 30)], new_shares: 20)]
  (day, held, issued) = each((4, 60, 100), (5, 90, 120), (8, 90, 120), (9, 85, 120))
  class = class_on(day, deals)
  expect class.holders["P"] == held and class.issued == issued
}

test "a deal changes only the class that it names" {
  changes = Changes.through([deal(1, [("P", 1)], new_shares: 1)], 1)
  (company, name) = each(("B", "ordinary"), ("A", "founder"))
  opening = ShareClass { name, issued: 1 }
  expect changes.apply(company, opening) == opening
}

test "only the combined result counts, however far the deals swing" {
  up = deal(1, [("P", most), ("B", most)], new_shares: most)
  down = deal(1, [("P", -most), ("B", -most)], new_shares: -most)
  expect class_on(1, each([up, up, down, down], [down, down, up, up])) == class_on(1, [])
}

test "new holders follow the opening ones, by name" {
  (first, second) = (deal(1, [("C", 1), ("P", -60)]), deal(1, [("D", 1), ("B", 1)]))
  expect class_on(1, each([first, second], [second, first])).holders.keys() == ["P", "B", "C", "D"]
}

test "a count can't end below zero, or beyond 64 bits" {
  expect class_on(1, [deal(1, [("P", -61)])]) fails Mistake.held_below_zero("A", "ordinary", "P")
  expect class_on(1, [deal(1, [("B", -1)])]) fails Mistake.held_below_zero("A", "ordinary", "B")
  expect class_on(1, [deal(1, [], -101)]) fails Mistake.issued_below_zero("A", "ordinary")
  expect class_on(1, [deal(1, [], most)]) fails Mistake.too_many_shares("A", "ordinary")
  expect class_on(1, [deal(1, [("P", most)])]) fails Mistake.overheld("A", "ordinary")
}
