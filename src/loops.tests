import ./group { Group }
import ./register { ShareClass }
import ./samples { Sketch, has_set_with_no_outside_owner, sample }

test "a loop with no outside owner is refused, and only its members are named" {
  expect Group.of(sample("P; A: B 100; B: A 100; C: A 100")) fails Mistake.closed_loop(["A", "B"])

  expect Group.of(sample("P; A: A 100")) fails Mistake.closed_loop(["A"])
  expect Group.of(sample("P: A 100; A: P 100")) fails Mistake.closed_loop(["P", "A"])
}

test "one share outside a loop is enough, even if it's the parent's" {
  _ = Group.of(sample(each("P; A: B 99; B: A 100", "P; A: P 1, B 99; B: A 100")))
}

test "an outsider who has only votes doesn't own a loop" {
  var register = sample("P; A: B 100; B: A 100")
  register.companies[1].classes.push(ShareClass { name: "golden", issued: 1, profit_weight: 0 })
  expect Group.of(register) fails Mistake.closed_loop(_)
}

test "a group is refused exactly when some of its companies have no outside owner" (
  sketch: Sketch,
) {
  register = sketch.register()
  if has_set_with_no_outside_owner(register) {
    expect Group.of(register) fails Mistake.closed_loop(_)
    for order in HolderOrder.all {
      expect check_classes(register, order) fails Mistake.closed_loop(_)
    }
  } else {
    _ = Group.of(register)
    for order in HolderOrder.all { check_classes(register, order) }
  }
}

test "a long chain that's listed from the bottom is refused only if its top is closed" {
  var chain = "P"
  for step in 0..20 { chain += "; A{step}: A{step + 1} 100" }
  _ = Group.of(sample("{chain}; A20: A19 99, P 1"))
  expect Group.of(sample("{chain}; A20: A19 100")) fails Mistake.closed_loop(["A19", "A20"])
}
