import ./register { Register, ShareClass }
import ./samples { Sketch, sample }

fn controlled_in(register: Register) -> Text {
  var names = List<Text>()
  for company, is_controlled in find_controlled(Group.of(register)) {
    if is_controlled { names.push(register.companies[company].name) }
  }

  names.join(" ")
}

test "control takes more than half of the votes" {
  expect controlled_in(sample("P; A: P 50; B: P 51")) == "P B"
}

test "control passes down a chain, however small the stake gets" {
  expect controlled_in(sample("P; D: C 51; C: B 51; B: A 51; A: P 51")) == "P D C B A"
}

test "a controlled company's votes all count, and an associate's don't count at all" {
  expect controlled_in(sample("P; A: P 51; B: P 30, A 21")) == "P A B"
  expect controlled_in(sample("P; A: P 50; B: P 49, A 51")) == "P"
}

test "two companies can't vote each other into the group" {
  expect controlled_in(sample("P; A: P 40, B 60; B: P 40, A 60")) == "P"
}

test "a company's own shares don't vote for either side" {
  expect controlled_in(sample("P; A: P 46, A 10; B: P 45, B 10")) == "P A"
}

test "votes decide control, and rights to profit don't" {
  var register = sample("P; A: P 90; B; C: P 100")
  register.companies[1].classes.push(ShareClass { name: "founder", issued: 1, votes_per_share: 80 })
  register.companies[2].classes.push(ShareClass {
    name: "founder",
    issued: 1,
    votes_per_share: 101,
    holders: Map.of_pairs([("P", 1)]),
  })

  register.companies[3].classes[0].votes_per_share = 0
  expect controlled_in(register) == "P B"
}

test "control matches a show of hands, counted from the share classes" (sketch: Sketch) {
  register = sketch.register()
  group = Group.of(register) catch _ { return }  // loops.tests checks which ones are refused.
  var allies = Set<Text>()
  allies.add(register.parent)
  for _ in register.companies {
    for company in register.companies {
      var in_favor = 0, against = 0
      for class in company.classes {
        against += class.issued * class.votes_per_share
        for holder, shares in class.holders {
          if holder == company.name or allies.has(holder) {
            against -= shares * class.votes_per_share
          }

          if holder != company.name and allies.has(holder) {
            in_favor += shares * class.votes_per_share
          }
        }
      }

      if in_favor > against { allies.add(company.name) }
    }
  }

  expect find_controlled(group) == register.companies.map(company => allies.has(company.name))
}
