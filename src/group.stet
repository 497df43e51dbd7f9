// A group's direct percentages, as the older module works them out. From here on, a company is its
// position in the register.
import graph
import json
import ./legacy { Holding, Legacy, Percentages, Rights }
import ./percentages
import ./register { Register }

pub type Group { pub readonly parent: Size, pub readonly rights: List<Rights> }
  claim @parent < @rights.size
  // Whatever Python returns, nothing is worked out from holdings above one hundred percent.
  claim every company in @rights {
    held(company.profit) <= company.profit.whole and held(company.votes) <= company.votes.whole
  }
  claim every company in @rights {
    every holding in company.profit.holdings { holding.holder < @rights.size }
  }
  // Nor from a loop with no outside owner.
  claim not has_closed_set(@rights)

// Companies whose profit rights are all held by one another.
pub data ClosedLoop { companies: List<Text> }

pub fn ClosedLoop.message(self) -> Text { "a loop has no outside owner: {@companies.join(", ")}" }

spec fn held(right: Percentages) -> Int { right.holdings.sum(holding => holding.part) }

// A set of companies is given as a flag for each company.
pub spec fn held_by(members: [Bool], holdings: [Holding]) -> Int {
  holdings.sum(holding => {
    if holding.holder < members.size and members[holding.holder] { holding.part } else { 0 }
  })
}

// Whether all of each member's profit rights are held by members.
pub spec fn is_closed_set(rights: [Rights], members: [Bool]) -> Bool {
  members.size == rights.size and every company in 0..members.size {
    if members[company] {
      held_by(members, rights[company].profit.holdings) >= rights[company].profit.whole
    }
  }
}

pub spec fn has_closed_set(rights: [Rights]) -> Bool {
  any members: [Bool] { members.has(true) and is_closed_set(rights, members) }
}

// Starts from every company, and drops those with an owner outside the rest until none has one.
fn has_companies_with_no_outside_owner(rights: [Rights]) -> Bool {
  claim result == has_closed_set(rights)

  var remaining = List.filled(rights.size, true)
  loop {
    // A member of a closed set is never dropped, since the other members hold all of it.
    invariant every members: [Bool] {
      if is_closed_set(rights, members) {
        every company in 0..members.size {
          if members[company] { remaining[company] }
        }
      }
    }

    var has_shrunk = false
    for company, each in rights {
      invariant has_shrunk or every earlier in 0..company {
        if remaining[earlier] {
          held_by(remaining, rights[earlier].profit.holdings) >= rights[earlier].profit.whole
        }
      }

      if remaining[company] and has_owner_outside(remaining, each.profit) {
        remaining[company] = false
        has_shrunk = true
      }
    }

    if not has_shrunk { return remaining.has(true) }
  }
}

fn has_owner_outside(members: [Bool], profit: Percentages) -> Bool {
  claim result == (held_by(members, profit.holdings) < profit.whole)

  var inside = 0
  for holding in profit.holdings {
    if members[holding.holder] { inside += holding.part }
  }

  inside < profit.whole
}

fn outside_part(right: Percentages) -> Int {
  claim result == right.whole - held(right)

  right.whole - right.holdings.sum(holding => holding.part)
}

// Whether this group has the register's parent, and the percentages that its share classes give.
pub spec fn Group.describes(self, register: Register) -> Bool {
  percentages.describe(@rights, register) and register.companies[@parent].name == register.parent
}

// Takes a register that has passed `Register.read`'s checks.
pub fn Group.of(register: Register) -> Group {
  claim if succeeds { result.describes(register) }

  // Nothing is refused but a loop with no outside owner.
  claim if fails {
    any Legacy.direct_rights(_) returned rights {
      percentages.describe(rights, register) and has_closed_set(rights)
    }
  }

  rights = Legacy.direct_rights(json.encode(register))
  if not percentages.are_right(rights, register) {
    panic("the older module's percentages are those of the share classes")
  }

  for company in rights {
    if outside_part(company.profit) < 0 or outside_part(company.votes) < 0 {
      panic("the older module's percentages add up to at most 100")
    }
  }

  parent = register.companies.find_where(company => company.name == register.parent)
    else panic("a checked register lists its parent")
  if has_companies_with_no_outside_owner(rights) {
    refuse_closed_loop(rights, register)
    panic("companies with no outside owner have a loop at their top")
  }

  Group { parent, rights }
}

// Refuses what `Group.of` would, but straight from the share classes, since asking Python about
// every period of a year would hold up the refusal.
pub fn check_loops(register: Register) {
  var positions = Map<Text, Size>()
  for at, company in register.companies { positions[company.name] = at }
  rights = register.companies.map(company => {
    var profit = Percentages { whole: 0, holdings: [] }
    for class in company.classes {
      profit.whole += class.issued * class.profit_weight
      for holder, shares in class.holders {
        part = shares * class.profit_weight
        if part > 0 {
          profit.holdings.push(Holding { holder: positions[holder], part })
        }
      }
    }

    Rights { profit, votes: Percentages { whole: 0, holdings: [] } }  // Votes close no loop.
  })

  refuse_closed_loop(rights, register)
}

fn refuse_closed_loop(rights: [Rights], register: Register) {
  cluster = clusters_of(rights).first_where(each => is_closed(rights, each)) else return
  fail ClosedLoop {
    companies: cluster.sorted().map(company => "{register.companies[company].name}"),
  }
}

// Splits the group into clusters of companies that own one another, directly or not. A company
// that's on no loop is a cluster by itself. Each cluster comes after those that hold its shares.
pub fn Group.clusters(self) -> List<List<Int>> { clusters_of(@rights) }

fn clusters_of(rights: [Rights]) -> List<List<Int>> {
  holders = graph.Graph.of(rights, (edges, company) => {
    for holding in company.profit.holdings { edges.add(holding.holder) }
  })

  holders.strongly_connected_components().to_lists()
}

fn is_closed(rights: [Rights], cluster: [Int]) -> Bool {
  members = Set.of(cluster)
  cluster.all(company => {
    profit = rights[company].profit
    outside_part(profit) == 0 and profit.holdings.all(holding => members.has(holding.holder))
  })
}
