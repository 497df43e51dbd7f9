// Refuses a loop with no outside owner: companies that hold all of one another's rights to profit.
// `profits` has those rights for each company, in the order of the register.
import graph { Graph }
import ./legacy { Holding, Percentages }
import ./mistakes { Mistake }
import ./percentages
import ./register { Register }

// A set of companies is given as a flag for each company.
pub spec fn held_by(members: [Bool], holdings: [Holding]) -> Int {
  holdings.sum(holding => {
    if holding.holder < members.size and members[holding.holder] { holding.part } else { 0 }
  })
}

// Whether all of each member's profit rights are held by members.
pub spec fn is_closed_set(profits: [Percentages], members: [Bool]) -> Bool {
  members.size == profits.size and every company in 0..members.size {
    if members[company] {
      held_by(members, profits[company].holdings) >= profits[company].whole
    }
  }
}

pub spec fn has_closed_set(profits: [Percentages]) -> Bool {
  any members: [Bool] { members.has(true) and is_closed_set(profits, members) }
}

// Has an edge from each company to each of its holders.
pub fn holders_graph(profits: [Percentages]) -> Graph {
  Graph.of(profits, (edges, profit) => {
    for holding in profit.holdings { edges.add(holding.holder) }
  })
}

fn has_owner_outside(members: [Bool], profit: Percentages) -> Bool {
  claim result == (held_by(members, profit.holdings) < profit.whole)

  var inside = 0
  for holding in profit.holdings {
    if members[holding.holder] { inside += holding.part }
  }

  inside < profit.whole
}

spec fn covers_closed_sets(remaining: [Bool], profits: [Percentages]) -> Bool {
  remaining.size == profits.size and every members: [Bool] {
    if is_closed_set(profits, members) {
      every company in 0..members.size {
        if members[company] { remaining[company] }
      }
    }
  }
}

// Whether those of the candidates that are members have no owner outside the members.
spec fn are_held_within(members: [Bool], candidates: [Int], profits: [Percentages]) -> Bool {
  every at in candidates {
    if members.get(at) == true and profits.get(at) is some(profit) {
      held_by(members, profit.holdings) >= profit.whole
    }
  }
}

// Drops each of the candidates, in turn, if it has an owner outside the remaining companies, and
// returns those that it dropped.
fn sweep(edit remaining: List<Bool>, candidates: [Int], profits: [Percentages]) -> List<Int> {
  // A member of a closed set is never dropped, since the other members hold all of it.
  claim if covers_closed_sets(old remaining, profits) { covers_closed_sets(remaining, profits) }
  claim if result.is_empty() { are_held_within(remaining, candidates, profits) }

  var dropped = List<Int>()
  for company in candidates {
    if remaining[company] and has_owner_outside(remaining, profits[company]) {
      remaining[company] = false
      dropped.push(company)
    }
  }

  dropped
}

// Starts from every company, and drops those with an owner outside the rest until none has one.
fn largest_closed_set(profits: [Percentages]) -> List<Bool> {
  claim is_closed_set(profits, result) and covers_closed_sets(result, profits)

  companies = List.filled_by(profits.size, company => company)
  var remaining = List.filled(profits.size, true), sweeps = 0
  loop {
    // No closed set is lost, so the one that remains at the end is the largest.
    invariant covers_closed_sets(remaining, profits)

    dropped = sweep(edit remaining, companies, profits)
    if dropped.is_empty() { return remaining }
    sweeps += 1

    // Two sweeps settle most groups, and cost less than a graph. But a chain that's listed from the
    // bottom would need one for each step, so after that, follow the holdings downward.
    if sweeps > 2 {
      // allow(slow-guard): checking `dropped` costs less than the search does.
      below = holders_graph(profits).reversed().reachable(dropped)
      _ = sweep(edit remaining, below.map(company => Int(company)), profits)
    }
  }
}

// The names in one loop at the top of a closed set, without the companies that just hang below it.
// A component comes after those that hold its shares, so the set's first one is at the top.
fn name_top_loop(closed: [Bool], profits: [Percentages], register: Register) -> List<Text> {
  components = holders_graph(profits).strongly_connected_components().to_lists()
  top = components.first_where(members => closed[members[0]]) else panic("the set isn't empty")
  top.sorted().map(company => Text(register.companies[company].name))
}

// Every check for a closed loop ends here.
pub fn check(profits: [Percentages], register: Register) {
  claim fails == has_closed_set(profits)

  closed = largest_closed_set(profits)
  if closed.has(true) {
    fail Mistake.closed_loop(name_top_loop(closed, profits, register))
  }
}

// Where a holder comes among a company's holders. That only decides which loop is named, if several
// are closed.
pub type HolderOrder =
  | first_listed    // where a class first lists it, even with no shares, as in the older module
  | first_entitled  // where a class first gives it a right to profit

fn sort_as_listed(edit profits: [Percentages], register: Register) {
  claim if percentages.describe_profit(old profits, register) {
    percentages.describe_profit(profits, register)
  }

  for at, company in register.companies {
    var ranks = Map<Text, Int>()
    for class in company.classes {
      for holder, _ in class.holders { _ = ranks.get_or_insert(holder, ranks.size) }
    }

    profits[at].holdings.sort_by_int(holding => ranks[register.companies[holding.holder].name])
  }
}

// Takes a register that has passed `Register.check`. This works straight from its share classes,
// since asking Python about every period of a year would hold up the refusal.
pub fn check_classes(register: Register, order: HolderOrder) {
  claim any profits: [Percentages] {
    percentages.describe_profit(profits, register) and fails == has_closed_set(profits)
  }

  var profits = percentages.of_profit(register)
  if order == :first_listed { sort_as_listed(edit profits, register) }
  check(profits, register)
}
