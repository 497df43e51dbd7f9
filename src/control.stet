// Works out which companies the parent controls. Only votes matter here, and stakes don't: a
// controlled company casts all of its votes for the parent, and any other company casts none.
import ./group { Group }
import ./legacy { Holding, Percentages }

// A bloc is a set of companies, given as a flag for each company.
pub spec fn votes_for(bloc: [Bool], holding: Holding) -> Int {
  if holding.holder < bloc.size and bloc[holding.holder] { holding.part } else { 0 }
}

spec fn wins(bloc: [Bool], votes: Percentages) -> Bool {
  2 * votes.holdings.sum(holding => votes_for(bloc, holding)) > votes.whole
}

// Whether a bloc has the parent, and every company in which it has more than half of the votes.
spec fn is_complete(group: Group, bloc: [Bool]) -> Bool {
  bloc.size == group.rights.size and bloc[group.parent] and every company in 0..bloc.size {
    if wins(bloc, group.rights[company].votes) { bloc[company] }
  }
}

spec fn is_within(inner: [Bool], outer: [Bool]) -> Bool {
  inner.size == outer.size and every company in 0..inner.size {
    if inner[company] { outer[company] }
  }
}

// Whether `controlled` is the smallest complete bloc.
pub spec fn is_control(group: Group, controlled: [Bool]) -> Bool {
  is_complete(group, controlled) and every bloc: [Bool] {
    if is_complete(group, bloc) { is_within(controlled, bloc) }
  }
}

// How many of a company's votes are held by the parent and the companies that it controls.
pub fn commanded_votes(controlled: [Bool], votes: Percentages) -> Int {
  claim result == votes.holdings.sum(holding => votes_for(controlled, holding))

  var total = 0
  for holding in votes.holdings {
    if controlled[holding.holder] { total += holding.part }
  }

  total
}

fn has_majority(controlled: [Bool], votes: Percentages) -> Bool {
  claim result == wins(controlled, votes)

  commanded_votes(controlled, votes) > votes.whole / 2
}

// A flag for each company, which is set for the parent and for what it controls.
pub fn find_controlled(group: Group) -> List<Bool> {
  // No company in which the parent commands a majority is left out.
  claim is_complete(group, result)

  // Nothing else is in, so companies can't vote each other into the group.
  claim every bloc: [Bool] {
    if is_complete(group, bloc) { is_within(result, bloc) }
  }

  var controlled = List.filled(group.rights.size, false)
  controlled[group.parent] = true
  loop {
    // A company joins on the votes of earlier members, which every complete bloc has too.
    invariant every bloc: [Bool] {
      if is_complete(group, bloc) { is_within(controlled, bloc) }
    }

    var has_grown = false
    for company, rights in group.rights {
      // A pass that adds nobody has left out no company in which the group has a majority.
      invariant has_grown or every earlier in 0..company {
        if wins(controlled, group.rights[earlier].votes) { controlled[earlier] }
      }

      if not controlled[company] and has_majority(controlled, rights.votes) {
        controlled[company] = true
        has_grown = true
      }
    }

    if not has_grown { return controlled }
  }
}
