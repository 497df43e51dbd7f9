// Finds the chains and loops that the older module missed.
//
// Follow a company's holders upward, then theirs, and so on. Every such trail either reaches the
// parent or meets a company for the second time. Each finished trail carries the product of its
// shares times the exact stake in the company at its top, and together they carry the whole stake.
// The older module counted just the short ones that reach the parent, so the rest are the
// difference.
import ./fraction { Common, Fraction }
import ./group { Group }
import ./legacy { Holding }

// In each list, a company holds shares in the next one.
pub type Route =
  | chain(List<Int>)                          // from the parent, in too many steps
  | loop(ring: List<Int>, onward: List<Int>)  // `ring` ends where it begins
  | others(may_be_larger: Bool)               // all that weren't named

pub data Cause { route: Route, stake: Fraction }

// A company's holder, that one's holder, and so on. The floats are only for comparing trails.
type Trail {
  bottom: Int,
  holdings: List<Holding> = [],
  rough_share: F64 = 1.0,
  rough_stake: F64 = 0.0,
}

fn Trail.top(self) -> Int {
  if @holdings.last() is some(last) { last.holder } else { @bottom }
}

fn Trail.downward(self) -> List<Int> {
  @holdings.map(holding => Int(holding.holder)).reversed() + [@bottom]
}

// Returns none if the trail isn't finished.
fn Trail.route(self, parent: Int) -> Route? {
  companies = @downward()
  if @top() == parent { return :chain(companies) }
  ring_size = 2 + try companies[1..].find(@top())
  :loop(ring: companies[..ring_size], onward: companies[ring_size..])
}

fn Trail.exact_stake(self, group: Group, stakes: [Fraction]) -> Fraction {
  var share = Fraction(1), held = @bottom
  for holding in @holdings {
    share = share.mul(Fraction(holding.part, group.rights[held].profit.whole))
    held = holding.holder
  }

  share.mul(stakes[held])
}

// Rounding costs a float about 1e-16 of its value at each step, and all of it near 1e-324. These
// margins are far wider.
fn Trail.is_surely_below(self, rough_stake: F64) -> Bool {
  @rough_stake * (1.0 + 1e-6) + 1e-300 < rough_stake
}

// The trails that are one step longer, leaving out holders in which the parent has no stake.
fn Trail.extensions(self, group: Group, stakes: [Fraction]) -> List<Trail> {
  profit = group.rights[@top()].profit
  profit.holdings.filter(holding => not stakes[holding.holder].is_zero()).map(holding => {
    rough_share = @rough_share * F64(holding.part) / F64(profit.whole)
    rough_stake = rough_share * stakes[holding.holder].roughly()
    Trail { bottom: @bottom, holdings: @holdings + [holding], rough_share, rough_stake }
  })
}

fn carries_more(a: Trail, b: Trail) -> Bool { a.rough_stake > b.rough_stake }

// Finishes the trail that carries most. It follows the largest holder at each step while the others
// wait, and switches to any waiting trail that now carries more. No step adds to what a trail
// carries, so this finds the largest route that's left, unless it runs out of switches.
fn finish_one(
  edit waiting: Heap<Trail>,
  group: Group,
  stakes: [Fraction],
  max_switches: Int,
) -> Cause {
  var trail = waiting.pop(carries_more) else panic("chains and loops explain the whole difference")
  var switches = 0
  loop {
    if trail.route(group.parent) is some(route) {
      return Cause { route, stake: trail.exact_stake(group, stakes) }
    }

    var longer = trail.extensions(group, stakes)
    largest =
      longer.find_max_by(each => each.rough_stake) else panic("a stake comes through a holder")
    trail = longer.remove(largest)
    for other in take longer { waiting.push(other, carries_more) }
    if switches < max_switches and waiting.peek() is some(rival) and carries_more(rival, trail) {
      trail = waiting.replace_first(trail, carries_more)
      switches += 1
    }
  }
}

pub data Limits {
  // The longest chain that the older module counts. Only longer ones are causes.
  old_max_steps: Size,
  // How many causes to name for a company. The rest are given as one.
  max_named: Int,
  // How often the search for one cause may change to the trail that carries most. With no limit, it
  // could take exponential time to finish one.
  max_switches: Int = 100,
}

fn Route.was_counted(self, limits: Limits) -> Bool {
  self is :chain(companies) and companies.size - 1 <= limits.old_max_steps
}

// Whether a cause that hasn't been named may carry more than `stake`. Each of them begins with one
// of the waiting trails, and carries no more than that trail does.
fn may_hide_larger(
  waiting: [Trail],
  stake: Fraction,
  group: Group,
  stakes: [Fraction],
  limits: Limits,
) -> Bool {
  rough_stake = stake.roughly()
  waiting.any(trail => {
    if trail.is_surely_below(rough_stake) { return false }
    if trail.route(group.parent) is some(route) and route.was_counted(limits) { return false }
    trail.exact_stake(group, stakes).is_above(stake)
  })
}

spec fn all_fit(causes: [Cause], old_stake: Fraction, stake: Fraction, common: Common) -> Bool {
  old_stake.fits(common)
    and stake.fits(common)
    and every cause in causes { cause.stake.fits(common) }
}

spec fn left_over(causes: [Cause], old_stake: Fraction, stake: Fraction, common: Common) -> Int {
  stake.over(common) - old_stake.over(common) - causes.sum(cause => cause.stake.over(common))
}

// Whether the causes add up to `stake` less `old_stake`, over any denominator that they all share.
pub spec fn add_up(causes: [Cause], old_stake: Fraction, stake: Fraction) -> Bool {
  every common: Common {
    if all_fit(causes, old_stake, stake, common) {
      left_over(causes, old_stake, stake, common) == 0
    }
  }
}

spec fn is_rest(rest: Fraction, causes: [Cause], old_stake: Fraction, stake: Fraction) -> Bool {
  every common: Common {
    if all_fit(causes, old_stake, stake, common) {
      rest.fits(common) and rest.over(common) == left_over(causes, old_stake, stake, common)
    }
  }
}

// Causes that add up to the exact stake in `company` less `old_stake`. There can be exponentially
// many, so those beyond `max_named` are given as one.
pub fn find(
  group: Group,
  stakes: [Fraction],
  company: Int,
  old_stake: Fraction,
  limits: Limits,
) -> List<Cause> {
  claim add_up(result, old_stake, stakes[company])

  var causes = List<Cause>(), unexplained = stakes[company].sub(old_stake)
  proof fraction.difference_fits(unexplained, stakes[company], old_stake)

  var waiting = Heap.of([Trail { bottom: company }], carries_more)
  while unexplained.sign() > 0 and causes.size < limits.max_named {
    // What's unexplained is always the difference less the causes so far.
    invariant is_rest(unexplained, causes, old_stake, stakes[company])

    cause = finish_one(edit waiting, group, stakes, limits.max_switches)
    if cause.route.was_counted(limits) { continue }
    spec before = unexplained
    unexplained = unexplained.sub(cause.stake)
    proof fraction.difference_fits(unexplained, before, cause.stake)
    causes.push(cause)
  }

  if unexplained.sign() < 0 { panic("the older module counts only its short chains") }
  causes.sort_with((a, b) => a.stake.is_above(b.stake))
  prove is_rest(unexplained, causes, old_stake, stakes[company])
  if not unexplained.is_zero() {
    may_be_larger = causes.last() is some(smallest)
      and unexplained.is_above(smallest.stake)
      and may_hide_larger(waiting.unordered(), smallest.stake, group, stakes, limits)
    causes.push(Cause { route: :others(may_be_larger), stake: unexplained })
  }

  causes
}
