// Works out the share classes on any day, from the opening holdings and the deals up to that day.
import ./dates { Day, Span }
import ./mistakes { Mistake }
import ./register { Count, Deal, Register, ShareClass }

pub data DatedDeal { day: Day, terms: Deal }

// Whether these are the register's deals, each with the day that its date means.
pub spec fn are_those_of(dated: [DatedDeal], register: Register) -> Bool {
  identical(dated.map(deal => deal.terms), register.deals else [])
    and every deal in dated { dates.is_written_as(deal.day, deal.terms.date) }
}

// Takes a register that has passed `Register.read`'s checks, and checks its deals' dates and names.
pub fn read(register: Register, year: Span) -> List<DatedDeal> {
  claim if succeeds { are_those_of(result, register) }

  classes = Map.of(register.companies, company => {
    (Text(company.name), company.classes.map(class => Text(class.name)))
  })

  var deals = List<DatedDeal>()
  for deal in register.deals else [] {
    day = dates.read(deal.date, :deal)
    if not (year.first <= day <= year.last) { fail Mistake.deal_outside_year(deal.date) }
    known = classes.get(deal.company) else fail Mistake.unknown_in_deal(deal.date, deal.company)
    if not known.has(deal.class) {
      fail Mistake.unknown_class_in_deal(deal.date, deal.company, deal.class)
    }

    for holder, _ in deal.bought {
      if not classes.has(holder) { fail Mistake.unknown_in_deal(deal.date, holder) }
    }

    deals.push(DatedDeal { day, terms: deal })
  }

  deals
}

// A class of shares, by the names of its company and itself.
pub type ClassKey = (Text, Text)

spec fn DatedDeal.counts(self, key: ClassKey, day: Int) -> Bool {
  @day <= day and @terms.company == key.0 and @terms.class == key.1
}

spec fn issued_through(deals: [DatedDeal], key: ClassKey, day: Int) -> Int {
  deals.sum(deal => if deal.counts(key, day) { deal.terms.new_shares } else { 0 })
}

spec fn bought_through(deals: [DatedDeal], key: ClassKey, holder: Text, day: Int) -> Int {
  deals.sum(deal => if deal.counts(key, day) { deal.terms.bought.get(holder) else 0 } else { 0 })
}

// Whether `class` is `opening` plus its deals up to `day`.
pub spec fn is_class_on(
  class: ShareClass,
  day: Int,
  company: Text,
  opening: ShareClass,
  deals: [DatedDeal],
) -> Bool {
  class.name == opening.name
    and class.votes_per_share == opening.votes_per_share
    and class.profit_weight == opening.profit_weight
    and class.issued == opening.issued + issued_through(deals, (company, opening.name), day)
    and every holder: Text {
      (class.holders.get(holder) else 0)
        == (opening.holders.get(holder) else 0)
          + bought_through(deals, (company, opening.name), holder, day)
    }
}

// With `is_class_on`, these say that no count of shares depends on the order of the deals, or on a
// deal that's still to come.
pub proof fn order_is_ignored(
  a: [DatedDeal],
  b: [DatedDeal],
  key: ClassKey,
  holder: Text,
  day: Int,
) {
  require is_permutation(a, b)
  claim issued_through(a, key, day) == issued_through(b, key, day)
  claim bought_through(a, key, holder, day) == bought_through(b, key, holder, day)
}

pub proof fn later_deals_are_ignored(deals: [DatedDeal], key: ClassKey, holder: Text, day: Int) {
  spec done = deals.filter(deal => deal.day <= day)
  claim issued_through(deals, key, day) == issued_through(done, key, day)
  claim bought_through(deals, key, holder, day) == bought_through(done, key, holder, day)
}

// What deals add up to for one class. Only the sums count, so they're wide enough for any order.
type Change { new_shares: i128 = 0, bought: Map<Text, i128> = Map() }

fn Change.add(edit self, deal: Deal) {
  claim @new_shares == old @new_shares + deal.new_shares
  claim every holder: Text {
    (@bought.get(holder) else 0)
      == ((old @bought).get(holder) else 0) + (deal.bought.get(holder) else 0)
  }

  @new_shares += deal.new_shares
  for holder, shares in deal.bought {
    invariant every name: Text {
      (@bought.get(name) else 0)
        == ((old @bought).get(name) else 0)
          + if _rest.has(name) { 0 } else { deal.bought.get(name) else 0 }
    }

    @bought.get_or_insert(holder, 0) += shares
  }
}

// The combined result of deals.
pub type Changes { by_class: Map<ClassKey, Change> }

spec fn issued_in(by_class: Map<ClassKey, Change>, key: ClassKey) -> Int {
  if by_class.get(key) is some(change) { change.new_shares } else { 0 }
}

spec fn bought_in(by_class: Map<ClassKey, Change>, key: ClassKey, holder: Text) -> Int {
  if by_class.get(key) is some(change) { change.bought.get(holder) else 0 } else { 0 }
}

pub spec fn Changes.add_up(self, deals: [DatedDeal], day: Int) -> Bool {
  every key: ClassKey {
    issued_in(@by_class, key) == issued_through(deals, key, day) and every holder: Text {
      bought_in(@by_class, key, holder) == bought_through(deals, key, holder, day)
    }
  }
}

pub fn Changes.through(deals: [DatedDeal], day: Day) -> Changes {
  claim result.add_up(deals, day)

  var by_class = Map<ClassKey, Change>()
  for at, deal in deals {
    invariant every key: ClassKey {
      issued_in(by_class, key) == issued_through(deals[..at], key, day)
    }

    invariant every key: ClassKey {
      every holder: Text {
        bought_in(by_class, key, holder) == bought_through(deals[..at], key, holder, day)
      }
    }

    if deal.day > day { continue }
    edit change = by_class.get_or_insert((deal.terms.company, deal.terms.class), Change {})
    change.add(deal.terms)
  }

  Changes { by_class }
}

// One of `company`'s classes, with these changes to its opening holdings.
pub fn Changes.apply(self, company: Text, opening: ShareClass) -> ShareClass {
  claim if succeeds {
    every deals: [DatedDeal] {
      every day: Int {
        if @add_up(deals, day) { is_class_on(result, day, company, opening, deals) }
      }
    }
  }

  change = @by_class.get((company, opening.name)) else return opening
  issued = change.new_shares + opening.issued
  if issued < 0 { fail Mistake.issued_below_zero(company, opening.name) }
  var class = opening
  class.issued = Count.of(issued) else fail Mistake.too_many_shares(company, opening.name)

  // The order of the holders shows in the report, so it mustn't come from the order of the deals.
  holders = change.bought.keys().sorted()
  for at, holder in holders {
    invariant every name: Text {
      (class.holders.get(name) else 0)
        == (opening.holders.get(name) else 0)
          + if holders[..at].has(name) { change.bought.get(name) else 0 } else { 0 }
    }

    if change.bought[holder] == 0 { continue }
    held = change.bought[holder] + (opening.holders.get(holder) else 0)
    if held < 0 { fail Mistake.held_below_zero(company, opening.name, holder) }
    class.holders[holder] = Count.of(held) else fail Mistake.overheld(company, opening.name)
  }

  class
}
