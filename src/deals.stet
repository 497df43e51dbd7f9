// Works out the share classes on any day, from the opening holdings and the deals up to that day.
import ./dates { Day, Span }
import ./register { Count, Deal, Mistake, Register, ShareClass }

pub data DatedDeal { day: Day, terms: Deal }

// Takes a register that has passed `Register.read`'s checks, and checks its deals' dates and names.
pub fn read(register: Register, year: Span) -> List<DatedDeal> {
  classes = Map.of(register.companies, company => {
    (Text(company.name), company.classes.map(class => Text(class.name)))
  })

  var deals = List<DatedDeal>()
  for deal in register.deals else [] {
    day = dates.read(deal.date)
    if not (year.first <= day <= year.last) { fail Mistake.deal_outside_year(deal.date) }
    known = classes.get(deal.company) else fail Mistake.unknown_in_deal(deal.date, deal.company)
    if not known.has(deal.class) {
      fail Mistake.unknown_class_in_deal(deal.date, deal.company, deal.class)
    }

    for holder, _ in deal.bought {
      if not classes.has(holder) { fail Mistake.unknown_in_deal(deal.date, holder) }
    }

    deals.push(DatedDeal { day, terms: deal })
  }

  deals
}

// What deals add up to for one class. Only the sums count, so they're wide enough for any order.
type Change { new_shares: i128 = 0, bought: Map<Text, i128> = Map() }

// The combined result of deals, by the names of the company and the class.
pub type Changes { by_class: Map<(Text, Text), Change> }

pub fn Changes.through(deals: [DatedDeal], day: Day) -> Changes {
  var by_class = Map<(Text, Text), Change>()
  for deal in deals {
    if deal.day > day { continue }
    edit change = by_class.get_or_insert((deal.terms.company, deal.terms.class), Change {})
    change.new_shares += deal.terms.new_shares
    for holder, shares in deal.terms.bought { change.bought.get_or_insert(holder, 0) += shares }
  }

  Changes { by_class }
}

// One of `company`'s classes, with these changes to its opening holdings.
pub fn Changes.apply(self, company: Text, opening: ShareClass) -> ShareClass {
  change = @by_class.get((company, opening.name)) else return opening
  issued = change.new_shares + opening.issued
  if issued < 0 { fail Mistake.issued_below_zero(company, opening.name) }
  var class = opening
  class.issued = Count.of(issued) else fail Mistake.too_many_shares(company, opening.name)

  // The order of the holders shows in the report, so it mustn't come from the order of the deals.
  for holder in change.bought.keys().sorted() {
    if change.bought[holder] == 0 { continue }
    held = change.bought[holder] + (opening.holders.get(holder) else 0)
    if held < 0 { fail Mistake.held_below_zero(company, opening.name, holder) }
    class.holders[holder] = Count.of(held) else fail Mistake.overheld(company, opening.name)
  }

  class
}
