// Registers for the other tests.
import ./register { Company, Money, Register, ShareClass }

const examples = embed "../examples/"

pub fn example(file: Str) -> [u8] {
  (_, contents) =
    examples.first_where(((name, _)) => name == file) else panic("there's such a file")
  contents
}

// Reads "P; A: P 60, B 20; B: A 70", in which P holds 60 of A's 100 shares, and so on. The first
// company is the parent, and each makes a profit of 1,000.
pub fn sample(text: Str) -> Register {
  companies = text.split(';').map(entry => {
    (name, holders) = entry.cut(':')
    var class = ShareClass { issued: 100 }
    if holders is some(list) {
      for holding in list.split(',') {
        (holder, shares) = holding.trim().cut(' ')
        class.holders[holder] = shares?.to_int() else panic("a holding has a number")
      }
    }

    Company { name: name.trim(), profit: 1000, classes: [class] }
  })

  Register { parent: companies[0].name, companies }
}

// Generated groups are small, and have few shares, so that loops, ties and wholly held companies
// are common.
pub const company_count = 6

pub type Position = Int where 0 <= it < company_count
pub type Few = Int where 0 <= it <= 3

pub data Terms { extra_shares: Few, special_votes: Few, special_weight: Few, profit: Money }
pub data Purchase { holder: Position, company: Position, is_special: Bool, extra_shares: Few }

// Scattered purchases hardly ever make a chain that's too long for the older module. So a sketch
// may begin with one that runs from the parent through every company.
pub data Sketch {
  parent: Position,
  companies: [Terms; company_count],
  has_long_chain: Bool,
  purchases: List<Purchase>,
}

fn Sketch.long_chain(self) -> List<Purchase> {
  if not @has_long_chain { return [] }
  List.filled_by(company_count - 1, step => Purchase {
    holder: (@parent + step) % company_count,
    company: (@parent + step + 1) % company_count,
    is_special: false,
    extra_shares: @companies[step].extra_shares,
  })
}

// Each purchase gets as many of the shares that it asks for as outsiders still have.
pub fn Sketch.register(self) -> Register {
  var companies = List<Company>()
  for position, terms in @companies {
    special = ShareClass {
      name: "special",
      issued: 2,
      votes_per_share: terms.special_votes,
      profit_weight: terms.special_weight,
    }

    ordinary = ShareClass { issued: 2 + terms.extra_shares }
    companies.push(Company {
      name: "C{position}",
      profit: terms.profit,
      classes: [ordinary, special],
    })
  }

  for purchase in @long_chain() + @purchases {
    edit class = companies[purchase.company].classes[if purchase.is_special { 1 } else { 0 }]
    shares = min(1 + purchase.extra_shares, class.issued - class.holders.values().sum())
    class.holders.get_or_insert("C{purchase.holder}", 0) += shares
  }

  Register { parent: "C{@parent}", companies }
}

// Tries every set of companies, straight from their share classes.
pub fn has_set_with_no_outside_owner(register: Register) -> Bool {
  for bits in 1..(1 << company_count) {
    var members = List<Text>()
    for at, company in register.companies {
      if ((bits >> at) & 1) == 1 { members.push(company.name) }
    }

    is_closed = register.companies.filter(company => members.has(company.name)).all(company => {
      company.classes.all(class => {
        class.profit_weight == 0
          or members.sum(name => class.holders.get(name) else 0) == class.issued
      })
    })

    if is_closed { return true }
  }

  false
}
