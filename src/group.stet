// A group's direct percentages, as the older module works them out. From here on, a company is its
// position in the register.
import json
import ./legacy { Legacy, Percentages, Rights }
import ./loops
import ./percentages
import ./register { Register }

pub type Group { pub readonly parent: Size, pub readonly rights: List<Rights> }
  claim @parent < @rights.size
  // Whatever Python returns, nothing is worked out from holdings above one hundred percent.
  claim every company in @rights {
    held(company.profit) <= company.profit.whole and held(company.votes) <= company.votes.whole
  }
  claim every company in @rights {
    every holding in company.profit.holdings { holding.holder < @rights.size }
  }
  // Nor from a loop with no outside owner.
  claim not has_closed_loop(@rights)

spec fn held(right: Percentages) -> Int { right.holdings.sum(holding => holding.part) }

spec fn has_closed_loop(rights: [Rights]) -> Bool {
  loops.has_closed_set(rights.map(company => company.profit))
}

fn outside_part(right: Percentages) -> Int {
  claim result == right.whole - held(right)

  right.whole - right.holdings.sum(holding => holding.part)
}

// Whether this group has the register's parent, and the percentages that its share classes give.
pub spec fn Group.describes(self, register: Register) -> Bool {
  percentages.describe(@rights, register) and register.companies[@parent].name == register.parent
}

// Takes a register that has passed `Register.read`'s checks.
pub fn Group.of(register: Register) -> Group {
  claim if succeeds { result.describes(register) }

  // Nothing is refused but a loop with no outside owner.
  claim if fails {
    any Legacy.direct_rights(_) returned rights {
      percentages.describe(rights, register) and has_closed_loop(rights)
    }
  }

  rights = Legacy.direct_rights(json.encode(register))
  if not percentages.are_right(rights, register) {
    panic("the older module's percentages are those of the share classes")
  }

  for company in rights {
    if outside_part(company.profit) < 0 or outside_part(company.votes) < 0 {
      panic("the older module's percentages add up to at most 100")
    }
  }

  parent = register.companies.find_where(company => company.name == register.parent)
    else panic("a checked register lists its parent")
  loops.check(rights.map(company => company.profit), register)
  Group { parent, rights }
}

// Splits the group into clusters of companies that own one another, directly or not. A company
// that's on no loop is a cluster by itself. Each cluster comes after those that hold its shares.
pub fn Group.clusters(self) -> List<List<Int>> {
  holders = loops.holders_graph(@rights.map(company => company.profit))
  holders.strongly_connected_components().to_lists()
}
