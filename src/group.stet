// A group's direct percentages, as the older module works them out. From here on, a company is its
// position in the register.
import graph
import json
import ./legacy { Legacy, Percentages, Rights }
import ./percentages
import ./register { Register }

pub type Group { pub readonly parent: Size, pub readonly rights: List<Rights> }
  claim @parent < @rights.size
  // Whatever Python returns, nothing is worked out from holdings above one hundred percent.
  claim every company in @rights {
    held(company.profit) <= company.profit.whole and held(company.votes) <= company.votes.whole
  }

// Companies whose profit rights are all held by one another.
pub data ClosedLoop { companies: List<Text> }

pub fn ClosedLoop.message(self) -> Text { "a loop has no outside owner: {@companies.join(", ")}" }

spec fn held(right: Percentages) -> Int { right.holdings.sum(holding => holding.part) }

fn outside_part(right: Percentages) -> Int {
  claim result == right.whole - held(right)

  right.whole - right.holdings.sum(holding => holding.part)
}

// Whether this group has the register's parent, and the percentages that its share classes give.
pub spec fn Group.describes(self, register: Register) -> Bool {
  percentages.describe(@rights, register) and register.companies[@parent].name == register.parent
}

// Takes a register that has passed `Register.read`'s checks.
pub fn Group.of(register: Register) -> Group {
  claim if succeeds { result.describes(register) }

  rights = Legacy.direct_rights(json.encode(register))
  if not percentages.are_right(rights, register) {
    panic("the older module's percentages are those of the share classes")
  }

  for company in rights {
    if outside_part(company.profit) < 0 or outside_part(company.votes) < 0 {
      panic("the older module's percentages add up to at most 100")
    }
  }

  parent = register.companies.find_where(company => company.name == register.parent)
    else panic("a checked register lists its parent")
  group = Group { parent, rights }
  if group.clusters().first_where(cluster => group.is_closed(cluster)) is some(cluster) {
    fail ClosedLoop {
      companies: cluster.sorted().map(company => "{register.companies[company].name}"),
    }
  }

  group
}

// Splits the group into clusters of companies that own one another, directly or not. A company
// that's on no loop is a cluster by itself. Each cluster comes after those that hold its shares.
pub fn Group.clusters(self) -> List<List<Int>> {
  holders = graph.Graph.of(@rights, (edges, company) => {
    for holding in company.profit.holdings { edges.add(holding.holder) }
  })

  holders.strongly_connected_components().to_lists()
}

fn Group.is_closed(self, cluster: [Int]) -> Bool {
  members = Set.of(cluster)
  cluster.all(company => {
    profit = @rights[company].profit
    outside_part(profit) == 0 and profit.holdings.all(holding => members.has(holding.holder))
  })
}
