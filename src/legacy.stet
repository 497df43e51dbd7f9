// The older Python module, legacy/chain_ownership.py. legacy.py answers the port by calling it.
import big
import ./register { Count, Money }

pub type Part = Int where it > 0

// `holder` is a company's position in the register.
pub data Holding { holder: Size, part: Part }

// Each holder has `part / whole` of one right in a company, and outsiders have the rest.
pub data Percentages { whole: Count, holdings: List<Holding> }
pub data Rights { profit: Percentages, votes: Percentages }

// The old figures for one company. The parent's stake is `numerator / denominator`.
pub data Estimate { numerator: big.Integer, denominator: big.Integer, outside_profit: Money }
pub data Estimates { max_steps: Size, companies: List<Estimate> }

// Each call takes a checked register as JSON, and answers for its companies in order.
pub port Legacy {
  direct_rights(register_json: Str) readonly -> List<Rights>
  estimates(register_json: Str) readonly -> Estimates
}
