// Divides a company's profit between the parent and outside shareholders.
import big
import ./fraction { Fraction }
import ./register { Money }

pub data Portions { parent: Money, outside: Money }

// Whether the parent has its stake's part of `profit` to the nearest cent, with a tie going to the
// even one, and outsiders have the rest.
pub spec fn Portions.is_split_of(self, profit: Money, stake: Fraction) -> Bool {
  big.is_rounded_quotient(@parent.units, stake.top() * profit.units, stake.bottom(), :half_even)
    and @parent.units + @outside.units == profit.units
}

pub fn split(profit: Money, stake: Fraction) -> Portions {
  require stake.is_proportion()
  claim result.is_split_of(profit, stake)

  // Nobody is given a loss out of a profit, or a profit out of a loss.
  claim if profit >= 0 { result.parent >= 0 and result.outside >= 0 }
  claim if profit <= 0 { result.parent <= 0 and result.outside <= 0 }

  cents =
    stake.rounded_part_of(profit.units).to_int() else panic("a part is no more than the whole")
  parent = Money.units(cents)
  Portions { parent, outside: profit - parent }
}
