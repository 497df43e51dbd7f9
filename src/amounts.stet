// Turns cents into the amounts that a report shows.
import ./comparison { Totals }

// What amounts are rounded to. `size` is in cents, and `places` is how many decimals are written.
pub table Unit | size: i128 | places: Size {
  cents        | 1          | 2
  thousands    | 100_000    | 0
}

// The nearest whole number of units. A tie goes to the even one.
pub fn Unit.nearest(self, cents: i128) -> i128 {
  cents.div_round(@size, :half_even) else panic("a unit's size is positive")
}

// A row of a profit table, in whole units.
pub data Amounts { profit: i128, parent: i128, outside: i128, old_outside: i128, change: i128 }

pub fn Unit.row(self, totals: Totals) -> Amounts {
  Amounts {
    profit: @nearest(totals.profit),
    parent: @nearest(totals.parent),
    outside: @nearest(totals.outside),
    old_outside: @nearest(totals.old_outside),
    change: @nearest(totals.outside - totals.old_outside),
  }
}
