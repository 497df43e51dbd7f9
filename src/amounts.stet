// Turns cents into the amounts that a report shows.
import ./comparison { Totals }

// What amounts are rounded to. `size` is in cents, and `places` is how many decimals are written.
pub table Unit | size: i128 | places: Size {
  cents        | 1          | 2
  thousands    | 100_000    | 0
}

// The nearest whole number of units. A tie goes to the even one.
pub fn Unit.nearest(self, cents: i128) -> i128 {
  cents.div_round(@size, :half_even) else panic("a unit's size is positive")
}

// Rounds `parts`, which are in cents, so that they add up to `whole`, which is their sum rounded up
// or down. If their nearest units don't, as few parts as it takes are rounded the other way: those
// closest to halfway, and of equals, the last.
pub fn Unit.round_parts(self, parts: [i128], whole: i128) -> List<i128> {
  var shown = parts.map(cents => @nearest(cents))
  missing = whole - shown.sum()
  if missing == 0 { return shown }
  step = missing.sign()
  rounded_off = List.filled_by(parts.size, at => step * (parts[at] - shown[at] * @size))
  order = List.filled_by(parts.size, at => at).sorted_by(at => rounded_off[at])
  for at in order[order.size - Int(missing.abs())..] { shown[at] += step }
  shown
}

// A row of a profit table, in whole units.
pub data Amounts { profit: i128, parent: i128, outside: i128, old_outside: i128, change: i128 }

// `profit` is already rounded.
fn Unit.row_with_profit(self, totals: Totals, profit: i128) -> Amounts {
  portions = @round_parts([totals.parent, totals.outside], profit)
  change = totals.outside - totals.old_outside
  Amounts {
    profit,
    parent: portions[0],
    outside: portions[1],
    // Rounding mustn't make the two calculations differ where they agree.
    old_outside: if change == 0 { portions[1] } else { @nearest(totals.old_outside) },
    change: @nearest(change),
  }
}

pub fn Unit.row(self, totals: Totals) -> Amounts {
  @row_with_profit(totals, @nearest(totals.profit))
}

// A company's two rows for the year, which share out its rounded profit.
pub fn Unit.year_rows(self, first: Totals, second: Totals) -> (Amounts, Amounts) {
  profits = @round_parts([first.profit, second.profit], @nearest(first.profit + second.profit))
  (@row_with_profit(first, profits[0]), @row_with_profit(second, profits[1]))
}

// The amounts on a company's lines of causes, from their cents and those of its row.
pub fn Unit.causes(self, lines: [i128], totals: Totals) -> List<i128> {
  @round_parts(lines, @row(totals).change)
}
