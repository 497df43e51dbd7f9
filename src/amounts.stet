// Turns cents into the amounts that a report shows.
import big
import ./comparison { Totals }

part proofs/amounts

// What amounts are rounded to. `size` is in cents, and `places` is how many decimals are written.
pub table Unit | size: i128 | places: Size {
  cents        | 1          | 2
  thousands    | 100_000    | 0
}

spec fn Unit.in_cents(self) -> Int {
  match self {
    :cents => 1
    :thousands => 1000 * 100
  }
}

spec fn Unit.is_nearest(self, shown: Int, cents: Int) -> Bool {
  big.is_rounded_quotient(shown, cents, @in_cents(), :half_even)
}

// Whether `shown` is `cents` rounded up or down. So a whole number of units, such as zero, shows
// as just that, and a profit never shows as a loss.
spec fn Unit.is_rounded(self, shown: Int, cents: Int) -> Bool {
  (shown - 1) * @in_cents() < cents < (shown + 1) * @in_cents()
}

// The nearest whole number of units. A tie goes to the even one.
pub fn Unit.nearest(self, cents: i128) -> i128 {
  claim @is_nearest(result, cents)

  cents.div_round(@size, :half_even) else panic("a unit's size is positive")
}

// Whether fewer than `count` of the values couldn't reach their sum, since none is above `limit`.
spec fn needs_at_least(values: [i128], count: Int, limit: Int) -> Bool {
  limit > 0 and values.sum() > (count - 1) * limit and every value in values { value <= limit }
}

// Of equal values, the last count as larger.
fn positions_of_largest(values: [i128], count: Int) -> List<Int> {
  require 1 <= count <= values.size
  claim result.size == count and result.all_distinct(at => at)
  claim every at in result { 0 <= at < values.size }
  claim every limit: Int {
    if needs_at_least(values, count, limit) {
      every at in result { values[at] > 0 }
    }
  }

  positions = List.filled_by(values.size, at => at)
  order = positions.sorted_by(at => values[at])
  spec rising = order.map(at => values[at])
  prove every limit: Int {
    if needs_at_least(values, count, limit) { rising[rising.size - count] > 0 }
  } by {
    last_are_positive(rising, count, limit)
  }

  order[order.size - count..]
}

// Rounds `parts`, which are in cents, so that they add up to `whole`, which is their sum rounded up
// or down. If their nearest units don't, as few parts as it takes are rounded the other way: those
// closest to halfway, and of equals, the last.
pub fn Unit.round_parts(self, parts: [i128], whole: i128) -> List<i128> {
  claim result.size == parts.size and result.sum() == whole
  claim if @is_rounded(whole, parts.sum()) {
    every at, cents in parts { @is_rounded(result[at], cents) }
  }

  claim if parts.map(cents => @nearest(cents)).sum() == whole {
    every at, cents in parts { @is_nearest(result[at], cents) }
  }

  var shown = parts.map(cents => @nearest(cents))
  missing = whole - shown.sum()
  if missing == 0 { return shown }
  step = missing.sign()
  rounded_off = List.filled_by(parts.size, at => step * (parts[at] - shown[at] * @size))
  moved = positions_of_largest(rounded_off, Int(missing.abs()))

  // No part was rounded by more than a unit, so at least as many were rounded against `step` as
  // have to move. Each of those only goes to the other side of its cents.
  proof rounded_off_in_all(rounded_off, parts, shown, step, @size)
  prove if @is_rounded(whole, parts.sum()) { needs_at_least(rounded_off, moved.size, @size) }

  spec nearest = shown
  for done, at in moved {
    invariant shown.size == parts.size and shown.sum() == nearest.sum() + step * done
    invariant every each, units in shown {
      units == nearest[each] + if moved[..done].has(each) { step } else { 0 }
    }

    shown[at] += step
  }

  shown
}

// A row of a profit table, in whole units.
pub data Amounts { profit: i128, parent: i128, outside: i128, old_outside: i128, change: i128 }

spec fn adds_up(totals: Totals) -> Bool { totals.parent + totals.outside == totals.profit }

// Whether each amount is its own figure rounded up or down, and the change is at its nearest.
spec fn Amounts.are_rounded(self, totals: Totals, unit: Unit) -> Bool {
  unit.is_rounded(@profit, totals.profit)
    and unit.is_rounded(@parent, totals.parent)
    and unit.is_rounded(@outside, totals.outside)
    and unit.is_rounded(@old_outside, totals.old_outside)
    and unit.is_nearest(@change, totals.outside - totals.old_outside)
}

// `profit` is already rounded.
fn Unit.row_with_profit(self, totals: Totals, profit: i128) -> Amounts {
  claim result.parent + result.outside == result.profit and result.profit == profit
  claim if adds_up(totals) and @is_rounded(profit, totals.profit) {
    result.are_rounded(totals, self)
  }

  claim if totals.outside == totals.old_outside { result.outside == result.old_outside }

  portions = @round_parts([totals.parent, totals.outside], profit)
  change = totals.outside - totals.old_outside
  Amounts {
    profit,
    parent: portions[0],
    outside: portions[1],
    // Rounding mustn't make the two calculations differ where they agree.
    old_outside: if change == 0 { portions[1] } else { @nearest(totals.old_outside) },
    change: @nearest(change),
  }
}

pub fn Unit.row(self, totals: Totals) -> Amounts {
  claim result.parent + result.outside == result.profit
    and @is_nearest(result.profit, totals.profit)
  claim if adds_up(totals) { result.are_rounded(totals, self) }

  // Nothing leaves its nearest unit unless it has to.
  claim if @nearest(totals.parent) + @nearest(totals.outside) == result.profit {
    @is_nearest(result.parent, totals.parent)
      and @is_nearest(result.outside, totals.outside)
      and @is_nearest(result.old_outside, totals.old_outside)
  }

  @row_with_profit(totals, @nearest(totals.profit))
}

// A company's two rows for the year, which share out its rounded profit.
pub fn Unit.year_rows(self, first: Totals, second: Totals) -> (Amounts, Amounts) {
  claim every row in [result.0, result.1] { row.parent + row.outside == row.profit }
  claim @is_nearest(result.0.profit + result.1.profit, first.profit + second.profit)
  claim if adds_up(first) and adds_up(second) {
    result.0.are_rounded(first, self) and result.1.are_rounded(second, self)
  }

  // Neither profit leaves its nearest unit unless one has to.
  claim if @nearest(first.profit) + @nearest(second.profit) == result.0.profit + result.1.profit {
    @is_nearest(result.0.profit, first.profit) and @is_nearest(result.1.profit, second.profit)
  }

  profits = @round_parts([first.profit, second.profit], @nearest(first.profit + second.profit))
  (@row_with_profit(first, profits[0]), @row_with_profit(second, profits[1]))
}

// The total of a table's rows. `only_row` is the one that has any cents, if just one has.
pub type RunningTotal {
  cents: Totals = Totals {},
  rows_with_cents: Int = 0,
  only_row: Amounts? = none,
}

pub fn RunningTotal.new() -> RunningTotal { RunningTotal {} }

// Adds a row, and the amounts that it was rounded to.
pub fn RunningTotal.add(edit self, cents: Totals, shown: Amounts) {
  if cents == Totals {} { return }
  @cents = @cents.add(cents)
  @rows_with_cents += 1
  @only_row = if @rows_with_cents == 1 { shown } else { none }
}

// A total is rounded from its own cents. But if just one row has any, the total repeats that row,
// even if it was rounded the other way.
pub fn RunningTotal.shown(self, unit: Unit) -> Amounts { @only_row else unit.row(@cents) }

// The amounts on a company's lines of causes, from their cents and those of its row.
pub fn Unit.causes(self, lines: [i128], totals: Totals) -> List<i128> {
  claim result.size == lines.size and result.sum() == @row(totals).change
  claim if lines.sum() == totals.outside - totals.old_outside {
    every at, cents in lines { @is_rounded(result[at], cents) }
  }

  @round_parts(lines, @row(totals).change)
}
