// Takes parts in whole money, and not in cents.
fn rounded(parts: [Int], whole: Int) -> List<Int> {
  Unit.thousands.round_parts(parts.map(part => i128(part) * 100), whole).map(part => Int(part))
}

test "parts whose nearest thousands add up are left at those" {
  expect rounded([400, 400, 600], 1) == [0, 0, 1]
  expect rounded([2500, 3500, -1500, -500], 4) == [2, 4, -2, 0]
  expect rounded([], 0) == []
}

test "otherwise the parts closest to halfway are rounded the other way" {
  expect rounded([1495, 1010], 3) == [2, 1]
  expect rounded([-1495, -1010], -3) == [-2, -1]
  expect rounded([700, 600, -450, 900, 650], 2) == [1, 0, -1, 1, 1]
}

test "of equal parts, the last go the other way" {
  expect rounded([1500, 1500], 3) == [2, 1]
  expect rounded([400, 400, 400, 400, 400], 2) == [0, 0, 0, 1, 1]
}

test "a part that's a whole number of thousands never moves" {
  expect rounded([500, 1000], 2) == [1, 1]
  expect rounded([400, 0], 1) == [1, 0]
}
