// Why `round_parts` only moves a part to the other side of its cents.
part of amounts

proof fn last_are_positive(rising: [i128], count: Int, limit: Int) {
  require 1 <= count <= rising.size, rising.is_sorted(), needs_at_least(rising, count, limit)
  claim rising[rising.size - count] > 0

  spec cut = rising.size - count + 1
  if rising[cut - 1] <= 0 {
    prove rising[..cut].sum() <= 0
    prove rising[cut..].sum() <= (count - 1) * limit
  }
}

proof fn rounded_off_in_all(
  rounded_off: [i128],
  parts: [i128],
  shown: [i128],
  step: Int,
  size: Int,
) {
  require rounded_off.size == parts.size, shown.size == parts.size
  require every at, cents in rounded_off { cents == step * (parts[at] - shown[at] * size) }
  claim rounded_off.sum() == step * (parts.sum() - shown.sum() * size)

  if parts.size > 0 {
    rounded_off_in_all(rounded_off[1..], parts[1..], shown[1..], step, size)
  }
}
