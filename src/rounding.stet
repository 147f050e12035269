// Every figure is rounded once, at the end, with halves going up.

// An average audience's total is weights times seconds, which can be too large for an Int.
pub fn divide(total: i128, divisor: i128) -> Int {
  require total >= 0, divisor > 0

  claim result == nearest(total, divisor)

  Int((total + divisor / 2) / divisor)
}

pub spec fn nearest(total: Int, divisor: Int) -> Int {
  require divisor > 0

  (2 * total + divisor) / (2 * divisor)
}
