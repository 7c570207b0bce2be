// Shares, as the reports show them. They're compared after rounding, so a reader can check a
// verdict against the numbers beside it.

// A fraction, where 1 is the whole.
pub type Share = Decimal(4)

// Returns `part / whole` to the nearest ten-thousandth, or none if there's no whole.
pub fn share(part: Int, whole: Int) -> Share? {
  claim if whole > 0 { result is some(found) and is_nearest(found, part, whole) }

  if whole == 0 { return none }
  Share.units(part.mul_div(10_000, whole, :half_even) else panic("a part is never that large"))
}

expect share(2, 3) == some(0.6667)
expect share(0, 0) is none

// No other ten-thousandth is nearer to `part / whole`, and if two are as near, it's the even one.
pub spec fn is_nearest(shown: Share, part: Int, whole: Int) -> Bool {
  twice_error = 2 * (shown.units * whole - part * 10_000)
  -whole < twice_error < whole or (-whole <= twice_error <= whole and shown.units % 2 == 0)
}

// Multiplying a part and its whole by the same factor doesn't change how the share is shown.
pub proof fn scaling_keeps_share(shown: Share, part: Int, whole: Int, factor: Int) {
  claim if factor > 0 and is_nearest(shown, part * factor, whole * factor) {
    is_nearest(shown, part, whole)
  }
}

pub proof fn only_one_is_nearest(a: Share, b: Share, part: Int, whole: Int) {
  claim if whole > 0 and is_nearest(a, part, whole) and is_nearest(b, part, whole) { a == b }
}

// Two results are taken to agree if no choice's share differs by more than this.
pub const tolerance: Share = 0.05

// Returns each choice's share of `totals`, which are of people or of weight, and aren't all 0.
pub fn shares_of(totals: [Int]) -> List<Share> {
  claim result.size == totals.size
  claim if totals.size > 0 { totals.sum() != 0 }
  claim if totals.sum() > 0 {
    every choice, part in totals { is_nearest(result[choice], part, totals.sum()) }
  }

  whole = totals.sum()
  totals.map(part => share(part, whole) else panic("there's an answer"))
}

// Returns the largest difference in any one choice's share.
pub fn distance(a: [Share], b: [Share]) -> Share {
  claim every i in 0..a.size { a[i] - b[i] <= result and b[i] - a[i] <= result }
  claim result == 0 or any i in 0..a.size { a[i] - b[i] == result or b[i] - a[i] == result }

  var largest: Share = 0
  for choice, share_in_a in a { largest = max(largest, (share_in_a - b[choice]).abs()) }
  largest
}

expect distance(shares_of([1, 1, 2]), shares_of([3, 1, 1])) == 0.35
expect distance(shares_of([2, 2, 6]), shares_of([2, 3, 5])) == 0.1
expect distance(shares_of([3, 3, 4]), shares_of([4, 4, 2])) == 0.2
