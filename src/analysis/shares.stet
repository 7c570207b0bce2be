// Shares, as the reports show them. They're compared after rounding, so a reader can check a
// verdict against the numbers beside it.

// A fraction, where 1 is the whole.
pub type Share = Decimal(4)

// Returns `part / whole` to the nearest ten-thousandth, or none if there's no whole.
pub fn share(part: Int, whole: Int) -> Share? {
  if whole == 0 { return none }
  Share.units(part.mul_div(10_000, whole, :half_even) else panic("a part is never that large"))
}

expect share(2, 3) == some(0.6667)
expect share(0, 0) is none

// Two results are taken to agree if no choice's share differs by more than this.
pub const tolerance: Share = 0.05

// Returns each choice's share of `counts`, which has at least one answer in it.
pub fn shares_of(counts: [Int]) -> List<Share> {
  total = counts.sum()
  counts.map(count => share(count, total) else panic("there's an answer"))
}

// Returns the largest difference in any one choice's share.
pub fn distance(a: [Share], b: [Share]) -> Share {
  claim every i in 0..a.size { a[i] - b[i] <= result and b[i] - a[i] <= result }
  claim result == 0 or any i in 0..a.size { a[i] - b[i] == result or b[i] - a[i] == result }

  var largest: Share = 0
  for choice, share_in_a in a { largest = max(largest, (share_in_a - b[choice]).abs()) }
  largest
}

expect distance(shares_of([1, 1, 2]), shares_of([3, 1, 1])) == 0.35
expect distance(shares_of([2, 2, 6]), shares_of([2, 3, 5])) == 0.1
expect distance(shares_of([3, 3, 4]), shares_of([4, 4, 2])) == 0.2
