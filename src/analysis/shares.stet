// Shares, as the reports show them. They're compared after rounding, so a reader can check a
// verdict against the numbers beside it.

// A fraction, where 1 is the whole.
pub type Share = Decimal(4)

// Returns `part / whole` to the nearest ten-thousandth, or none if there's no whole.
pub fn share(part: Int, whole: Int) -> Share? {
  if whole == 0 { return none }
  Share.units(part.mul_div(10_000, whole, :half_even) else panic("a part is never that large"))
}

expect share(2, 3) == some(0.6667)
expect share(0, 0) is none
