// Works a result out again without one tree. The totals here are for each choice, and are of people
// in the influence report, and of weight in the estimate.
import ./shares { Share, distance, share, shares_of, tolerance }

pub data Effect {
  share_of_whole: Share,

  // The result without the tree, and how far that is from the whole sample's. They're none if no
  // other tree has an answer.
  shares_without: List<Share>?,
  shift: Share?,
}

// Compares a tree's `own` totals with the `whole` sample's.
pub fn effect(own: [Size], whole: [Size]) -> Effect {
  claim if own.sum() * 100_000 > whole.sum() * 50_005 { result.share_of_whole > 0.5 }

  others = List.filled_by(whole.size, choice => whole[choice] - own[choice])
  shares_without = if others.sum() > 0 { some(shares_of(others)) } else { none }
  Effect {
    share_of_whole: share(own.sum(), whole.sum()) else panic("a listed tree has answers"),
    shift: shares_without.map(without => distance(without, shares_of(whole))),
    shares_without,
  }
}

// Returns the position of the first of the largest shifts, if that's over the tolerance.
pub fn furthest(shifts: [Share?]) -> Size? {
  claim (result is not none) == shifts.any(shift => (shift else 0) > 0.05)
  claim if result is some(at) {
    at < shifts.size and every other in shifts { (other else 0) <= (shifts[at] else 0) }
  }

  var found: Size? = none, largest = tolerance
  for at, each in shifts {
    invariant largest >= tolerance and (found is none) == (largest == tolerance)
    invariant if found is some(earlier) { earlier < at and shifts[earlier] == some(largest) }

    if each is some(shift) and shift > largest {
      found = at
      largest = shift
    }
  }

  found
}
