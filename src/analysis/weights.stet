// People who know more people get invited more often, so each counts for less in an estimate.
import ../questionnaire { NetworkSize }
import ./sample { Interview }

// How much an answer counts for, in billionths.
pub type Weight = Size

const weight_of_one = 1_000_000_000

// `weights` has an item for each interview, in order.
pub data Weighting { median: NetworkSize, weights: List<Weight> }

// Weighs everyone in the sample, whatever they answered. It's none if nobody gave a network size.
pub fn assign(interviews: [Interview]) -> Weighting? {
  claim (result is none) == interviews.all(person => person.network_size is none)
  claim if result is some(found) {
    is_median(found.median, interviews) and found.weights.size == interviews.size
  }

  claim if result is some(found) {
    every at, person in interviews {
      found.weights[at] == 1_000_000_000 / size_used_for(person, interviews, found.median)
    }
  }

  // However little someone says they know, they count for at most five times 1 / median.
  claim if result is some(found) {
    every weight in found.weights { weight * found.median <= 5_000_000_000 }
  }

  median = try median_size(interviews)
  ids = Set.of(interviews.map(person => person.id))
  recruits = count_recruits(interviews)
  var weights = List<Weight>()
  for at, person in interviews {
    invariant weights.size == at and every done in 0..at {
      weights[done] == 1_000_000_000 / size_used_for(interviews[done], interviews, median)
    }

    has_recruiter = person.recruiter_id is some(id) and ids.has(id)
    prove has_recruiter == interviews.any(other => person.recruiter_id == some(other.id))
    contacts = (recruits.get(person.id) else 0) + if has_recruiter { 1 } else { 0 }
    used = used_size(person.network_size, contacts, median)
    weights.push(weight_of_one / used)
  }

  Weighting { median, weights }
}

// The middle one of the sizes that were given, or the lower of the two middle ones.
fn median_size(interviews: [Interview]) -> NetworkSize? {
  claim (result is none) == interviews.all(person => person.network_size is none)
  claim if result is some(median) { is_median(median, interviews) }

  sizes = interviews.filter_map(person => person.network_size).sorted()
  if sizes.is_empty() { return none }

  middle = (sizes.size - 1) / 2
  median = sizes[middle]
  prove sizes[middle..].count(size => size < median) == 0
  prove sizes[..middle + 1].count(size => size > median) == 0
  proof count_join(sizes[..middle], sizes[middle..], size => size < median)
  proof count_join(sizes[..middle + 1], sizes[middle + 1..], size => size > median)
  prove sizes.count(size => size < median) <= middle
  prove sizes.count(size => size > median) < sizes.size - middle
  median
}

// How many people in the sample each recruiter brought, by the recruiter's id.
fn count_recruits(interviews: [Interview]) -> Map<Int, Int> {
  claim every id: Int { (result.get(id) else 0) == recruits_of(id, interviews) }

  var recruits = Map<Int, Int>()
  for at, person in interviews {
    invariant every id: Int {
      (recruits.get(id) else 0) == recruits_of(id, interviews[..at])
    }

    if person.recruiter_id is some(id) { recruits.increment(id) }
  }

  recruits
}

// People skip the question or understate it. They know at least their `contacts` in the sample.
fn used_size(given: NetworkSize?, contacts: Int, median: NetworkSize) -> Int {
  max(max(given else median, contacts), max(median.ceil_div(5), 1))
}

// Under half of the sizes that were given are smaller, and at most half are larger.
spec fn is_median(median: Int, interviews: [Interview]) -> Bool {
  sizes = interviews.filter_map(person => person.network_size)
  sizes.count(size => size < median) * 2 < sizes.size
    and sizes.count(size => size > median) * 2 <= sizes.size
}

spec fn recruits_of(id: Int, interviews: [Interview]) -> Int {
  interviews.count(other => other.recruiter_id == some(id))
}

// For claims, this is the used size as README.md gives it.
pub spec fn size_used_for(person: Interview, interviews: [Interview], median: Int) -> Int {
  claim result >= 1

  recruiter = if interviews.any(other => person.recruiter_id == some(other.id)) { 1 } else { 0 }
  stated = if person.network_size is some(size) { Int(size) } else { median }
  max(max(max(stated, recruits_of(person.id, interviews) + recruiter), (median + 4) / 5), 1)
}
