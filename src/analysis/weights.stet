// People who know more people get invited more often, so each counts for less in an estimate.
import ../questionnaire { NetworkSize }
import ./sample { Interview }

// A weight is in billionths, so that this is 1.
const whole_weight = 1_000_000_000

// `weights` has an item for each interview, in order.
pub data Weighting { median: NetworkSize, weights: List<Size> }

// Weighs everyone in the sample, whatever they answered. It's none if nobody gave a network size.
pub fn assign(interviews: [Interview]) -> Weighting? {
  median = try median_size(interviews)
  ids = Set.of(interviews.map(person => person.id))
  recruits = count_recruits(interviews)
  weights = interviews.map(person => {
    has_recruiter = person.recruiter_id is some(id) and ids.has(id)
    contacts = (recruits.get(person.id) else 0) + if has_recruiter { 1 } else { 0 }
    Size(whole_weight / used_size(person.network_size, contacts, median))
  })

  Weighting { median, weights }
}

// The middle one of the sizes that were given, or the lower of the two middle ones.
fn median_size(interviews: [Interview]) -> NetworkSize? {
  sizes = interviews.filter_map(person => person.network_size).sorted()
  if sizes.is_empty() { none } else { sizes[(sizes.size - 1) / 2] }
}

// How many people in the sample each recruiter brought, by the recruiter's id.
fn count_recruits(interviews: [Interview]) -> Map<Int, Int> {
  var recruits = Map<Int, Int>()
  for person in interviews {
    if person.recruiter_id is some(id) { recruits.increment(id) }
  }

  recruits
}

// People skip the question or understate it. They know at least their `contacts` in the sample.
fn used_size(given: NetworkSize?, contacts: Int, median: NetworkSize) -> Int {
  max(max(given else median, contacts), max(median.ceil_div(5), 1))
}
