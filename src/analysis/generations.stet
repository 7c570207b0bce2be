// Tracks how a result changes as each generation joins the sample.
import json { Json }
import ./sample { Observation }
import ./shares { Share, distance, shares_of, tolerance }

// Each list has an item for each choice.
pub data Generation is Json {
  generation: Int,
  counts: List<Size>,
  shares: List<Share>,
  cumulative_shares: List<Share>,  // Of this generation and all before it.
  gap: Share,                      // How far those are from the whole sample's.
}

pub data Trend {
  choices: List<Text>,
  generations: List<Generation>,  // Only those that have answers.
  settled_at: Int?,
}

pub Trend is Json { writes_null = true }

pub fn track(choices: [Text], observations: [Observation]) -> Trend {
  // The verdict follows from the numbers that are shown beside it.
  claim (result.settled_at is none)
    == every at in 0..result.generations.size { not is_settled_from(result.generations, at) }

  if observations.is_empty() { return Trend { choices, generations: [], settled_at: none } }

  whole = shares_of(sample.tally(choices.size, observations))
  var so_far = List.filled(choices.size, 0), generations = List<Generation>()
  for (generation, counts) in sample.tally_by(choices.size, observations, each => each.generation) {
    for choice, count in counts { so_far[choice] += count }
    cumulative_shares = shares_of(so_far)
    gap = distance(cumulative_shares, whole)
    generations.push(Generation {
      generation,
      shares: shares_of(counts),
      counts,
      cumulative_shares,
      gap,
    })
  }

  Trend { choices, settled_at: settled_at(generations), generations }
}

// Returns the generation from which the result has stayed close to what it is now. The last
// generation always agrees with the whole, and a few stragglers can't move it. So this is none
// unless a quarter of the answers came later, and had the chance to change it.
fn settled_at(generations: [Generation]) -> Int? {
  // It's the earliest generation that qualifies, if any does.
  claim match result {
    some(settled) => any at in 0..generations.size {
      generations[at].generation == settled
        and is_settled_from(generations, at)
        and every earlier in 0..at { not is_settled_from(generations, earlier) }
    }
    none => every at in 0..generations.size { not is_settled_from(generations, at) }
  }

  first = (generations.find_last_where(each => each.gap > tolerance) else -1) + 1
  later = answers_in(generations[first + 1..])
  if later * 4 >= answers_in(generations) { generations[first].generation } else { none }
}

spec fn is_settled_from(generations: [Generation], at: Int) -> Bool {
  0 <= at < generations.size
    and every later in at..generations.size { generations[later].gap <= 0.05 }
    and generations[at + 1..].sum(each => each.counts.sum()) * 4
      >= generations.sum(each => each.counts.sum())
}

fn answers_in(generations: [Generation]) -> Int { generations.sum(each => each.counts.sum()) }
