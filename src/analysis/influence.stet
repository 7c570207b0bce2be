// Finds which seed dominates a result, by working it out again without each one's tree. It counts
// people, and estimate.stet does the same by weight.
import json { Json }
import ./leave_out { Effect }
import ./sample { Observation }
import ./shares { Share, shares_of }

pub data Contribution {
  seed_id: Int,
  counts: List<Size>,
  share_of_answers: Share,

  // The result without this tree, and how far that is from the whole sample's. They're none if no
  // other tree has an answer.
  shares_without: List<Share>?,
  shift: Share?,
}

pub Contribution is Json { writes_null = true }

pub data Influence {
  choices: List<Text>,
  counts: List<Size>,
  shares: List<Share>?,
  dominant_seed_id: Int?,
  trees: List<Contribution>,  // Only those that have answers.
}

pub Influence is Json { writes_null = true }

pub fn compare_trees(choices: [Text], observations: [Observation]) -> Influence {
  // The verdict follows from the numbers that are shown beside it.
  claim (result.dominant_seed_id is not none) == result.trees.any(
    tree => tree.counts.sum() * 2 > observations.size or (tree.shift else 0) > 0.05
  )

  claim every seed_id: Int {
    if observations.count(each => each.seed_id == seed_id) * 2 > observations.size {
      result.dominant_seed_id is not none
    }
  }

  claim result.counts == sample.tally(choices.size, observations)
  claim result.shares == if observations.is_empty() { none } else { some(shares_of(result.counts)) }

  counts = sample.tally(choices.size, observations)
  by_seed = sample.tally_by(choices.size, observations, each => each.seed_id)
  trees = by_seed.map(((seed_id, own)) => contribution(seed_id, own, counts))
  Influence {
    choices,
    shares: if observations.is_empty() { none } else { shares_of(counts) },
    counts,
    dominant_seed_id: dominant_seed(trees, observations.size),
    trees,
  }
}

fn contribution(seed_id: Int, counts: [Size], whole_counts: [Size]) -> Contribution {
  claim result.seed_id == seed_id and result.counts == counts

  Effect { share_of_whole, shares_without, shift } = leave_out.effect(counts, whole_counts)
  Contribution { seed_id, counts, share_of_answers: share_of_whole, shares_without, shift }
}

// A tree dominates if it gave most of the answers. Failing that, the one whose removal would move
// the result furthest does, if that's by more than the tolerance.
fn dominant_seed(trees: [Contribution], answers: Int) -> Int? {
  claim (result is not none)
    == trees.any(tree => tree.counts.sum() * 2 > answers or (tree.shift else 0) > 0.05)
  claim if result is some(seed_id) {
    any tree in trees {
      tree.seed_id == seed_id
        and (tree.counts.sum() * 2 > answers or every other in trees {
          other.counts.sum() * 2 <= answers and (other.shift else 0) <= (tree.shift else 0)
        })
    }
  }

  if trees.first_where(tree => tree.counts.sum() * 2 > answers) is some(majority) {
    return majority.seed_id
  }

  trees[try leave_out.furthest(trees.map(tree => tree.shift))].seed_id
}
