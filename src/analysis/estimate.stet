// Estimates what the whole audience would answer, by giving each answer its respondent's weight.
import json { Json }
import ./influence { Contribution }
import ./sample { Interview }
import ./shares { Share, shares_of }
import ./weights { Weighting }

// These are as in the influence report, but by weight.
pub data WeightedTree {
  seed_id: Int,
  share_of_weight: Share,
  shares_without: List<Share>?,
  shift: Share?,
}

pub WeightedTree is Json { writes_null = true }

pub data Estimate {
  choices: List<Text>,
  counts: List<Size>,
  median_network_size: Int,
  missing_sizes: Int,  // Among those who answered.
  shares: List<Share>?,
  dominant_seed_id: Int?,
  trees: List<WeightedTree>,  // Only those that have answers.
}

pub Estimate is Json { writes_null = true }

data WeightedAnswer { seed_id: Int, choice: Size, weight: Size }

// Returns the estimate for the question at position `at`. The weighting is that of `interviews`.
pub fn make(choices: [Text], at: Size, interviews: [Interview], weighting: Weighting) -> Estimate {
  answers = weighted_answers(interviews, at, weighting.weights)
  whole = add_up(choices.size, answers)
  trees = contributions(answers, whole)
  Estimate {
    choices,
    counts: count_choices(choices.size, answers),
    median_network_size: weighting.median,
    missing_sizes: interviews.count(
      each => each.answers[at] is not none and each.network_size is none
    ),
    shares: if answers.is_empty() { none } else { shares_of(whole) },
    dominant_seed_id: dominant_seed(trees),
    trees: trees.map(tree => WeightedTree {
      seed_id: tree.seed_id,
      share_of_weight: tree.share_of_answers,
      shares_without: tree.shares_without,
      shift: tree.shift,
    }),
  }
}

fn weighted_answers(interviews: [Interview], at: Size, weights: [Size]) -> List<WeightedAnswer> {
  var answers = List<WeightedAnswer>()
  for person, interview in interviews {
    if interview.answers[at] is some(choice) {
      answers.push(WeightedAnswer { seed_id: interview.seed_id, choice, weight: weights[person] })
    }
  }

  answers
}

fn count_choices(choices: Size, answers: [WeightedAnswer]) -> List<Size> {
  var counts = List.filled(choices, Size(0))
  for answer in answers { counts[answer.choice] += 1 }
  counts
}

// Returns the total weight of each of the `choices`.
fn add_up(choices: Size, answers: [WeightedAnswer]) -> List<Size> {
  var totals = List.filled(choices, Size(0))
  for answer in answers { totals[answer.choice] += answer.weight }
  totals
}

// Compares the trees as the influence report does, with weights in place of its counts.
fn contributions(answers: [WeightedAnswer], whole: [Size]) -> List<Contribution> {
  answers
    .group_by(answer => answer.seed_id)
    .map((seed_id, own) => influence.contribution(seed_id, add_up(whole.size, own), whole))
    .sorted_by(tree => tree.seed_id)
}

// Unlike in the influence report, a majority is judged by the share that's shown.
fn dominant_seed(trees: [Contribution]) -> Int? {
  trees.first_where(tree => tree.share_of_answers > 0.5)?.seed_id
    else influence.furthest_shifting(trees)
}
