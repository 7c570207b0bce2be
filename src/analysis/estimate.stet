// Estimates what the whole audience would answer, by giving each answer its respondent's weight.
import json { Json }
import ./influence
import ./leave_out { Effect }
import ./sample { HasChoice, Interview, times_chosen }
import ./shares { Share, is_nearest, only_one_is_nearest, scaling_keeps_share, shares_of }
import ./weights { Weight, Weighting }

// These are as in the influence report, but by weight.
pub data WeightedTree {
  seed_id: Int,
  share_of_weight: Share,
  shares_without: List<Share>?,
  shift: Share?,
}

pub WeightedTree is Json { writes_null = true }

pub data Estimate {
  choices: List<Text>,
  counts: List<Size>,  // Of people, whatever they weigh.
  median_network_size: Int,
  missing_sizes: Int,  // Among those who answered.
  shares: List<Share>?,
  margins: List<Share>?,  // None unless there are two trees to compare.
  dominant_seed_id: Int?,
  trees: List<WeightedTree>,  // Only those that have answers.
}

pub Estimate is Json { writes_null = true }

data WeightedAnswer { seed_id: Int, choice: Size, weight: Weight }

WeightedAnswer is HasChoice {
  fn chosen(self) -> Size { @choice }
}

// Returns the estimate for the question at position `at`. The weighting is that of `interviews`.
pub fn make(choices: [Text], at: Size, interviews: [Interview], weighting: Weighting) -> Estimate {
  // The verdict follows from the numbers that are shown beside it.
  claim (result.dominant_seed_id is not none)
    == result.trees.any(tree => tree.share_of_weight > 0.5 or (tree.shift else 0) > 0.05)

  // And it follows from the weights themselves.
  claim every seed_id: Int {
    if has_most_weight(interviews, at, weighting.weights, seed_id) {
      result.dominant_seed_id is not none
    }
  }

  claim if interviews.count(each => each.has_answered(at)) == 0 { result.trees.is_empty() }

  // Each answer is counted once, and equal weights make no difference.
  claim result.counts.size == choices.size and every choice in 0..choices.size {
    result.counts[choice] == times_chosen(interviews, at, choice)
  }

  claim (result.shares is none) == (result.counts.sum() == 0)
  claim if result.shares is some(shares) { shares.size == choices.size }
  claim if result.shares is some(shares) and are_equal(weighting.weights) {
    every choice, count in result.counts { is_nearest(shares[choice], count, result.counts.sum()) }
  }

  answers = weighted_answers(interviews, at, weighting.weights)
  counts = sample.tally(choices.size, answers)
  whole_weights = add_up(choices.size, answers)
  trees = weighted_trees(answers, whole_weights)
  prove every seed_id: Int {
    if tree_weight(answers, seed_id) > 0 { answers.any(each => each.seed_id == seed_id) }
  }

  shares = if answers.is_empty() { none } else { some(shares_of(whole_weights)) }

  // A weight that everyone has is a factor of each part and of the whole, so it cancels out.
  proof if shares is some(found) and are_equal(weighting.weights) {
    weight = answers[0].weight
    prove answers.all(each => each.weight == weight)
    prove every choice, count in counts { is_nearest(found[choice], count, answers.size) } by {
      scaling_keeps_share(found[choice], count, answers.size, weight)
    }
  }

  Estimate {
    choices,
    counts,
    median_network_size: weighting.median,
    missing_sizes: interviews.count(
      each => each.answers[at] is not none and each.network_size is none
    ),
    shares,
    margins: if trees.size < 2 { none } else { margins(trees, shares_of(whole_weights)) },
    dominant_seed_id: dominant_seed(trees),
    trees,
  }
}

fn weighted_answers(interviews: [Interview], at: Size, weights: [Weight]) -> List<WeightedAnswer> {
  claim result.size == interviews.count(each => each.has_answered(at))
  claim result.sum(each => each.weight) == weight_in(interviews, at, weights, none)
  claim every seed_id: Int {
    tree_weight(result, seed_id) == weight_in(interviews, at, weights, seed_id)
  }

  claim every answer in result { weights.has(answer.weight) }
  claim every choice: Int {
    result.count(each => each.choice == choice) == times_chosen(interviews, at, choice)
  }

  var answers = List<WeightedAnswer>()
  for person, interview in interviews {
    if interview.answers[at] is some(choice) {
      answers.push(WeightedAnswer { seed_id: interview.seed_id, choice, weight: weights[person] })
    }
  }

  answers
}

// Returns the total weight of each of the `choices`.
fn add_up(choices: Size, answers: [WeightedAnswer]) -> List<Weight> {
  claim result.size == choices and result.sum() == answers.sum(each => each.weight)
  claim every choice in 0..choices {
    result[choice] == answers.sum(each => if each.choice == choice { Int(each.weight) } else { 0 })
  }

  claim every weight: Int {
    if answers.all(each => each.weight == weight) {
      result.sum() == answers.size * weight and every choice in 0..choices {
        result[choice] == answers.count(each => each.choice == choice) * weight
      }
    }
  }

  var totals = List<Weight>.filled(choices, 0)
  for answer in answers { totals[answer.choice] += answer.weight }
  totals
}

fn weighted_trees(answers: [WeightedAnswer], whole_weights: [Weight]) -> List<WeightedTree> {
  claim if answers.is_empty() { result.is_empty() }
  claim every answer in answers { result.any(tree => tree.seed_id == answer.seed_id) }
  claim every tree in result {
    if tree_weight(answers, tree.seed_id) * 100_000 > whole_weights.sum() * 50_005 {
      tree.share_of_weight > 0.5
    }
  }

  answers
    .group_by(answer => answer.seed_id)
    .map((seed_id, own) => weighted_tree(seed_id, add_up(whole_weights.size, own), whole_weights))
    .sorted_by(tree => tree.seed_id)
}

fn weighted_tree(seed_id: Int, own_weights: [Weight], whole_weights: [Weight]) -> WeightedTree {
  Effect { share_of_whole, shares_without, shift } = leave_out.effect(own_weights, whole_weights)
  WeightedTree { seed_id, share_of_weight: share_of_whole, shares_without, shift }
}

// Unlike in the influence report, a majority is judged by the share that's shown.
fn dominant_seed(trees: [WeightedTree]) -> Int? {
  claim (result is not none)
    == trees.any(tree => tree.share_of_weight > 0.5 or (tree.shift else 0) > 0.05)

  if trees.first_where(tree => tree.share_of_weight > 0.5) is some(majority) {
    return majority.seed_id
  }

  trees[try leave_out.furthest(trees.map(tree => tree.shift))].seed_id
}

// A choice's margin grows with how far leaving out each tree moves its share.
fn margins(trees: [WeightedTree], shares: [Share]) -> List<Share> {
  List.filled_by(shares.size, choice => margin(trees.sum(tree => {
    without = tree.shares_without else panic("another tree has answers")
    (without[choice] - shares[choice]).units.pow(2)
  })))
}

// Returns twice the square root of a sum of `squares` of ten-thousandths, rounded up, and at
// most 1. Doubling under the root leaves only one thing to round.
fn margin(squares: Int) -> Share {
  claim result <= 1 and (result == 1 or result.units * result.units >= 4 * squares)
  claim result == 0 or (result > 0 and (result.units - 1) * (result.units - 1) < 4 * squares)

  root = (4 * squares).isqrt()
  min(Share.units(if root * root < 4 * squares { root + 1 } else { root }), 1)
}

// A share has to be over 0.50005 to be shown as over 0.5.
pub spec fn has_most_weight(
  interviews: [Interview],
  at: Size,
  weights: [Weight],
  seed_id: Int,
) -> Bool {
  weight_in(interviews, at, weights, seed_id) * 100_000
    > weight_in(interviews, at, weights, none) * 50_005
}

// The weight of those who answered, in one tree or in all of them.
spec fn weight_in(interviews: [Interview], at: Size, weights: [Weight], seed_id: Int?) -> Int {
  if interviews.is_empty() { return 0 }
  last = interviews.size - 1
  is_included = interviews[last].has_answered(at)
    and (seed_id else interviews[last].seed_id) == interviews[last].seed_id
  weight_in(interviews[..last], at, weights, seed_id)
    + if is_included { Int(weights.get(last) else 0) } else { 0 }
}

spec fn tree_weight(answers: [WeightedAnswer], seed_id: Int) -> Int {
  answers.filter(each => each.seed_id == seed_id).sum(each => each.weight)
}

spec fn are_equal(weights: [Weight]) -> Bool {
  every weight in weights { weight == weights[0] }
}

// When everyone has the same used size, the estimate's shares are exactly the influence report's.
pub proof fn equal_sizes_change_nothing(
  choices: [Text],
  at: Size,
  interviews: [Interview],
  used: Int,
) {
  claim if weights.assign(interviews) returns some(weighting)
      and interviews.all(each => weights.size_used_for(each, interviews, weighting.median) == used)
      and make(choices, at, interviews, weighting) returns weighted
      and sample.observe(interviews, at) returns observations
      and influence.compare_trees(choices, observations) returns plain {
    weighted.shares == plain.shares
  }

  if weights.assign(interviews) returns some(weighting)
      and interviews.all(each => weights.size_used_for(each, interviews, weighting.median) == used)
      and make(choices, at, interviews, weighting) returns weighted
      and sample.observe(interviews, at) returns observations
      and influence.compare_trees(choices, observations) returns plain {
    prove weighting.weights.all(each => each == 1_000_000_000 / used)
    prove are_equal(weighting.weights)
    prove weighted.counts == plain.counts
    if weighted.shares is some(own) and plain.shares is some(others) {
      prove every choice in 0..choices.size { own[choice] == others[choice] } by {
        only_one_is_nearest(own[choice], others[choice], plain.counts[choice], plain.counts.sum())
      }

      prove own.size == others.size
      prove own == others
    }

    prove (weighted.shares is none) == (plain.shares is none)
    prove weighted.shares == plain.shares
  }
}
