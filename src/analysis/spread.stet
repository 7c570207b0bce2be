// Judges whether a survey has spread beyond the circles of the people it started with.
import json { Json }
import ../questionnaire { Question }
import ../quota { Percent }
import ./closed_groups { closed_among, is_cut_off, shows_closed }
import ./estimate
import ./generations
import ./homophily { pairs_in }
import ./influence
import ./oversized_trees { tree_size }
import ./sample { Interview }
import ./shares { Share, share }
import ./weights { Weighting }

// A seed's circle is their friends, and their friends' friends.
const last_generation_in_circle = 2

// With fewer pairs than this, a question says too little about whether its groups mix.
const min_pairs = 20

pub type Concern =
  | near_seeds      // Under half of the sample is outside the seeds' circles.
  | oversized_tree  // A tree has more than its permitted share of the sample so far.
  | unsettled       // A result is still moving from one generation to the next.
  | dominated       // A result depends on one seed, by count or by weight.
  | closed_groups   // People, or one group of them, mostly invite those who answer as they do.
  | few_pairs       // Too few recruiters and recruits both answered to show whether groups mix.

pub data Finding {
  key: Text,
  answered: Int,
  pairs: Int,
  settled_at: Int?,
  dominant_seed_id: Int?,
  weighted_dominant_seed_id: Int?,  // The estimate's, or none if there are no network sizes.
  homophily: Share?,
  closed_choices: List<Text>,
}

pub Finding is Json { writes_null = true }

pub data Spread {
  has_spread: Bool,
  concerns: List<Concern>,
  sample_size: Int,
  share_beyond_circles: Share?,
  oversized_trees: List<Int>,
  questions: List<Finding>,
}

pub Spread is Json { writes_null = true }

pub fn judge(questions: [Question], interviews: [Interview], max_tree_percent: Percent) -> Spread {
  require not questions.is_empty()  // Every study has one.

  // Each question is judged by its own answers.
  claim result.questions.size == questions.size
  claim every at in 0..questions.size {
    is_about(result.questions[at], questions[at], at, interviews)
  }

  // The numbers are written out as README.md has them, so that a changed constant is noticed.
  claim result.concerns.has(:near_seeds)
    == (interviews.is_empty()
      or interviews.count(each => each.generation >= 3) * 2 < interviews.size)
  claim result.concerns.has(:oversized_tree) == (result.oversized_trees.size > 0)
  claim every seed_id: Int {
    result.oversized_trees.has(seed_id)
      == (tree_size(interviews, seed_id) * 100 > max_tree_percent * interviews.size)
  }

  // One question is enough to hold a survey back, if it counts.
  claim result.concerns.has(:unsettled)
    == result.questions.any(each => counts(each, result.questions) and each.settled_at is none)
  claim result.concerns.has(:dominated) == result.questions.any(
    each => counts(each, result.questions)
      and (each.dominant_seed_id is not none or each.weighted_dominant_seed_id is not none)
  )
  claim result.concerns.has(:closed_groups) == result.questions.any(
    each => counts(each, result.questions)
      and ((each.homophily else 0) > 0.7 or each.closed_choices.size > 0)
  )
  claim result.concerns.has(:few_pairs)
    == result.questions.any(each => counts(each, result.questions) and each.pairs < 20)
  claim result.has_spread == result.concerns.is_empty()

  // Finding nothing wrong isn't enough. It takes answers, and pairs that could show a closed group.
  claim if result.has_spread {
    any at in 0..questions.size { answers_to(interviews, at) > 0 }
  }

  claim every at in 0..questions.size {
    if result.has_spread and answers_to(interviews, at) > 0 {
      pairs_in(sample.observe(interviews, at)) >= 20
        and interviews.count(each => sample.is_paired(each, interviews, at)) >= 20
    }
  }

  // A result that mostly came from one starting person is never passed off as having spread.
  claim every at in 0..questions.size {
    every seed_id: Int {
      not (result.has_spread and gave_most_answers(interviews, seed_id, at))
    }
  }

  // Nor is one whose estimate shows a tree with over half of the weight.
  claim if weights.assign(interviews) is some(weighting) {
    every at in 0..questions.size {
      every tree in estimate.make(questions[at].labels(), at, interviews, weighting).trees {
        not (result.has_spread and tree.share_of_weight > 0.5)
      }
    }
  }

  // Nor, going by the weights themselves, is one in which a tree has enough to be shown that way.
  claim if weights.assign(interviews) is some(weighting) {
    every at in 0..questions.size {
      every seed_id: Int {
        not (result.has_spread
          and estimate.has_most_weight(interviews, at, weighting.weights, seed_id))
      }
    }
  }

  // Nor is one whose homophily report shows a closed group.
  claim every at in 0..questions.size {
    report = homophily.measure(questions[at].labels(), sample.observe(interviews, at))
    every choice in 0..report.groups.size {
      not (result.has_spread and shows_closed(report, choice))
    }
  }

  // Nor is one in which a group's share only comes from its seeds, going by the pairs themselves.
  claim every at in 0..questions.size {
    every choice in 0..questions[at].choices.size {
      not (result.has_spread and is_cut_off(sample.observe(interviews, at), choice))
    }
  }

  beyond = interviews.count(interview => interview.generation > last_generation_in_circle)
  oversized = oversized_trees.find(interviews, max_tree_percent)
  weighting = weights.assign(interviews)
  findings = List.filled_by(questions.size, at => examine(questions[at], at, interviews, weighting))

  // The findings show what the claims above rule out.
  prove if weighting is some(found) {
    every at in 0..questions.size {
      every seed_id: Int {
        if estimate.has_most_weight(interviews, at, found.weights, seed_id) {
          findings[at].weighted_dominant_seed_id is not none
        }
      }
    }
  }

  prove every at in 0..questions.size {
    report = homophily.measure(questions[at].labels(), sample.observe(interviews, at))
    every choice in 0..report.groups.size {
      if shows_closed(report, choice) { findings[at].closed_choices.size > 0 }
    }
  }

  // A question can't be removed, so one that everyone skips mustn't hold the others back.
  has_answers = findings.any(finding => finding.answered > 0)
  counted = findings.filter(finding => finding.answered > 0 or not has_answers)

  concerns = Concern.all.filter(concern => match concern {
    :near_seeds => beyond == 0 or beyond * 2 < interviews.size
    :oversized_tree => not oversized.is_empty()
    :unsettled => counted.any(finding => finding.settled_at is none)
    :dominated => counted.any(
      finding => finding.dominant_seed_id is not none
        or finding.weighted_dominant_seed_id is not none
    )
    :closed_groups => counted.any(
      finding => closed_groups.is_high(finding.homophily) or not finding.closed_choices.is_empty()
    )
    :few_pairs => counted.any(finding => finding.pairs < min_pairs)
  })

  // This holds even of a question that wasn't counted, since it has no answers.
  prove every at in 0..questions.size {
    if concerns.is_empty() {
      findings[at].weighted_dominant_seed_id is none and findings[at].closed_choices.is_empty()
    }
  }

  Spread {
    has_spread: concerns.is_empty(),
    concerns,
    sample_size: interviews.size,
    share_beyond_circles: share(beyond, interviews.size),
    oversized_trees: oversized,
    questions: findings,
  }
}

// A question counts if someone in the sample answered it, or if nobody answered any.
spec fn counts(finding: Finding, findings: [Finding]) -> Bool {
  finding.answered >= 1 or every other in findings { other.answered == 0 }
}

fn examine(
  question: Question,
  at: Size,
  interviews: [Interview],
  weighting: Weighting?,
) -> Finding {
  claim every seed_id: Int {
    if gave_most_answers(interviews, seed_id, at) { result.dominant_seed_id is not none }
  }

  claim every choice in 0..question.choices.size {
    if is_cut_off(sample.observe(interviews, at), choice) { result.closed_choices.size > 0 }
  }

  // Leaving out a question that nobody answered hides neither of these.
  claim if result.answered == 0 {
    result.weighted_dominant_seed_id is none and result.closed_choices.is_empty()
  }

  (choices, observations) = (question.labels(), sample.observe(interviews, at))
  mixing = homophily.measure(choices, observations)
  prove every choice in 0..choices.size {
    if is_cut_off(observations, choice) { shows_closed(mixing, choice) }
  }

  Finding {
    key: question.key,
    answered: observations.size,
    pairs: mixing.overall.pairs,
    settled_at: generations.track(choices, observations).settled_at,
    dominant_seed_id: influence.compare_trees(choices, observations).dominant_seed_id,
    weighted_dominant_seed_id: if weighting is some(found) {
      estimate.make(choices, at, interviews, found).dominant_seed_id
    } else {
      none
    },
    homophily: mixing.overall.index,
    closed_choices: closed_groups.find(mixing),
  }
}

spec fn answers_to(interviews: [Interview], at: Size) -> Int {
  interviews.count(each => each.has_answered(at))
}

spec fn gave_most_answers(interviews: [Interview], seed_id: Int, at: Size) -> Bool {
  interviews.count(each => each.seed_id == seed_id and each.has_answered(at)) * 2
    > interviews.count(each => each.has_answered(at))
}

// The finding says what this question's own reports do.
spec fn is_about(finding: Finding, question: Question, at: Size, interviews: [Interview]) -> Bool {
  (choices, observations) = (question.labels(), sample.observe(interviews, at))
  finding.key == question.key
    and finding.answered == answers_to(interviews, at)
    and finding.pairs == homophily.measure(choices, observations).overall.pairs
    and finding.settled_at == generations.track(choices, observations).settled_at
    and finding.dominant_seed_id == influence.compare_trees(choices, observations).dominant_seed_id
    and finding.weighted_dominant_seed_id == match weights.assign(interviews) {
      some(weighting) => estimate.make(choices, at, interviews, weighting).dominant_seed_id
      none => none
    }
    and finding.homophily == homophily.measure(choices, observations).overall.index
    and finding.closed_choices
      == closed_among(homophily.measure(choices, observations), choices.size)
}
