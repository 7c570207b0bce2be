// Judges whether a survey has spread beyond the circles of the people it started with.
import json { Json }
import ../questionnaire { Question }
import ../quota { Percent }
import ./closed_groups { is_cut_off, shows_closed }
import ./estimate
import ./findings { Finding, answers_to, gave_most_answers, is_about }
import ./homophily { pairs_in }
import ./oversized_trees { tree_size }
import ./sample { Interview }
import ./shares { Share, share }
import ./weights

// A seed's circle is their friends, and their friends' friends.
const last_generation_in_circle = 2

// With fewer pairs than this, a question says too little about whether its groups mix.
const min_pairs = 20

pub type Concern =
  | near_seeds      // Under half of the sample is outside the seeds' circles.
  | oversized_tree  // A tree has more than its permitted share of the sample so far.
  | unsettled       // A result is still moving from one generation to the next.
  | dominated       // A result depends on one seed, by count or by weight.
  | closed_groups   // People, or one group of them, mostly invite those who answer as they do.
  | few_pairs       // Too few recruiters and recruits both answered to show whether groups mix.

pub data Spread {
  has_spread: Bool,
  concerns: List<Concern>,
  sample_size: Int,
  share_beyond_circles: Share?,
  oversized_trees: List<Int>,
  questions: List<Finding>,
}

pub Spread is Json { writes_null = true }

pub fn judge(questions: [Question], interviews: [Interview], max_tree_percent: Percent) -> Spread {
  require not questions.is_empty()  // Every study has one.

  beyond = interviews.count(interview => interview.generation > last_generation_in_circle)
  oversized = oversized_trees.find(interviews, max_tree_percent)
  all_findings = findings.gather(questions, interviews)
  relevant = relevant_among(all_findings)

  concerns = Concern.all.filter(concern => match concern {
    :near_seeds => beyond == 0 or beyond * 2 < interviews.size
    :oversized_tree => not oversized.is_empty()
    :unsettled => relevant.any(finding => finding.settled_at is none)
    :dominated => relevant.any(finding => finding.is_dominated())
    :closed_groups => relevant.any(finding => finding.has_closed_groups())
    :few_pairs => relevant.any(finding => finding.pairs < min_pairs)
  })

  Spread {
    has_spread: concerns.is_empty(),
    concerns,
    sample_size: interviews.size,
    share_beyond_circles: share(beyond, interviews.size),
    oversized_trees: oversized,
    questions: all_findings,
  }
}

// A question can't be removed, so one that everyone skips mustn't hold the others back.
fn relevant_among(all_findings: [Finding]) -> List<Finding> {
  has_answers = all_findings.any(finding => finding.answered > 0)
  all_findings.filter(finding => finding.answered > 0 or not has_answers)
}

// ## What's promised of the verdict
// The numbers are written out as README.md has them, so that a changed constant is noticed.

pub proof fn each_question_is_judged_by_its_own_answers(
  questions: [Question],
  interviews: [Interview],
  percent: Percent,
) {
  require not questions.is_empty() and judge(questions, interviews, percent) returns _

  spec verdict = judge(questions, interviews, percent)

  claim verdict.questions.size == questions.size
  claim every at in 0..questions.size {
    is_about(verdict.questions[at], questions[at], at, interviews)
  }
}

pub proof fn each_concern_follows_its_rule(
  questions: [Question],
  interviews: [Interview],
  percent: Percent,
) {
  require not questions.is_empty() and judge(questions, interviews, percent) returns _

  spec verdict = judge(questions, interviews, percent)
  spec found = verdict.questions

  claim verdict.has_spread == verdict.concerns.is_empty()
  claim verdict.concerns.has(:near_seeds)
    == (interviews.is_empty()
      or interviews.count(each => each.generation >= 3) * 2 < interviews.size)
  claim verdict.concerns.has(:oversized_tree) == (verdict.oversized_trees.size > 0)
  claim every seed_id: Int {
    verdict.oversized_trees.has(seed_id)
      == (tree_size(interviews, seed_id) * 100 > percent * interviews.size)
  }

  // One question is enough to hold a survey back, if it's relevant.
  claim verdict.concerns.has(:unsettled)
    == found.any(each => is_relevant(each, found) and each.settled_at is none)
  claim verdict.concerns.has(:dominated) == found.any(
    each => is_relevant(each, found)
      and (each.dominant_seed_id is not none or each.weighted_dominant_seed_id is not none)
  )
  claim verdict.concerns.has(:closed_groups) == found.any(
    each => is_relevant(each, found)
      and ((each.homophily else 0) > 0.7 or each.closed_choices.size > 0)
  )
  claim verdict.concerns.has(:few_pairs)
    == found.any(each => is_relevant(each, found) and each.pairs < 20)
}

// A question is relevant if someone in the sample answered it, or if nobody answered any.
spec fn is_relevant(finding: Finding, all_findings: [Finding]) -> Bool {
  finding.answered >= 1 or every other in all_findings { other.answered == 0 }
}

// Finding nothing wrong isn't enough. It takes answers, and pairs that could show a closed group.
pub proof fn spreading_takes_answers_and_pairs(
  questions: [Question],
  interviews: [Interview],
  percent: Percent,
) {
  require not questions.is_empty() and judge(questions, interviews, percent) returns _

  spec verdict = judge(questions, interviews, percent)

  claim if verdict.has_spread {
    any at in 0..questions.size { answers_to(interviews, at) > 0 }
  }

  claim every at in 0..questions.size {
    if verdict.has_spread and answers_to(interviews, at) > 0 {
      pairs_in(sample.observe(interviews, at)) >= 20
        and interviews.count(each => sample.is_paired(each, interviews, at)) >= 20
    }
  }
}

pub proof fn one_seed_is_never_passed_off_as_spread(
  questions: [Question],
  interviews: [Interview],
  percent: Percent,
) {
  require not questions.is_empty() and judge(questions, interviews, percent) returns _

  spec verdict = judge(questions, interviews, percent)

  // No tree gave most of a question's answers.
  claim every at in 0..questions.size {
    every seed_id: Int {
      not (verdict.has_spread and gave_most_answers(interviews, seed_id, at))
    }
  }

  // No estimate shows a tree with over half of the weight.
  claim if weights.assign(interviews) is some(weighting) {
    every at in 0..questions.size {
      every tree in estimate.make(questions[at].labels(), at, interviews, weighting).trees {
        not (verdict.has_spread and tree.share_of_weight > 0.5)
      }
    }
  }

  // Nor, going by the weights themselves, does a tree have enough to be shown that way.
  claim if weights.assign(interviews) is some(weighting) {
    every at in 0..questions.size {
      every seed_id: Int {
        not (verdict.has_spread
          and estimate.has_most_weight(interviews, at, weighting.weights, seed_id))
      }
    }
  }
}

pub proof fn a_closed_group_is_never_passed_off_as_spread(
  questions: [Question],
  interviews: [Interview],
  percent: Percent,
) {
  require not questions.is_empty() and judge(questions, interviews, percent) returns _

  spec verdict = judge(questions, interviews, percent)

  // No homophily report shows a closed group.
  claim every at in 0..questions.size {
    report = homophily.measure(questions[at].labels(), sample.observe(interviews, at))
    every choice in 0..report.groups.size {
      not (verdict.has_spread and shows_closed(report, choice))
    }
  }

  // Nor, going by the pairs themselves, does a group's share only come from its seeds.
  claim every at in 0..questions.size {
    every choice in 0..questions[at].choices.size {
      not (verdict.has_spread and is_cut_off(sample.observe(interviews, at), choice))
    }
  }

  // This holds even of a question that isn't relevant, since it has no answers.
  prove every at in 0..questions.size {
    if verdict.has_spread { verdict.questions[at].closed_choices.is_empty() }
  }
}
