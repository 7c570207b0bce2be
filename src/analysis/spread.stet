// Judges whether a survey has spread beyond the circles of the people it started with.
import json { Json }
import ../questionnaire { Question }
import ../quota { Percent }
import ./estimate
import ./generations
import ./homophily { Homophily, pairs_from, pairs_in, pairs_into, pairs_within }
import ./influence
import ./sample { Interview, Observation }
import ./shares { Share, share }
import ./weights { Weighting }

// A seed's circle is their friends, and their friends' friends.
const last_generation_in_circle = 2

// Above this, recruitment hardly crosses from one group to another.
const max_homophily: Share = 0.7

// A group's own index only counts if chance would have brought it this many recruits with another
// answer. So a handful of pairs, or one rare answer, can't hold a survey back.
const min_crossings_by_chance = 10

// With fewer pairs than this, a question says too little about whether its groups mix.
const min_pairs = 20

pub type Concern =
  | near_seeds      // Under half of the sample is outside the seeds' circles.
  | oversized_tree  // A tree has more than its permitted share of the sample so far.
  | unsettled       // A result is still moving from one generation to the next.
  | dominated       // A result depends on one seed, by count or by weight.
  | closed_groups   // People, or one group of them, mostly invite those who answer as they do.
  | few_pairs       // Too few recruiters and recruits both answered to show whether groups mix.

pub data Finding {
  key: Text,
  answered: Int,
  pairs: Int,
  settled_at: Int?,
  dominant_seed_id: Int?,
  weighted_dominant_seed_id: Int?,  // The estimate's, or none if there are no network sizes.
  homophily: Share?,
  closed_choices: List<Text>,
}

pub Finding is Json { writes_null = true }

pub data Spread {
  has_spread: Bool,
  concerns: List<Concern>,
  sample_size: Int,
  share_beyond_circles: Share?,
  oversized_trees: List<Int>,
  questions: List<Finding>,
}

pub Spread is Json { writes_null = true }

pub fn judge(questions: [Question], interviews: [Interview], max_tree_percent: Percent) -> Spread {
  require not questions.is_empty()  // Every study has one.

  // Each question is judged by its own answers.
  claim result.questions.size == questions.size
  claim every at in 0..questions.size {
    is_about(result.questions[at], questions[at], at, interviews)
  }

  // The numbers are written out as README.md has them, so that a changed constant is noticed.
  claim result.concerns.has(:near_seeds)
    == (interviews.is_empty()
      or interviews.count(each => each.generation >= 3) * 2 < interviews.size)
  claim result.concerns.has(:oversized_tree) == (result.oversized_trees.size > 0)
  claim every seed_id: Int {
    result.oversized_trees.has(seed_id)
      == (tree_size(interviews, seed_id) * 100 > max_tree_percent * interviews.size)
  }

  // One question is enough to hold a survey back, if it counts.
  claim result.concerns.has(:unsettled)
    == result.questions.any(each => counts(each, result.questions) and each.settled_at is none)
  claim result.concerns.has(:dominated) == result.questions.any(
    each => counts(each, result.questions)
      and (each.dominant_seed_id is not none or each.weighted_dominant_seed_id is not none)
  )
  claim result.concerns.has(:closed_groups) == result.questions.any(
    each => counts(each, result.questions)
      and ((each.homophily else 0) > 0.7 or each.closed_choices.size > 0)
  )
  claim result.concerns.has(:few_pairs)
    == result.questions.any(each => counts(each, result.questions) and each.pairs < 20)
  claim result.has_spread == result.concerns.is_empty()

  // Finding nothing wrong isn't enough. It takes answers, and pairs that could show a closed group.
  claim if result.has_spread {
    any at in 0..questions.size { answers_to(interviews, at) > 0 }
  }

  claim every at in 0..questions.size {
    if result.has_spread and answers_to(interviews, at) > 0 {
      pairs_in(sample.observe(interviews, at)) >= 20
        and interviews.count(each => sample.is_paired(each, interviews, at)) >= 20
    }
  }

  // A result that mostly came from one starting person is never passed off as having spread.
  claim every at in 0..questions.size {
    every seed_id: Int {
      not (result.has_spread and gave_most_answers(interviews, seed_id, at))
    }
  }

  // Nor is one whose estimate shows a tree with over half of the weight.
  claim if weights.assign(interviews) is some(weighting) {
    every at in 0..questions.size {
      every tree in estimate.make(questions[at].labels(), at, interviews, weighting).trees {
        not (result.has_spread and tree.share_of_weight > 0.5)
      }
    }
  }

  // Nor, going by the weights themselves, is one in which a tree has enough to be shown that way.
  claim if weights.assign(interviews) is some(weighting) {
    every at in 0..questions.size {
      every seed_id: Int {
        not (result.has_spread
          and estimate.has_most_weight(interviews, at, weighting.weights, seed_id))
      }
    }
  }

  // Nor is one whose homophily report shows a closed group.
  claim every at in 0..questions.size {
    report = homophily.measure(questions[at].labels(), sample.observe(interviews, at))
    every choice in 0..report.groups.size {
      not (result.has_spread and shows_closed(report, choice))
    }
  }

  // Nor is one in which a group's share only comes from its seeds, going by the pairs themselves.
  claim every at in 0..questions.size {
    every choice in 0..questions[at].choices.size {
      not (result.has_spread and is_cut_off(sample.observe(interviews, at), choice))
    }
  }

  beyond = interviews.count(interview => interview.generation > last_generation_in_circle)
  oversized_trees = oversized(interviews, max_tree_percent)
  weighting = weights.assign(interviews)
  findings = List.filled_by(questions.size, at => examine(questions[at], at, interviews, weighting))

  // The findings show what the claims above rule out.
  prove if weighting is some(found) {
    every at in 0..questions.size {
      every seed_id: Int {
        if estimate.has_most_weight(interviews, at, found.weights, seed_id) {
          findings[at].weighted_dominant_seed_id is not none
        }
      }
    }
  }

  prove every at in 0..questions.size {
    report = homophily.measure(questions[at].labels(), sample.observe(interviews, at))
    every choice in 0..report.groups.size {
      if shows_closed(report, choice) { findings[at].closed_choices.size > 0 }
    }
  }

  // A question can't be removed, so one that everyone skips mustn't hold the others back.
  has_answers = findings.any(finding => finding.answered > 0)
  counted = findings.filter(finding => finding.answered > 0 or not has_answers)

  concerns = Concern.all.filter(concern => match concern {
    :near_seeds => beyond == 0 or beyond * 2 < interviews.size
    :oversized_tree => not oversized_trees.is_empty()
    :unsettled => counted.any(finding => finding.settled_at is none)
    :dominated => counted.any(
      finding => finding.dominant_seed_id is not none
        or finding.weighted_dominant_seed_id is not none
    )
    :closed_groups =>
      counted.any(finding => is_high(finding.homophily) or not finding.closed_choices.is_empty())
    :few_pairs => counted.any(finding => finding.pairs < min_pairs)
  })

  // This holds even of a question that wasn't counted, since it has no answers.
  prove every at in 0..questions.size {
    if concerns.is_empty() {
      findings[at].weighted_dominant_seed_id is none and findings[at].closed_choices.is_empty()
    }
  }

  Spread {
    has_spread: concerns.is_empty(),
    concerns,
    sample_size: interviews.size,
    share_beyond_circles: share(beyond, interviews.size),
    oversized_trees,
    questions: findings,
  }
}

// A question counts if someone in the sample answered it, or if nobody answered any.
spec fn counts(finding: Finding, findings: [Finding]) -> Bool {
  finding.answered >= 1 or every other in findings { other.answered == 0 }
}

// Codes are rationed by the planned size, so a tree can be oversized until the others catch up.
fn oversized(interviews: [Interview], max_tree_percent: Percent) -> List<Int> {
  claim every seed_id: Int {
    result.has(seed_id)
      == (tree_size(interviews, seed_id) * 100 > max_tree_percent * interviews.size)
  }

  var sizes = Map<Int, Int>()
  for at, interview in interviews {
    invariant every seed_id: Int {
      (sizes.get(seed_id) else 0) == tree_size(interviews[..at], seed_id)
    }

    sizes.increment(interview.seed_id)
  }

  sizes.retain((_, size) => size * 100 > max_tree_percent * interviews.size)
  sizes.keys().sorted()
}

spec fn tree_size(interviews: [Interview], seed_id: Int) -> Int {
  interviews.count(interview => interview.seed_id == seed_id)
}

fn examine(
  question: Question,
  at: Size,
  interviews: [Interview],
  weighting: Weighting?,
) -> Finding {
  claim every seed_id: Int {
    if gave_most_answers(interviews, seed_id, at) { result.dominant_seed_id is not none }
  }

  claim every choice in 0..question.choices.size {
    if is_cut_off(sample.observe(interviews, at), choice) { result.closed_choices.size > 0 }
  }

  // Leaving out a question that nobody answered hides neither of these.
  claim if result.answered == 0 {
    result.weighted_dominant_seed_id is none and result.closed_choices.is_empty()
  }

  (choices, observations) = (question.labels(), sample.observe(interviews, at))
  mixing = homophily.measure(choices, observations)
  prove every choice in 0..choices.size {
    if is_cut_off(observations, choice) { shows_closed(mixing, choice) }
  }

  Finding {
    key: question.key,
    answered: observations.size,
    pairs: mixing.overall.pairs,
    settled_at: generations.track(choices, observations).settled_at,
    dominant_seed_id: influence.compare_trees(choices, observations).dominant_seed_id,
    weighted_dominant_seed_id: if weighting is some(found) {
      estimate.make(choices, at, interviews, found).dominant_seed_id
    } else {
      none
    },
    homophily: mixing.overall.index,
    closed_choices: closed_choices(mixing),
  }
}

fn is_high(index: Share?) -> Bool { index is some(found) and found > max_homophily }

fn closed_choices(report: Homophily) -> List<Text> {
  claim result == closed_among(report, report.groups.size)

  all_pairs = report.overall.pairs
  var closed = List<Text>()
  for choice, group in report.groups {
    invariant closed == closed_among(report, choice)

    // Chance would bring it `pairs * others / all_pairs` of these. Not dividing keeps that exact.
    others = all_pairs - report.groups.sum(each => each.recruited[choice])
    if is_high(group.likeness.index)
        and group.likeness.pairs * others >= min_crossings_by_chance * all_pairs {
      closed.push(group.choice)
    }
  }

  closed
}

// The choices of the closed groups, among the report's first `groups`.
spec fn closed_among(report: Homophily, groups: Int) -> [Text] {
  range_list(0, groups)
    .filter(choice => shows_closed(report, choice))
    .map(choice => report.groups[choice].choice)
}

spec fn shows_closed(report: Homophily, choice: Int) -> Bool {
  group = report.groups.get(choice) else return false
  others = report.overall.pairs - report.groups.sum(each => each.recruited.get(choice) else 0)
  (group.likeness.index else 0) > 0.7 and group.likeness.pairs * others >= 10 * report.overall.pairs
}

// No invitation crosses into this group or out of it, and there are 20 pairs or more on each side.
spec fn is_cut_off(observations: [Observation], choice: Int) -> Bool {
  inside = pairs_within(observations, choice)
  pairs_from(observations, choice) == inside
    and pairs_into(observations, choice) == inside
    and inside >= 20
    and pairs_in(observations) - inside >= 20
}

spec fn answers_to(interviews: [Interview], at: Size) -> Int {
  interviews.count(each => each.has_answered(at))
}

spec fn gave_most_answers(interviews: [Interview], seed_id: Int, at: Size) -> Bool {
  interviews.count(each => each.seed_id == seed_id and each.has_answered(at)) * 2
    > interviews.count(each => each.has_answered(at))
}

// The finding says what this question's own reports do.
spec fn is_about(finding: Finding, question: Question, at: Size, interviews: [Interview]) -> Bool {
  (choices, observations) = (question.labels(), sample.observe(interviews, at))
  finding.key == question.key
    and finding.answered == answers_to(interviews, at)
    and finding.pairs == homophily.measure(choices, observations).overall.pairs
    and finding.settled_at == generations.track(choices, observations).settled_at
    and finding.dominant_seed_id == influence.compare_trees(choices, observations).dominant_seed_id
    and finding.weighted_dominant_seed_id == match weights.assign(interviews) {
      some(weighting) => estimate.make(choices, at, interviews, weighting).dominant_seed_id
      none => none
    }
    and finding.homophily == homophily.measure(choices, observations).overall.index
    and finding.closed_choices
      == closed_among(homophily.measure(choices, observations), choices.size)
}
