// Gathers what the verdict needs from each of a question's reports.
import json { Json }
import ../questionnaire { Question }
import ./closed_groups { closed_among, is_cut_off, shows_closed }
import ./estimate
import ./generations
import ./homophily
import ./influence
import ./sample { Interview }
import ./shares { Share }
import ./weights { Weighting }

pub data Finding {
  key: Text,
  answered: Int,
  pairs: Int,
  settled_at: Int?,
  dominant_seed_id: Int?,
  weighted_dominant_seed_id: Int?,  // The estimate's, or none if there are no network sizes.
  homophily: Share?,
  closed_choices: List<Text>,
}

pub Finding is Json { writes_null = true }

pub fn Finding.is_dominated(self) -> Bool {
  @dominant_seed_id is not none or @weighted_dominant_seed_id is not none
}

pub fn Finding.has_closed_groups(self) -> Bool {
  closed_groups.is_high(@homophily) or not @closed_choices.is_empty()
}

// Returns a finding for each question, in order.
pub fn gather(questions: [Question], interviews: [Interview]) -> List<Finding> {
  weighting = weights.assign(interviews)
  List.filled_by(questions.size, at => examine(questions[at], at, interviews, weighting))
}

fn examine(
  question: Question,
  at: Size,
  interviews: [Interview],
  weighting: Weighting?,
) -> Finding {
  claim every seed_id: Int {
    if gave_most_answers(interviews, seed_id, at) { result.dominant_seed_id is not none }
  }

  spec report = homophily.measure(question.labels(), sample.observe(interviews, at))
  claim every choice in 0..report.groups.size {
    if shows_closed(report, choice) { result.closed_choices.size > 0 }
  }

  claim every choice in 0..question.choices.size {
    if is_cut_off(sample.observe(interviews, at), choice) { result.closed_choices.size > 0 }
  }

  // Leaving out a question that nobody answered hides neither of these.
  claim if result.answered == 0 {
    result.weighted_dominant_seed_id is none and result.closed_choices.is_empty()
  }

  (choices, observations) = (question.labels(), sample.observe(interviews, at))
  mixing = homophily.measure(choices, observations)
  prove every choice in 0..choices.size {
    if is_cut_off(observations, choice) { shows_closed(mixing, choice) }
  }

  Finding {
    key: question.key,
    answered: observations.size,
    pairs: mixing.overall.pairs,
    settled_at: generations.track(choices, observations).settled_at,
    dominant_seed_id: influence.compare_trees(choices, observations).dominant_seed_id,
    weighted_dominant_seed_id: if weighting is some(found) {
      estimate.make(choices, at, interviews, found).dominant_seed_id
    } else {
      none
    },
    homophily: mixing.overall.index,
    closed_choices: closed_groups.find(mixing),
  }
}

pub spec fn answers_to(interviews: [Interview], at: Size) -> Int {
  interviews.count(each => each.has_answered(at))
}

pub spec fn gave_most_answers(interviews: [Interview], seed_id: Int, at: Size) -> Bool {
  interviews.count(each => each.seed_id == seed_id and each.has_answered(at)) * 2
    > answers_to(interviews, at)
}

// The finding says what this question's own reports do.
pub spec fn is_about(
  finding: Finding,
  question: Question,
  at: Size,
  interviews: [Interview],
) -> Bool {
  (choices, observations) = (question.labels(), sample.observe(interviews, at))
  finding.key == question.key
    and finding.answered == answers_to(interviews, at)
    and finding.pairs == homophily.measure(choices, observations).overall.pairs
    and finding.settled_at == generations.track(choices, observations).settled_at
    and finding.dominant_seed_id == influence.compare_trees(choices, observations).dominant_seed_id
    and finding.weighted_dominant_seed_id == match weights.assign(interviews) {
      some(weighting) => estimate.make(choices, at, interviews, weighting).dominant_seed_id
      none => none
    }
    and finding.homophily == homophily.measure(choices, observations).overall.index
    and finding.closed_choices
      == closed_among(homophily.measure(choices, observations), choices.size)
}
