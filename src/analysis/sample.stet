// The respondents who haven't been excluded, which is all that a result is worked out from.
import sql { Row }
import ../questionnaire { Answers, NetworkSize }

pub data Interview is Row {
  id: Int,
  seed_id: Int,
  recruiter_id: Int?,
  generation: Size,
  answers: Answers,
  network_size: NetworkSize?,
}

pub spec fn Interview.has_answered(self, question: Size) -> Bool {
  question < @answers.size and @answers[question] is not none
}

pub spec fn times_chosen(interviews: [Interview], question: Size, choice: Int) -> Int {
  interviews.count(
    each => each.has_answered(question)
      and each.answers[question] is some(given)
      and given == choice
  )
}

// This recruit and their recruiter are both in the sample, and both answered.
pub spec fn is_paired(recruit: Interview, interviews: [Interview], question: Size) -> Bool {
  recruit.has_answered(question) and any other in interviews {
    recruit.recruiter_id == some(other.id) and other.has_answered(question)
  }
}

// One answer to a question, and where in the recruitment it came from.
pub data Observation {
  seed_id: Int,
  generation: Size,
  choice: Size,

  // This is none for a seed, or if the recruiter was excluded or skipped the question. An earlier
  // ancestor doesn't stand in, since they didn't choose this recruit.
  recruiter_choice: Size?,
}

// Returns the answers to the question at this position.
pub fn observe(interviews: [Interview], question: Size) -> List<Observation> {
  // Each answer appears once, in its own tree and generation.
  claim result.map(each => (each.seed_id, each.generation, some(each.choice)))
    == interviews
      .filter(each => each.has_answered(question))
      .map(each => (each.seed_id, each.generation, each.answers[question]))

  claim result.size == interviews.count(each => each.has_answered(question))
  claim every seed_id: Int {
    result.count(each => each.seed_id == seed_id)
      == interviews.count(each => each.seed_id == seed_id and each.has_answered(question))
  }

  claim every choice: Int {
    result.count(each => each.choice == choice) == times_chosen(interviews, question, choice)
  }

  // An excluded recruiter, or one who skipped the question, never adds to the number of pairs.
  claim result.count(each => each.recruiter_choice is not none)
    <= interviews.count(each => is_paired(each, interviews, question))

  choices = Map.of(interviews, interview => (interview.id, interview.answers[question]))
  interviews.filter_map(interview => Observation {
    seed_id: interview.seed_id,
    generation: interview.generation,
    choice: try interview.answers[question],
    recruiter_choice: if interview.recruiter_id is some(id) {
      choices.get(id) else none
    } else {
      none
    },
  })
}

// Someone's answer, however it's held.
pub trait HasChoice { chosen(self) -> Size }

pub Observation is HasChoice {
  fn chosen(self) -> Size { @choice }
}

// Counts how many people made each of the `choices`.
pub fn tally<T: HasChoice>(choices: Size, answers: [T]) -> List<Size> {
  claim result.size == choices and result.sum() == answers.size
  claim every choice in 0..choices {
    result[choice] == answers.count(each => each.chosen() == choice)
  }

  var counts = List.filled(choices, Size(0))
  for answer in answers { counts[answer.chosen()] += 1 }
  counts
}

// Returns a tally for each value of `key` that has answers, from the lowest to the highest.
pub fn tally_by(
  choices: Size,
  observations: [Observation],
  key: fn(Observation) -> Int,
) -> List<(Int, List<Size>)> {
  claim every observation in observations { result.any(entry => entry.0 == key(observation)) }
  claim every entry in result {
    entry.1.sum() == observations.count(each => key(each) == entry.0)
  }

  groups = observations.group_by(key)
  groups.map((value, group) => (value, tally(choices, group))).sorted_by(entry => entry.0)
}
