// The respondents who haven't been excluded, which is all that a result is worked out from.
import sql { Row }
import ../questionnaire { Answers }

pub data Interview is Row {
  id: Int,
  seed_id: Int,
  recruiter_id: Int?,
  generation: Size,
  answers: Answers,
}

// One answer to a question, and where in the recruitment it came from.
pub data Observation {
  seed_id: Int,
  generation: Size,
  choice: Size,

  // This is none for a seed, or if the recruiter was excluded or skipped the question. An earlier
  // ancestor doesn't stand in, since they didn't choose this recruit.
  recruiter_choice: Size?,
}

// Returns the answers to the question at this position.
pub fn observe(interviews: [Interview], question: Size) -> List<Observation> {
  choices = Map.of(interviews, interview => (interview.id, interview.answers[question]))
  interviews.filter_map(interview => Observation {
    seed_id: interview.seed_id,
    generation: interview.generation,
    choice: try interview.answers[question],
    recruiter_choice: if interview.recruiter_id is some(id) {
      choices.get(id) else none
    } else {
      none
    },
  })
}

// Counts how many made each of the `choices`.
pub fn tally(choices: Size, observations: [Observation]) -> List<Int> {
  var counts = List.filled(choices, 0)
  for observation in observations { counts[observation.choice] += 1 }
  counts
}

// Returns a tally for each value of `key` that has answers, from the lowest to the highest.
pub fn tally_by(
  choices: Size,
  observations: [Observation],
  key: fn(Observation) -> Int,
) -> List<(Int, List<Int>)> {
  groups = observations.group_by(key)
  groups.map((value, group) => (value, tally(choices, group))).sorted_by(entry => entry.0)
}
