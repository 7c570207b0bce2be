// Draws surveys at random, and checks that they're varied enough to be worth comparing reports on.
import random
import ../questionnaire { NetworkSize, Question }
import ./plain
import ./sample { Interview }
import ./spread { Concern }

pub const mixed_questions: List<Question> = [
  Question { key: "food", prompt: "What do you sell?", choices: ["tacos", "curry", "pho"] },
  Question { key: "permit", prompt: "Do you have a permit?", choices: ["yes", "no"] },
  Question { key: "pitch", prompt: "Where?", choices: ["north", "east", "south", "west"] },
]

// How people answer one question. Some copy their recruiter, and of the rest, some pick at random
// and the others give the usual answer.
data Habit { copying: F64, picking: F64, usual: Size }

fn draw_habit(edit rng: random.Rng, question: Question) -> Habit {
  Habit {
    copying: if rng.chance(0.2) { rng.float() } else { 0 },
    picking: if rng.chance(0.5) { rng.float() } else { 0.1 },
    usual: rng.below(question.choices.size),
  }
}

// Most sizes are near the usual one, so there are ties, but a few are at either limit.
fn draw_size(edit rng: random.Rng, usual: Int) -> NetworkSize {
  match rng.below(40) {
    0 => 0
    1 => 10_000
    else => NetworkSize(rng.between(usual / 2, usual * 2))
  }
}

// Surveys range from one long chain to many short trees, so that every concern comes and goes.
pub fn draw_sample(edit rng: random.Rng) -> List<Interview> {
  seeds = rng.between(1, 12)
  habits = mixed_questions.map(question => draw_habit(edit rng, question))
  (usual_size, giving_sizes) = (rng.below(30), if rng.chance(0.2) { 0.0 } else { rng.float() })
  var people = List<Interview>()
  for at in 0..rng.below(150) {
    recruiter = if at < seeds {
      none
    } else {
      people.get(if rng.chance(0.9) { at - seeds } else { rng.below(at) })
    }

    answers = List<Size?>.filled_by(habits.size, asked => {
      habit = habits[asked]
      if rng.chance(0.1) { return none }
      if recruiter is some(found) and rng.chance(habit.copying) { return found.answers[asked] }
      if rng.chance(habit.picking) { return rng.below(mixed_questions[asked].choices.size) }
      habit.usual
    })

    people.push(Interview {
      id: at + 1,
      seed_id: recruiter?.seed_id else (at + 1),
      recruiter_id: recruiter?.id,
      generation: recruiter.map(found => found.generation + 1) else 0,
      answers,
      network_size: if rng.chance(giving_sizes) { draw_size(edit rng, usual_size) } else { none },
    })
  }

  // The rest were excluded.
  people.filter(_ => rng.chance(0.9))
}

// On one question, the first few trees mostly give an answer that the other trees mostly don't.
pub fn draw_divided_sample(edit rng: random.Rng) -> List<Interview> {
  at = rng.below(mixed_questions.size)
  choices = mixed_questions[at].choices.size
  (theirs, trees, loyalty) = (rng.below(choices), rng.between(1, 3), 1 - rng.float() / 5)
  var people = draw_sample(edit rng)
  for edit person in people {
    if person.answers[at] is none or not rng.chance(loyalty) { continue }
    offset = if person.seed_id <= trees { 0 } else { rng.between(1, choices - 1) }
    person.answers[at] = (theirs + offset) % choices
  }

  people
}

test "the drawn surveys raise each concern, and some of them have spread" {
  var rng = random.new(1)
  verdicts = List.filled_by(100, _ => plain.verdict(mixed_questions, draw_sample(edit rng), 50))
  for concern in Concern.all { expect verdicts.any(found => found.concerns.has(concern)) }

  expect verdicts.any(found => found.has_spread)

  // Each kind of dominant seed turns up without the other.
  kinds = verdicts.flat_map(found => found.questions.map(finding => {
    (finding.dominant_seed_id is none, finding.weighted_dominant_seed_id is none)
  }))

  expect kinds.has((true, false)) and kinds.has((false, true))
}

test "the overall index misses groups in the divided surveys, both closed and too small to count" {
  var rng = random.new(1)
  samples = List.filled_by(200, _ => draw_divided_sample(edit rng))
  for at in 0..mixed_questions.size {
    missed = samples.map(people => plain.poll(mixed_questions, at, people)).filter(answers => {
      report = answers.homophily()
      (report.overall.index else 0) <= 0.7
        and report.groups.any(group => (group.likeness.index else 0) > 0.7)
    })

    expect missed.any(answers => answers.closed_choices().size > 0)
    expect missed.any(answers => answers.closed_choices().is_empty())
  }
}
