// Compares the real reports with the plain ones, on drawn surveys.
import random
import ../questionnaire { Question }
import ../quota { Percent }
import ./drawn_surveys { draw_divided_sample, draw_sample, mixed_questions }
import ./estimate
import ./generations
import ./homophily
import ./influence
import ./plain
import ./sample
import ./spread
import ./weights

test "the weights are what the plain version gives" (seed: u64) {
  var rng = random.new(seed)
  people = draw_sample(edit rng)
  found = weights.assign(people)
  expect found?.median == plain.median_of(people)
  if found is some(weighting) {
    expect weighting.weights.map(units => plain.Weight.units(units))
      == plain.weights_of(people, weighting.median).values()
  }
}

test "each report on a question is what the plain version gives" (seed: u64) {
  var rng = random.new(seed)
  people = draw_sample(edit rng)
  for at, question in mixed_questions {
    (choices, observations) = (question.labels(), sample.observe(people, at))
    expected = plain.poll(mixed_questions, at, people)
    expect generations.track(choices, observations) == expected.trend()
    expect influence.compare_trees(choices, observations) == expected.influence()
    expect homophily.measure(choices, observations) == expected.homophily()
    expect weights.assign(people).map(weighting => estimate.make(choices, at, people, weighting))
      == expected.estimate(people)
  }
}

test "the verdict is what the plain version gives" (seed: u64, max_tree_percent: Percent) {
  var rng = random.new(seed)
  people = draw_sample(edit rng)
  expect spread.judge(mixed_questions, people, max_tree_percent)
    == plain.verdict(mixed_questions, people, max_tree_percent)
}

test "a question that nobody answered changes no verdict, wherever it comes" (seed: u64) {
  var rng = random.new(seed)
  var people = draw_sample(edit rng), questions = copy mixed_questions
  before = spread.judge(questions, people, 50)

  for added in 0..3 {
    at = rng.between(0, questions.size)
    questions.insert(at, Question { key: "skipped{added}", prompt: "Van?", choices: ["yes", "no"] })
    for edit person in people { person.answers.insert(at, none) }

    after = spread.judge(questions, people, 50)
    expect after.concerns == before.concerns and after.has_spread == before.has_spread
    expect after == plain.verdict(questions, people, 50)
  }
}

test "the verdict on a group that keeps to itself is what the plain version gives" (seed: u64) {
  var rng = random.new(seed)
  people = draw_divided_sample(edit rng)
  expect spread.judge(mixed_questions, people, 50) == plain.verdict(mixed_questions, people, 50)
}
