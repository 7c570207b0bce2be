// Draws a history of a study, plays it on the server and on the model, and compares them.
import json
import keys
import random { Rng }
import tasks
import server/scenarios { Reply }
import ./analysis/drawn_surveys { mixed_questions }
import ./analysis/plain
import ./codes { Invitation }
import ./model { Code, Forest, Model, Outcome, Plan, Response, Step }
import ./questionnaire { Answers, NetworkSize }
import ./quota { Limits }
import ./respondents { Place }
import ./scenes { Study, interview, new_study, with_server }

with scenarios, Keys, keys.KeyChecks = scenes.test_keys()

// ## Drawing a history

// These are tight enough that a short history runs into each of them.
fn draw_limits(edit rng: Rng) -> Limits {
  Limits {
    planned_size: rng.between(1, 20),
    max_tree_percent: rng.between(30, 100),
    codes_per_respondent: rng.between(1, 4),
    code_budget: rng.between(0, 30),
  }
}

fn draw_response(edit rng: Rng) -> Response {
  answers = mixed_questions.map(question => {
    if rng.chance(0.2) { none } else { some(Size(rng.below(question.choices.size))) }
  })

  Response {
    answers,
    network_size: if rng.chance(0.4) { none } else { NetworkSize(rng.below(30)) },
  }
}

// Picks one of `count` things, and favors the newest, so that chains get long.
fn draw_recent(edit rng: Rng, count: Int) -> Int { max(rng.below(count), rng.below(count)) }

fn draw_step(edit rng: Rng, model: Model) -> Step {
  if model.people.is_empty() { return :seed(draw_response(edit rng)) }

  person = draw_recent(edit rng, model.people.size) + 1
  if model.codes.is_empty() and rng.chance(0.5) { return :issue(person, 1) }

  open = model.codes.find_where(code => code.status == :open)
  code = if open is not none and rng.chance(0.6) {
    open
  } else if model.codes.is_empty() {
    none
  } else {
    draw_recent(edit rng, model.codes.size)
  }

  match (rng.below(23), code) {
    (0..=5, some(at)) => :admit(at, draw_response(edit rng))
    (6, some(at)) => :admit_with_bad_answer(at)
    (7..=8, some(at)) => :withdraw(at)
    (9, _) => :seed(draw_response(edit rng))
    (10, _) => :exclude(rng.between(1, model.people.size))
    (11, _) => :set_limits(draw_limits(edit rng))
    (12..=14, some(at)) => :replace(at)
    else => :issue(person, if rng.chance(0.5) { 1 } else { rng.between(2, 3) })
  }
}

// ## Playing it

// A study on the server, its model, and the text of each of the model's codes.
data Twin { study: Study, model: Model, codes: List<Text> = [] }

fn new_twin(name: Str, limits: Limits) -> Twin {
  Twin { study: new_study(limits, name, mixed_questions), model: Model { limits } }
}

fn worded(answers: Answers) -> List<(Text, Text)> {
  var words = List<(Text, Text)>()
  for at, question in mixed_questions {
    if answers[at] is some(choice) { words.push((question.key, question.choices[choice])) }
  }

  words
}

fn body_of(response: Response, code: Str? = none) -> Text {
  interview(worded(response.answers), json.encode(response.network_size), code)
}

fn Twin.send(self, step: Step) -> Reply {
  match step {
    :seed(response) => @study.post("/seeds", body_of(response))
    :issue(holder, count) => @study.issue(holder, count)
    :admit(code, response) => @study.post("/respondents", body_of(response, @codes[code]))
    :admit_with_bad_answer(code) => @study.admit(@codes[code], "S")
    :withdraw(code) => @study.withdraw(@codes[code])
    :replace(code) => @study.replace(@codes[code])
    :exclude(id) => @study.exclude(id)
    :set_limits(limits) => @study.change_limits(json.encode(limits))
  }
}

fn outcome_of(step: Step, reply: Reply) -> Outcome {
  if reply.status() >= 400 { return :refused(reply.status(), reply.text_at("code")) }
  match step {
    :seed(_) | :admit(_, _) => :placed(json.decode_strict<Place>(reply.body))
    :issue(_, _) => :issued(reply.int_at("codes.size"))
    :replace(_) => :replaced(reply.int_at("holder_id"))
    else => :done
  }
}

fn Twin.play(edit self, step: Step) -> Outcome {
  reply = @send(step)
  outcome = @model.apply(step)
  expect outcome_of(step, reply) == outcome
  if outcome is :issued(count) {
    for at in 0..count { @codes.push(reply.text_at("codes.{at}")) }
  }

  if outcome is :replaced(_) { @codes.push(reply.text_at("code")) }
  outcome
}

fn Twin.forest(self) -> Forest { json.decode_strict<Forest>(@study.get("/trees").body) }

fn Twin.plan(self, most: Int? = none) -> Plan {
  query = if most is some(count) { "?count={count}" } else { "" }
  json.decode_strict<Plan>(@study.get("/code-plan{query}").body)
}

fn Twin.check_records(self) {
  listed = @study.get("/respondents")
  expect listed.int_at("items.size") == @model.people.size
  for at, person in @model.people {
    place = @model.place_of(person.id)
    expect json.decode<Place>(listed.json_at("items.{at}")) == place
    expect listed.json_at("items.{at}.answers")
      == json.encode(person.response.map(given => Map.of_pairs(worded(given.answers))))
    expect listed.json_at("items.{at}.network_size") == json.encode(person.response?.network_size)
    if person.recruiter_id is none {
      outline = @study.get("/trees/{person.id}").json_at("respondents")
      expect outline == json.encode(@model.outline(person.id))
    }
  }

  invitations = List.filled_by(@codes.size, at => {
    Code { holder_id, status } = @model.codes[at]
    Invitation { code: @codes[at], holder_id, seed_id: @model.place_of(holder_id).seed_id, status }
  })

  expect @study.get("/codes").json_at("items")
    == json.encode(invitations.sorted_by(issued => (issued.holder_id, issued.code[..])))
}

fn Twin.check_reports(self) {
  sample = @model.sample()
  for at, question in mixed_questions {
    (path, poll) = ("/questions/{question.key}", plain.poll(mixed_questions, at, sample))
    expect @study.get("{path}/homophily").body == json.encode(poll.homophily())
    expect @study.get("{path}/generations").body == json.encode(poll.trend())
    expect @study.get("{path}/influence").body == json.encode(poll.influence())

    estimated = @study.get("{path}/estimate")
    match poll.estimate(sample) {
      some(expected) => expect estimated.body == json.encode(expected)
      none => expect estimated.text_at("code") == "no_network_sizes"
    }
  }

  expect @study.get("/spread").body
    == json.encode(plain.verdict(mixed_questions, sample, @model.limits.max_tree_percent))
}

// The server has to accept all that it suggested, and then have nothing left to give.
fn Twin.follow_plan(edit self) {
  for grant in @plan().grants {
    expect @play(:issue(grant.respondent_id, grant.codes)) == :issued(grant.codes)
  }

  for id in 1..=@model.people.size { expect @play(:issue(id, 1)) is :refused(409, _) }
}

// Returns each step's outcome. Some of the steps go to a second study, whose ids overlap the
// first's.
fn play_history(seed: u64, steps: Int) -> List<Outcome> {
  var rng = random.new(seed), outcomes = List<Outcome>()
  var twins = ["rita", "ray"].map(name => new_twin(name, draw_limits(edit rng)))
  for _ in 0..steps {
    edit twin = twins[if rng.chance(0.8) { 0 } else { 1 }]
    outcomes.push(twin.play(draw_step(edit rng, twin.model)))
    expect twin.forest() == twin.model.forest()

    most = if rng.chance(0.5) { none } else { some(rng.below(8)) }
    expect twin.plan(most) == twin.model.plan(most)
  }

  for edit twin in twins {
    twin.check_records()
    twin.check_reports()
    twin.follow_plan()
  }

  outcomes
}

test "the refusals, trees, plans and reports are what a study's history should give" (seed: u64) {
  set_time_limit(10m)
  with_server(() => { _ = play_history(seed, 60) })
}

test "a long history agrees with the model too, and meets every refusal" {
  set_time_limit(5m)
  with_server(() => {
    outcomes = play_history(1, 250)
    expect outcomes.any(outcome => outcome is :placed(place) and place.generation >= 3)
    expect outcomes.any(outcome => outcome is :replaced(_))
    for reason in [
      "excluded",
      "tree_full",
      "allowance_spent",
      "budget_spent",
      "code_used",
      "code_withdrawn",
      "unknown_choice",
    ] {
      expect outcomes.any(outcome => outcome is :refused(_, code) and code == reason)
    }
  })
}

test "any two writes at once end as they would have one after the other" {
  set_time_limit(5m)

  // The tree has one place left. Each of these takes it, frees another, or changes who may have it.
  limits = Limits { planned_size: 1, max_tree_percent: 80, codes_per_respondent: 3, code_budget: 9 }
  response = Response { answers: [0, 1, none], network_size: 12 }
  rivals: List<Step> = [
    :issue(1, 1),
    :issue(2, 1),
    :admit(1, response),
    :withdraw(1),
    :replace(1),
    :exclude(1),
    :exclude(2),
    :exclude(3),
    :seed(response),
    :set_limits(Limits { ..limits, max_tree_percent: 60 }),
  ]

  steps = [rivals[each(0..rivals.size)], rivals[each(0..rivals.size)]]
  with_server(() => {
    var twin = new_twin("rita", Limits { ..limits, planned_size: 9 })
    for step in [Step.seed(response), :issue(1, 2), :admit(0, response)] { _ = twin.play(step) }
    for _ in 0..3 { _ = twin.play(:seed(response)) }
    _ = twin.play(:set_limits(limits))
    expect twin.forest().trees[0].room == 1

    outcomes = tasks.map(steps, step => outcome_of(step, twin.send(step)))
    forest = twin.forest()
    expect [[0, 1], [1, 0]].any(order => {
      var model = copy twin.model
      order.all(at => model.apply(steps[at]) == outcomes[at]) and model.forest() == forest
    })
  })
}
