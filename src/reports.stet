// Shows analysts what the answers say about the recruitment.
import error
import server/db { Tx }
import server/http
import server/verbs { Verbs }
import ./access { Analyst }
import ./analysis/estimate { Estimate }
import ./analysis/generations { Trend }
import ./analysis/homophily { Homophily }
import ./analysis/influence { Influence }
import ./analysis/sample { Interview, Observation }
import ./analysis/spread { Spread }
import ./analysis/weights
import ./census
import ./studies

// On the largest study these come close to the usual limit on a request's CPU time, or pass it.
const whole_study = http.Options { cpu: 3s }

pub fn add_routes(edit router: http.Router<Text>) {
  router.with(whole_study, group => {
    group.query("GET /studies/:study/questions/:key/homophily", show_homophily)
    group.query("GET /studies/:study/questions/:key/generations", show_generations)
    group.query("GET /studies/:study/questions/:key/influence", show_influence)
    group.query("GET /studies/:study/questions/:key/estimate", show_estimate)
    group.read("GET /studies/:study/spread", show_spread)
  })
}

fn interviews(edit tx: Tx, analyst: Analyst) -> List<Interview> {
  tx.all<Interview>("""
    select id, seed_id, recruiter_id, generation, answers, network_size
    from {analyst.member.respondents()} where {census.in_sample} order by id
    """)
}

// Returns a question's choices, and its position.
fn find_question(edit tx: Tx, analyst: Analyst, key: Str) -> (List<Text>, Size) {
  questions = studies.list_questions(analyst.member, edit tx)
  at = error.found(questions.find_where(question => question.key == key))
  (questions[at].labels(), at)
}

// Returns a question's choices, and the answers to it.
fn results(edit tx: Tx, analyst: Analyst, key: Str) -> (List<Text>, List<Observation>) {
  (choices, at) = find_question(edit tx, analyst, key)
  (choices, sample.observe(interviews(edit tx, analyst), at))
}

fn show_homophily(analyst: Analyst, edit tx: Tx, key: Str) -> Homophily {
  (choices, observations) = results(edit tx, analyst, key)
  homophily.measure(choices, observations)
}

fn show_generations(analyst: Analyst, edit tx: Tx, key: Str) -> Trend {
  (choices, observations) = results(edit tx, analyst, key)
  generations.track(choices, observations)
}

fn show_influence(analyst: Analyst, edit tx: Tx, key: Str) -> Influence {
  (choices, observations) = results(edit tx, analyst, key)
  influence.compare_trees(choices, observations)
}

fn show_estimate(analyst: Analyst, edit tx: Tx, key: Str) -> Estimate {
  (choices, at) = find_question(edit tx, analyst, key)
  included = interviews(edit tx, analyst)
  weighting = weights.assign(included)
    else fail error.conflict("nobody in the sample gave a network size", code: "no_network_sizes")
  estimate.make(choices, at, included, weighting)
}

// This goes through every question, so it gives its connection back before it does the work.
fn show_spread(analyst: Analyst, request: http.Request) -> Spread {
  (questions, included, limits) = db.snapshot(
    tx => (
      studies.list_questions(analyst.member, edit tx),
      interviews(edit tx, analyst),
      census.standing(edit tx, analyst.member).limits,
    )
  )
  request.compute(() => spread.judge(questions, included, limits.max_tree_percent))
}
