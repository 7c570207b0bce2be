// Interviewers record respondents, analysts read what they said, and researchers exclude false
// responses.
import error
import format
import json { Json }
import sql { Row }
import server/db { Page, Tx }
import server/http { Created }
import server/owned
import server/row
import server/verbs { Verbs }
import ./access { Analyst, Fieldworker, Researcher }
import ./codes
import ./questionnaire { Answers, NetworkSize, Question, WordedAnswers }
import ./studies

// With the budget of codes, this bounds the size of a study.
const max_seeds = 1_000

pub fn add_routes(edit router: http.Router<Text>) {
  router.change("POST /studies/:study/seeds", add_seed)
  router.change("POST /studies/:study/respondents", add_recruit)
  router.query("GET /studies/:study/respondents", list_respondents)
  router.query("GET /studies/:study/respondents/:id", show_respondent)
  router.change("POST /studies/:study/respondents/:id/exclusion", exclude)
}

// Where someone stands in the recruitment. Ids count from 1 in each study, and a tree goes by the
// id of its seed, who is the person it started with.
pub data Place is Row { id: Int, seed_id: Int, recruiter_id: Int?, generation: Size }
pub Place is Json { writes_null = true }

// ## Recording
// These reply with just the Place. A reply is stored for retries, and mustn't be a second copy of
// the answers.

data NewSeed is Json { answers: WordedAnswers, network_size: NetworkSize? }

fn add_seed(worker: Fieldworker, edit tx: Tx, new: NewSeed) -> Created<Place> {
  seeds = row.required(
    tx.one<Int>("select count(*) from {worker.member.respondents()} where generation = 0")
  )
  if seeds >= max_seeds {
    fail error.conflict("a study can have {max_seeds} seeds at most", code: "too_many_seeds")
  }

  id = next_id(edit tx, worker)
  place = Place { id, seed_id: id, recruiter_id: none, generation: 0 }
  record(edit tx, worker, place, none, new.answers, new.network_size)
  Created(place)
}

data NewRecruit is Json { code: Text, answers: WordedAnswers, network_size: NetworkSize? }

fn add_recruit(worker: Fieldworker, edit tx: Tx, new: NewRecruit) -> Created<Place> {
  invitation = codes.redeem(edit tx, worker, new.code)
  recruiter = row.required(tx.find<Place>(worker.member.respondents(), invitation.holder_id))
  place = Place {
    id: next_id(edit tx, worker),
    seed_id: recruiter.seed_id,
    recruiter_id: recruiter.id,
    generation: recruiter.generation + 1,
  }

  record(edit tx, worker, place, invitation.code, new.answers, new.network_size)
  Created(place)
}

fn next_id(edit tx: Tx, worker: Fieldworker) -> Int {
  row.required(tx.one<Int>("select coalesce(max(id), 0) + 1 from {worker.member.respondents()}"))
}

data NewRow is Row {
  place: Place,
  code: Text?,
  answers: Answers,
  network_size: NetworkSize?,
  recorded_by: Int,
}

fn record(
  edit tx: Tx,
  worker: Fieldworker,
  place: Place,
  code: Text?,
  worded: WordedAnswers,
  network_size: NetworkSize?,
) {
  questions = studies.list_questions(worker.member, edit tx)
  answers = questionnaire.read_answers(questions, worded) catch e {
    fail match e {
      :unknown_question => error.bad_request("there's no such question", code: "unknown_question")
      :unknown_choice(key) => error.with_field(
        error.bad_request("that isn't one of the choices", code: "unknown_choice"),
        "answers.{key}",
      )
    }
  }

  recorded_by = worker.member.account_id
  tx.insert(worker.respondents(), NewRow { place, code, answers, network_size, recorded_by })
}

// ## Reading

data Stored is Row {
  place: Place,
  code: Text?,
  answers: Answers?,
  network_size: NetworkSize?,
  excluded_because: Text?,
  recorded_by: Int,
  recorded_at: Moment,
}

data Respondent {
  place: format.Flat<Place>,
  code: Text?,
  answers: WordedAnswers?,
  network_size: NetworkSize?,
  excluded_because: Text?,
  recorded_by: Int,
  recorded_at: Moment,
}

Respondent is Json { writes_null = true }

fn Stored.worded(self, questions: [Question]) -> Respondent {
  Respondent {
    place: format.Flat(@place),
    code: @code,
    answers: @answers.map(answers => questionnaire.word_answers(questions, answers)),
    network_size: @network_size,
    excluded_because: @excluded_because,
    recorded_by: @recorded_by,
    recorded_at: @recorded_at,
  }
}

fn list_respondents(analyst: Analyst, edit tx: Tx, paging: owned.Wanted<100>) -> Page<Respondent> {
  questions = studies.list_questions(analyst.member, edit tx)
  page = tx.page<Stored>(analyst.member.respondents(), "id", paging.page())
  Page { items: page.items.map(stored => stored.worded(questions)), next: page.next }
}

fn show_respondent(analyst: Analyst, edit tx: Tx, id: Int) -> Respondent {
  stored = error.found(tx.find<Stored>(analyst.member.respondents(), id))
  stored.worded(studies.list_questions(analyst.member, edit tx))
}

// ## Excluding

type Reason = Text where not it.is_blank() and it.char_count() <= 1_000
data Exclusion is Json { reason: Reason }

// Erases the answers and the network size for good, and stops that person recruiting. The row
// stays, as the link between a recruiter and later recruits.
fn exclude(researcher: Researcher, edit tx: Tx, id: Int, exclusion: Exclusion) {
  stored = error.found(tx.find<Stored>(researcher.member.respondents(), id))
  if stored.excluded_because is not none {
    fail error.conflict("that respondent has already been excluded", code: "excluded")
  }

  tx.must_change("""
    update {researcher.respondents()}
    set answers = null, network_size = null, excluded_because = {exclusion.reason}
    where id = {id}
    """)
  codes.withdraw_unused(edit tx, researcher, id)
}
