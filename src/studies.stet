// A study is one survey, with its own team, limits and respondents.
import json { Json }
import sql { Row }
import server/db { Page, Tx }
import server/http { Created, SignedIn }
import server/owned
import server/row
import server/row_ids { Id }
import server/verbs { Verbs }
import ./access { Member, Researcher, Studies }
import ./questionnaire { Question, Questions }
import ./quota { Limits }

pub fn add_routes(edit router: http.Router<Text>) {
  router.change("POST /studies", add_study)
  router.read("GET /studies", list_studies)
  router.query("GET /studies/:study", show_study)
  router.query("GET /studies/:study/questions", list_questions)
  router.change("PATCH /studies/:study/limits", change_limits)
}

type Name = Text where not it.is_blank() and it.char_count() <= 200

data NewStudy is Json { name: Name, limits: Limits, questions: Questions }
data Study is Json, Row { id: Id<Studies>, name: Text, limits: Limits }

data PlacedQuestion is Row { position: Int, question: Question }

fn add_study(user: SignedIn<Text>, edit tx: Tx, new: NewStudy) -> Created<Study> {
  founder = access.found_study(edit tx, user, new.name, new.limits)
  for position, question in new.questions {
    tx.insert(founder.questions(), PlacedQuestion { position, question })
  }

  Created(show_study(founder.member, edit tx))
}

fn list_studies(user: SignedIn<Text>, paging: owned.Wanted<100>) -> Page<Study> {
  db.page<Study>(access.studies_of(user), "id", paging.page())
}

fn show_study(member: Member, edit tx: Tx) -> Study {
  row.required(tx.one<Study>("select * from {member.study()}"))
}

pub fn list_questions(member: Member, edit tx: Tx) -> List<Question> {
  tx.all<Question>("select * from {member.questions()} order by position")
}

// New limits govern the codes issued from now on. Those already handed out still work.
fn change_limits(researcher: Researcher, edit tx: Tx, patch: http.Patch<Limits>) -> Limits {
  before = show_study(researcher.member, edit tx)
  limits = patch.applied_to(before.limits)
  tx.save(researcher.study(), before, Study { ..copy before, limits })
  limits
}
