// Helpers for tests that run the real server beside an empty database, on a simulated network.
import json
import keys { FakeKeys }
import server/db { Schema }
import server/scenarios { Reply, TestClient, as_user }
import server/test_db
import ./access { Role }
import ./database
import ./main
import ./questionnaire { Question }
import ./quota { Limits }

// ## The server and its accounts

const admin_token: Str = "the operator's token for tests"

// The test database accepts any client, so its password is empty.
pub fn test_keys() -> FakeKeys {
  FakeKeys.with_keys([("DATABASE_URL", "".bytes), ("ADMIN_TOKEN", admin_token.bytes)])
}

pub fn with_server(scene: fn()) { test_db.run(main.main, database.Migrations.steps, scene) }

fn with_token(name: Str, token: Str) -> TestClient {
  as_user(name).with_header("authorization", "Bearer {token}")
}

pub fn operator() -> TestClient { with_token("operator", admin_token) }

pub data Account { id: Int, client: TestClient }

pub fn add_account(name: Str) -> Account {
  id = operator().post("/accounts", json.object().put("name", name).finish()).int_at("id")
  token = operator().post("/accounts/{id}/token", "").text_at("token")
  Account { id, client: with_token(name, token) }
}

// ## Studies

// Loose enough that only the limit a test changes gets in its way.
pub const roomy = Limits {
  planned_size: 100,
  max_tree_percent: 100,
  codes_per_respondent: 3,
  code_budget: 100,
}

// The limits in README.md's example.
pub const typical = Limits {
  planned_size: 300,
  max_tree_percent: 30,
  codes_per_respondent: 3,
  code_budget: 600,
}

pub const food_question = Question {
  key: "food",
  prompt: "What do you sell?",
  choices: ["tacos", "curry"],
}

pub const truck_questions: List<Question> = [
  food_question,
  Question { key: "permit", prompt: "Do you have a permit?", choices: ["yes", "no"] },
]

pub fn study_json(
  name: Str,
  limits: Limits = roomy,
  questions: [Question] = truck_questions,
) -> Text {
  json.object().put("name", name).put("limits", limits).put("questions", questions).finish()
}

// A study, and the researcher who made it.
pub data Study { id: Int, path: Text, researcher: Account }

pub fn new_study(
  limits: Limits = roomy,
  name: Str = "rita",
  questions: [Question] = truck_questions,
) -> Study {
  researcher = add_account(name)
  body = study_json("{name}'s study", limits, questions)
  id = researcher.client.post("/studies", body).int_at("id")
  Study { id, path: "/studies/{id}", researcher }
}

pub fn Study.get(self, path: Str) -> Reply { @researcher.client.get("{@path}{path}") }

pub fn Study.post(self, path: Str, body: Str = "") -> Reply {
  @researcher.client.post("{@path}{path}", body)
}

pub fn Study.change_limits(self, body: Str) -> Reply {
  @researcher.client.patch("{@path}/limits", body)
}

pub fn Study.set_role(self, account_id: Int, role: Role) -> Reply {
  body = json.object().put("role", role).finish()
  @researcher.client.put("{@path}/team/{account_id}", body)
}

pub fn Study.hire(self, name: Str, role: Role) -> Account {
  account = add_account(name)
  expect @set_role(account.id, role).status() == 200
  account
}

// ## Interviews
// A *person* is written as the initial of what they sell, and then their network size if they give
// one. So "T" sells tacos, and "C20" sells curry and knows 20 people. "X" skips the question.

fn answers_of(person: Str) -> List<(Text, Text)> {
  match person[0] {
    'T' => [("food", "tacos")]
    'C' => [("food", "curry")]
    'P' => [("food", "pizza")]
    'S' => [("food", "soup")]  // No study has this choice, so it's refused.
    'X' => []
    else => panic("that's no food's initial")
  }
}

fn size_of(person: Str) -> Str? {
  if person.size > 1 { person[1..] } else { none }
}

// The body of an interview, for a test that sends its own request. A seed has no `code`. Each
// answer is a question's key and a choice. `network_size` is JSON, and needn't be a good one.
pub fn interview(
  answers: [(Text, Text)] = [],
  network_size: Str? = none,
  code: Str? = none,
) -> Text {
  var body = json.object().put("answers", Map.of_pairs(answers))
  if network_size is some(size) { body = body.raw("network_size", size) }
  if code is some(given) { body = body.put("code", given) }
  body.finish()
}

// Records a seed, and returns their id.
pub fn Study.seed(self, person: Str = "T") -> Int {
  @post("/seeds", interview(answers_of(person), size_of(person))).int_at("id")
}

pub fn Study.admit(self, code: Str, person: Str = "T") -> Reply {
  @post("/respondents", interview(answers_of(person), size_of(person), code))
}

// Has `recruiter` bring someone in, and returns their id.
pub fn Study.recruit(self, recruiter: Int, person: Str = "T") -> Int {
  @admit(@code_for(recruiter), person).int_at("id")
}

pub fn Study.exclude(self, id: Int) -> Reply {
  @post("/respondents/{id}/exclusion", `{"reason":"has no truck"}`)
}

// ## Chains
// A *chain* is a seed and then one recruit after another, as in "TCX". Spaces make no difference,
// so they can set sizes apart, as in "T20 C10 X". To record four chains alike, write "4*TCX".

fn people_in(chain: Str) -> List<Text> {
  var people = List<Text>()
  for byte in chain.bytes {
    if byte.is_letter() { people.push("") }
    if byte != ' ' { people[people.size - 1].push_char(Char(byte)) }
  }

  people
}

expect people_in("TC X40T5") == ["T", "C", "X40", "T5"]

// Everyone also gives the answers in `also`.
pub fn Study.add_chains(self, chains: [Str], also: [(Text, Text)] = []) {
  for written in chains {
    (copies, chain) = match written.cut('*') {
      (count, some(rest)) => (count.to_int() else panic("that's no number of copies"), rest)
      (whole, none) => (1, whole)
    }

    for _ in 0..copies {
      var last: Int? = none
      for person in people_in(chain) {
        (path, code) = match last {
          none => ("/seeds", none)
          some(id) => ("/respondents", some(@code_for(id)))
        }

        last = @post(path, interview(answers_of(person) + also, size_of(person), code)).int_at("id")
      }
    }
  }
}

// A study with the `typical` limits, in which these chains have been recorded one after another.
pub fn study_of(chains: [Str], questions: [Question] = [food_question]) -> Study {
  study = new_study(typical, questions: questions)
  study.add_chains(chains)
  study
}

// ## Codes

pub fn Study.issue(self, holder: Int, count: Int) -> Reply {
  @post("/respondents/{holder}/codes", json.object().put("count", count).finish())
}

pub fn Study.code_for(self, holder: Int) -> Text { @issue(holder, 1).text_at("codes.0") }

pub fn Study.status_of(self, code: Str) -> Text { @get("/codes/{code}").text_at("status") }

pub fn Study.withdraw(self, code: Str) -> Reply {
  @researcher.client.delete("{@path}/codes/{code}")
}

pub fn Study.replace(self, code: Str) -> Reply { @post("/codes/{code}/replacement", `{}`) }

// ## Replies

pub fn Study.estimate(self) -> Reply { @get("/questions/food/estimate") }

pub fn is_conflict(reply: Reply, reason: Str) -> Bool {
  reply.status() == 409 and reply.text_at("code") == reason
}

pub fn is_last_page(reply: Reply) -> Bool { not reply.body.contains(`"next"`) }

// Returns this field of each of a reply's `trees`, with spaces between them.
pub fn of_each_tree(reply: Reply, field: Str) -> Text {
  List.filled_by(reply.int_at("trees.size"), at => reply.json_at("trees.{at}.{field}")).join(" ")
}
