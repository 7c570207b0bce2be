// Helpers for tests that run the real server beside an empty database, on a simulated network.
import json
import keys { FakeKeys }
import server/db { Schema }
import server/scenarios { Reply, TestClient, as_user }
import server/test_db
import ./access { Role }
import ./database
import ./main
import ./questionnaire { Question }
import ./quota { Limits }

const admin_token: Str = "the operator's token for tests"

// The test database accepts any client, so its password is empty.
pub fn test_keys() -> FakeKeys {
  FakeKeys.with_keys([("DATABASE_URL", "".bytes), ("ADMIN_TOKEN", admin_token.bytes)])
}

pub fn with_server(scene: fn()) { test_db.run(main.main, database.Migrations.steps, scene) }

fn with_token(name: Str, token: Str) -> TestClient {
  as_user(name).with_header("authorization", "Bearer {token}")
}

pub fn operator() -> TestClient { with_token("operator", admin_token) }

pub data Account { id: Int, client: TestClient }

pub fn add_account(name: Str) -> Account {
  id = operator().post("/accounts", json.object().put("name", name).finish()).int_at("id")
  token = operator().post("/accounts/{id}/token", "").text_at("token")
  Account { id, client: with_token(name, token) }
}

// Loose enough that only the limit a test changes gets in its way.
pub const roomy = Limits {
  planned_size: 100,
  max_tree_percent: 100,
  codes_per_respondent: 3,
  code_budget: 100,
}

// The limits in README.md's example.
pub const typical = Limits {
  planned_size: 300,
  max_tree_percent: 30,
  codes_per_respondent: 3,
  code_budget: 600,
}

pub const food_question = Question {
  key: "food",
  prompt: "What do you sell?",
  choices: ["tacos", "curry"],
}

pub const truck_questions: List<Question> = [
  food_question,
  Question { key: "permit", prompt: "Do you have a permit?", choices: ["yes", "no"] },
]

pub fn study_json(
  name: Str,
  limits: Limits = roomy,
  questions: [Question] = truck_questions,
) -> Text {
  json.object().put("name", name).put("limits", limits).put("questions", questions).finish()
}

// A study, and the researcher who made it.
pub data Study { id: Int, path: Text, researcher: Account }

pub fn new_study(
  limits: Limits = roomy,
  name: Str = "rita",
  questions: [Question] = truck_questions,
) -> Study {
  researcher = add_account(name)
  body = study_json("{name}'s study", limits, questions)
  id = researcher.client.post("/studies", body).int_at("id")
  Study { id, path: "/studies/{id}", researcher }
}

pub fn Study.get(self, path: Str) -> Reply { @researcher.client.get("{@path}{path}") }

pub fn Study.post(self, path: Str, body: Str = "") -> Reply {
  @researcher.client.post("{@path}{path}", body)
}

pub fn Study.change_limits(self, body: Str) -> Reply {
  @researcher.client.patch("{@path}/limits", body)
}

pub fn Study.set_role(self, account_id: Int, role: Role) -> Reply {
  body = json.object().put("role", role).finish()
  @researcher.client.put("{@path}/team/{account_id}", body)
}

pub fn Study.hire(self, name: Str, role: Role) -> Account {
  account = add_account(name)
  expect @set_role(account.id, role).status() == 200
  account
}

// Records a seed, and returns their id.
pub fn Study.seed(self, food: Str = "tacos") -> Int {
  @post("/seeds", json.object().put("answers", sells(food)).finish()).int_at("id")
}

fn sells(food: Str) -> Map<Text, Text> { Map.of_pairs([("food", copy food)]) }

pub fn Study.issue(self, holder: Int, count: Int) -> Reply {
  @post("/respondents/{holder}/codes", json.object().put("count", count).finish())
}

pub fn Study.code_for(self, holder: Int) -> Text { @issue(holder, 1).text_at("codes.0") }

pub fn Study.admit(self, code: Str, food: Str = "tacos") -> Reply {
  @post("/respondents", json.object().put("code", code).put("answers", sells(food)).finish())
}

// Has `recruiter` bring someone in, and returns their id.
pub fn Study.recruit(self, recruiter: Int, food: Str = "tacos") -> Int {
  @admit(@code_for(recruiter), food).int_at("id")
}

fn answers_for(initial: u8) -> Map<Text, Text> {
  match initial {
    'T' => sells("tacos")
    'C' => sells("curry")
    'P' => sells("pizza")
    '-' => Map()
    else => panic("that's no food's initial")
  }
}

// Records so many copies of each chain. "TC-" is a seed who sells tacos, their recruit who sells
// curry, and that person's recruit, who skips the question.
pub fn study_of_chains(chains: [(Int, Str)], questions: [Question] = [food_question]) -> Study {
  study = new_study(typical, questions: questions)
  for (copies, chain) in chains {
    for _ in 0..copies {
      var last: Int? = none
      for initial in chain.bytes {
        body = json.object().put("answers", answers_for(initial))
        reply = match last {
          none => study.post("/seeds", body.finish())
          some(id) => study.post("/respondents", body.put("code", study.code_for(id)).finish())
        }

        last = reply.int_at("id")
      }
    }
  }

  study
}

pub fn Study.withdraw(self, code: Str) -> Reply {
  @researcher.client.delete("{@path}/codes/{code}")
}

pub fn Study.replace(self, code: Str) -> Reply { @post("/codes/{code}/replacement", `{}`) }

pub fn Study.exclude(self, id: Int) -> Reply {
  @post("/respondents/{id}/exclusion", `{"reason":"has no truck"}`)
}
