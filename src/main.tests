// These tests find each route by themselves, including any that's added later.
import keys
import server/access_test { Customer }
import server/request_search { Seed }
import server/scenarios
import ./questionnaire { Question }
import ./scenes { Study, interview, with_server }

with scenarios, Keys, keys.KeyChecks = scenes.test_keys()

fn set_up_study(name: Str) -> Customer {
  // A leak is recognized by the name, so the reports have to show it.
  named = Question { key: name, prompt: "Who?", choices: ["{name} one", "{name} two"] }
  answers: List<(Text, Text)> = [("food", "curry"), (name, "{name} one")]

  // The founder is the one who leaves. Anyone else would be hired again when the set-up is
  // replayed.
  founded = scenes.new_study(name: "{name} founder", questions: scenes.truck_questions + [named])
  founder = founded.researcher
  study = Study { ..copy founded, researcher: founded.hire(name, :researcher) }
  interviewer = study.hire("{name} interviewer", :interviewer).client
  analyst = study.hire("{name} analyst", :analyst).client

  seed = study.post("/seeds", interview(answers, network_size: "12")).int_at("id")
  _ = study.post("/respondents", interview(answers, code: study.code_for(seed)))
  _ = study.exclude(study.recruit(seed))
  _ = study.withdraw(study.code_for(study.seed()))
  _ = study.get("/codes/{study.code_for(seed)}")
  for report in ["homophily", "generations", "influence", "estimate"] {
    _ = study.get("/questions/{name}/{report}")
  }

  researcher = study.researcher.client
  Customer {
    people: [researcher, interviewer, analyst],
    refused: [
      (analyst, "POST PUT PATCH DELETE /studies/:study/*"),
      (analyst, "GET /studies/:study/codes/*"),
      (interviewer, "PUT PATCH DELETE /studies/:study/*"),
      (interviewer, "POST /studies/:study/respondents/:id/exclusion"),
      (interviewer, "GET /studies/:study/codes"),
      (interviewer, "GET /studies/:study/respondents/*"),
      (interviewer, "GET /studies/:study/trees/*"),
      (interviewer, "GET /studies/:study/questions/:key/*"),
      (interviewer, "GET /studies/:study/spread"),
      (interviewer, "GET /studies/:study/code-plan"),
    ],
    leavers: [
      (founder.client, researcher.new_request("DELETE", "{study.path}/team/{founder.id}", "")),
    ],
  }
}

test "each route keeps studies apart, and each role to its work" {
  set_time_limit(10m)
  access_test.run(with_server, set_up_study, [
    :untested("/accounts/*"),  // Only the operator can call these, and accounts.tests does.
    :shared_input("GET /studies/:study/code-plan", "count"),  // It's a quantity, and no row's id.

    // Accounts belong to no study, so a researcher may put any of them on their own team.
    :shared_input("PUT /studies/:study/team/:account", "account"),
  ])
}

test "no series of requests breaks a rule of the database, or gets a 500" (seed: Seed) {
  set_time_limit(10m)
  request_search.run(with_server, seed, set_up_study, except: [
    "POST /accounts",
    "POST /accounts/:id/token",
  ])
}
