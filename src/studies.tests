import keys
import server/scenarios
import ./scenes { new_study, study_json, with_server }

with scenarios, Keys, KeyChecks = scenes.test_keys()

test "a study is seen only by its team" {
  with_server(() => {
    (ritas, rays) = (new_study(), new_study(name: "ray"))
    expect ritas.get("").text_at("name") == "rita's study"
    expect rays.researcher.client.get(ritas.path).status() == 404
    expect scenes.operator().get(ritas.path).status() == 404

    listed = rays.researcher.client.get("/studies")
    expect listed.int_at("items.size") == 1 and listed.int_at("items.0.id") == rays.id
  })
}

test "a researcher changes one limit, and the others stay" {
  with_server(() => {
    study = new_study()
    expect study.change_limits(`{"max_tree_percent":30}`).status() == 200
    for bad in [`{"max_tree_percent":0}`, `{"max_tree_percent":101}`, `{"code_budget":-1}`] {
      expect study.change_limits(bad).status() == 400
    }

    expect study.get("").json_at("limits")
      == json.encode(Limits { ..scenes.roomy, max_tree_percent: 30 })
  })
}

test "a study needs a name, and an account to be its researcher" {
  with_server(() => {
    expect scenes.add_account("ann").client.post("/studies", study_json(" ")).status() == 400
    expect scenes.operator().post("/studies", study_json("Trucks")).status() == 403
  })
}

test "a study's questions come back in order" {
  with_server(() => {
    expect new_study().get("/questions").body == json.encode(scenes.truck_questions)
  })
}

test "a study whose answers would be ambiguous is refused" {
  with_server(() => {
    ann = scenes.add_account("ann").client
    good = study_json("Trucks")
    same_keys = good.replace(`"key":"permit"`, `"key":"food"`)
    same_choices = good.replace("curry", "tacos")
    one_choice = good.replace(`,"curry"`, "")
    odd_key = good.replace(`"key":"food"`, `"key":"a/b"`)
    for bad in [same_keys, same_choices, one_choice, odd_key] {
      expect ann.post("/studies", bad).status() == 400
    }

    expect ann.get("/studies").int_at("items.size") == 0
  })
}

// This is put together here, since a Question can't hold too many choices.
fn study_json_with(questions: Int, choices: Int) -> Text {
  labels = List.filled_by(choices, at => "choice {at}")
  listed = List.filled_by(questions, at => {
    json.object().put("key", "q{at}").put("prompt", "Which?").put("choices", labels).finish_raw()
  })

  json.object()
    .put("name", "Trucks")
    .put("limits", scenes.typical)
    .put("questions", listed)
    .finish()
}

test "a study has 1 to 50 questions, of up to 20 choices" {
  with_server(() => {
    ann = scenes.add_account("ann").client
    expect ann.post("/studies", study_json_with(questions: 50, choices: 20)).status() == 201
    for (questions, choices) in [(51, 20), (0, 20), (1, 21)] {
      expect ann.post("/studies", study_json_with(questions, choices)).status() == 400
    }
  })
}
